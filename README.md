# Good Conduct Credit Ledger

Keeps each prisoner's good-conduct credit as monthly accruals, forfeitures and restorations.
Records officers use one command to post months, run hearings, grant petitions, and print a
prisoner's history and release date. NOTES.md has the rules, and the questions that SPEC.md leaves
open.

## Running it
Build it with `stet build`, which writes tmp/main. The first argument is the ledger's folder.

    cp tmp/main tmp/conduct && cd tmp
    ./conduct books init --vesting-months 3
    ./conduct books enroll A1042 --start 2025-01-15 --end 2030-01-15
    echo 'A1042 4' | ./conduct books post 2025-02
    echo 'A1042 5' | ./conduct books post 2025-03
    ./conduct books hearing A1042 I-17 2025-06-10 impose 30
    ./conduct books hearing A1042 I-18 2025-07-02 dismiss
    ./conduct books restore A1042 I-17 2025-09-01 --petition P-3 --days 3
    ./conduct books history A1042

The last command prints this, with today's date in the balance:

    Prisoner A1042, sentenced from 2025-01-15 to 2030-01-15

    Date        Days  Balance  Entry
    2025-02-28    +4        4  earned in 2025-02, vested from 2025-06-01
    2025-03-31    +5        9  earned in 2025-03, vested from 2025-07-01
    2025-06-10    -4        5  incident I-17 imposed, 4 days forfeited of 30 ordered (no more vested credit)
    2025-07-02     0        5  incident I-18 dismissed
    2025-09-01    +3        8  petition P-3 restored 3 days of incident I-17

    Earned        9 days
    Forfeited     4 days
    Restored      3 days
    Balance       8 days (8 vested and 0 unvested on 2027-01-07)
    Release date  2030-01-07 (8 days early)

`post` reads a roster, with a line of `PRISONER DAYS` for each prisoner, from standard input, or from
a file, as in `post 2025-02 roster.txt`.

| Exit code | Meaning |
|-|-|
| 0 | Done, and any change is on disk |
| 1 | The rules refused it, and nothing was recorded |
| 2 | The command line, the roster or the time zone is wrong |
| 3 | The ledger is missing or damaged, or the disk failed |
| 4 | Done, but the output couldn't be written |

## Crashes and backups
Each change is one record in a write-ahead log, and a hearing's record includes its outcome. After a
crash, or exit code 3, run the same command again: it's either recorded then, or refused as already
done. To back up a ledger, copy its whole folder while no command is running.

Every command replays the whole log. With 3,000 prisoners and 30 years of months, that's 7 MB on
disk, and takes about 0.4 s and 130 MB of memory.

## What's checked
**Proved,** for every history, with entries made in any order of dates:
- A forfeiture takes no more than is vested on the hearing date, and vested credit is never overdrawn
  on any date. It takes the days ordered, or else all that it can.
- The total restored against an incident never exceeds what that incident forfeited.
- No month is credited twice, no incident has two outcomes, and no petition is granted twice for one
  incident.
- The rules never refuse the outcome of a hearing that was opened. The compiler also checks that
  every open hearing is either imposed or dismissed.
- A prisoner's history is exactly what the ledger's entries say of them, and their balance is its
  accruals, minus its forfeitures, plus its restorations. Reading those entries back from the files
  is only tested.
- Recording an entry writes one record, and succeeds only once the log has reported it synced.

**Checked on every run:** each stored entry is put through the rules again as it's replayed. A log
that breaks them, is damaged, or is shorter than when it was last closed is refused.

**Only tested:** the file format; recovery from a kill, a power cut or a failing disk at each file
operation; commands that run at once; the refusal of future dates; the release date; and what the
command reads and prints. Generated commands are also compared with a day-by-day model of the spec.

## The code
- src/rules: the credit rules, which only compute.
- src/storage: the log's records, and recovery.
- src/command: the officers' command.
