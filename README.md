# Good Conduct Credit Ledger

This program keeps each prisoner's good-conduct credit, which is the days taken off a sentence for good
behavior. A prison's records officers use it to post the credit earned each month, record disciplinary
hearings and petitions, correct mistakes, and print a prisoner's history and release date.

## How credit works
- **A month earns days.** Only once a month is over can an officer post the days that each prisoner
  earned in it.
- **Those days vest** once they've been held for a set number of months, which is chosen when the ledger
  is created and is the same for every prisoner. They're held from the first day after the month that
  earned them, however late it's posted. So with three months, February's days vest on June 1.
- **A hearing can take only vested days.** It's either dismissed, or imposed with a number of days to
  forfeit. If it orders more than are vested on its date, it takes what is vested, which may be nothing.
  Both figures are recorded, and the rest isn't collected unless the hearing is corrected.
- **A petition gives days back.** An incident's petitions can't restore more than it forfeited.
- **The balance sets the release date.** The balance is the days earned, minus those forfeited, plus
  those restored. All of it comes off the end of the sentence, whether it has vested or not.

NOTES.md has the rules that must always hold, and the finer ones that this page leaves out.

## Running it
Run these commands from the top of the project. They build the program, create a ledger in the folder
tmp/books, and record one prisoner's first months. The first argument is always the ledger's folder.

    stet build
    cp tmp/main tmp/conduct && cd tmp
    ./conduct books init --vesting-months 3
    ./conduct books enroll A1042 --start 2025-01-15 --end 2030-01-15
    echo 'A1042 4' | ./conduct books post 2025-02
    echo 'A1042 5' | ./conduct books post 2025-03
    ./conduct books hearing A1042 I-17 2025-06-10 impose 30
    ./conduct books hearing A1042 I-18 2025-07-02 dismiss
    ./conduct books restore A1042 I-17 2025-09-01 --petition P-3 --days 3
    ./conduct books history A1042

When `init` succeeds, it prints these two lines. The first comes from the log library, on standard
error, and doesn't mean that anything is wrong.

    journal: credit wasn't in books, so a new empty one was created there
    Created a ledger whose credit vests after 3 months.

The last command prints this, with today's date in the balance. The hearing on June 10 took only
February's 4 days, because March's 5 hadn't vested yet.

    Prisoner A1042, sentenced from 2025-01-15 to 2030-01-15

    Date        Days  Balance  Entry
    2025-02-28    +4        4  earned in 2025-02, vested from 2025-06-01
    2025-03-31    +5        9  earned in 2025-03, vested from 2025-07-01
    2025-06-10    -4        5  incident I-17 imposed, 4 days forfeited of 30 ordered (all that could be taken when it was recorded)
    2025-07-02     0        5  incident I-18 dismissed
    2025-09-01    +3        8  petition P-3 restored 3 days of incident I-17

    Earned        9 days
    Forfeited     4 days
    Restored      3 days
    Balance       8 days (8 vested and 0 unvested on 2027-01-07)
    Release date  2030-01-07 (8 days early)

`post` reads a roster, which has a line of `PRISONER DAYS` for each prisoner. It reads that from
standard input, or from a file, as in `post 2025-02 roster.txt`. Check the total that it prints. A
month has no fixed cap, and a roster needs no final newline, so 400 days typed for 4 can be
accepted, and so can a last line that was cut from `A1 15` to `A1 1`. A correction puts that right.

| Exit code | Meaning |
|-|-|
| 0 | The command was carried out, and any change is on disk. |
| 1 | The command was refused, and nothing was recorded. |
| 2 | The command line, the roster or the time zone is wrong, as when an option is given twice. |
| 3 | The ledger is missing or damaged, or the disk failed. |
| 4 | The command was carried out, but its output couldn't be written. |

## Months after release
A month is refused if its days would put a prisoner's release date before that month's first day,
counting only the entries dated up to its last day. The refusal says the most that they can earn, and
0 days are never refused for this. It's checked only as the month is posted or raised. So a month
that's already recorded stays, and still counts, even if an older version, a correction, or an earlier
month or petition that's entered late, leaves it past the release date. Hearings and petitions after the
release date are accepted.

## Corrections
A correction gives the right figure for a month, a petition, a sentence or a hearing, and leaves the
mistake on the record. Each has an id that's used once for each prisoner. Going on from the example
above:

    ./conduct books correct A1042 C-1 month 2025-03 2
    ./conduct books correct A1042 C-2 petition I-17 P-3 1
    ./conduct books correct A1042 C-3 sentence 2025-01-15 2029-01-15
    ./conduct books correct A1042 C-4 hearing I-17 3
    ./conduct books history A1042

The history is now:

    Prisoner A1042, sentenced from 2025-01-15 to 2029-01-15
    correction C-3, sentenced from 2025-01-15 to 2029-01-15, not from 2025-01-15 to 2030-01-15 (recorded 2027-01-07)

    Date        Days  Balance  Entry
    2025-02-28    +4        4  earned in 2025-02, vested from 2025-06-01
    2025-03-31    +5        9  earned in 2025-03, vested from 2025-07-01
    2025-03-31    -3        6  correction C-1, 2025-03 earned 2 days, not 5 (recorded 2027-01-07)
    2025-06-10    -4        2  incident I-17 imposed, 4 days forfeited of 30 ordered (all that could be taken when it was recorded)
    2025-06-10    +1        3  correction C-4, incident I-17 forfeited 3 days, not 4 (recorded 2027-01-07)
    2025-07-02     0        3  incident I-18 dismissed
    2025-09-01    +3        6  petition P-3 restored 3 days of incident I-17
    2025-09-01    -2        4  correction C-2, petition P-3 restored 1 day of incident I-17, not 3 (recorded 2027-01-07)

    Earned        6 days
    Forfeited     3 days
    Restored      1 day
    Balance       4 days (4 vested and 0 unvested on 2027-01-07)
    Release date  2029-01-11 (4 days early)

The new days count from the original entry's dates, and may be 0. A figure can be corrected again, and
the last one stands. A hearing changes only by a correction that names it. It stays imposed, and may
forfeit more days than were first ordered. The Balance column can be negative on a hearing's line whose
figure has been replaced. A correction is refused, in this order, if:
1. Its id is used.
2. That month isn't posted, that petition wasn't granted for that incident, that incident hasn't been
   heard or was dismissed, or nothing would change.
3. It lowers a month or a petition, or raises a hearing, so far that vested credit would be overdrawn
   on some date. Or it lowers a hearing below what its petitions restored. The refusal names the lowest
   or highest figure allowed.
4. It raises a month or a petition to days that `post` or `restore` would refuse, if it weren't yet
   recorded.
5. The new sentence leaves out a month of more than 0 days or a hearing that forfeits days, or is
   shorter than the credit earned.

A month of 0 days, or a hearing that was dismissed or now forfeits 0 days, can be left outside the
sentence at either end, and stays in the history. While it's outside, raising it by any amount is
refused for that, ahead of reason 3. If reason 3 refuses a hearing's correction, correct the month,
petition or other hearing that's in its way first.

Once a ledger has a correction, a version from before that kind of correction can't open it, and exits
with 3. That includes a sentence that leaves out a hearing.

## Crashes and backups
**After a crash, or exit code 3, run the same command again.** A change is recorded whole or not at
all, so the command is either recorded then, or refused as already done. If the refusal says no more
than that, the command was a true repeat, and there's nothing left to do. In a true repeat, every
value is as it was first recorded, whatever has been corrected since, and a hearing's days are those
ordered. If the command differs, the refusal goes on to say so, and for a roster it names the first
prisoner whose line isn't a repeat:

    conduct: prisoner A1: 2020-01 is already posted. This roster differs from the record for B2, and none of it was posted

**To back up a ledger, copy its whole folder** to a new place while no command is running, and check
that the copy finished. To use the copy, name its folder as the first argument.

**If a copy gives this warning, check it before you record anything in it,** because entries that it
lacks don't come back. The command still works as usual, and the warning goes to standard error:

    conduct: warning: this ledger wasn't closed cleanly. If it's a copy, it may lack the latest entries

### How a damaged copy is noticed
The ledger is a log, in the files credit.0 and credit.1. Each change is one record in it, and a
hearing's record includes its outcome. The file credit.end notes the log's length, and a log that's
shorter is refused. If credit.end itself is missing, empty, cut short or garbled, each command gives
the warning above.

A crash can cause that too, and so can a failing disk: a change that can't be sure that it has updated
credit.end empties or removes it. The warning stops after the next change that's recorded and writes
credit.end again, and may stop after one that the disk fails. A history or a refused command doesn't
stop it.

A copy that lacks credit.0 or credit.1 is refused by every command, with exit code 3, and left as it is.

### Limits
A copy that stopped before its first record, and has no credit.end, looks like an `init` that was cut
short. It counts as no ledger, and `init` can be run on it.

A credit.end that's whole but out of date brings no warning, so three kinds of cut copy aren't noticed:
1. A copy can lack an entry whose command was killed before it confirmed it.
2. A copy that's cut while it's made over an older backup, and keeps that one's credit.end, can lack
   anything newer than that backup.
3. If the disk won't let a change update, empty or remove credit.end, a copy can lack that change, until
   a later one updates the file.

In that last case the change is still recorded and exits with 0, but it prints this:

    conduct: warning: the disk wouldn't update credit.end, so a copy can't be checked for lost entries until another change is recorded

## Large ledgers, and commands at once
Every command replays the whole log. With 3,000 prisoners and 30 years of months, that's 7 MB on
disk, and takes about 0.4 s and 130 MB of memory. Histories run side by side, and a change waits for
those that are under way, however many more are started. slow/turns.sh tries that at this size.

Commands wait in line by locking credit.1. On a Mac or a network disk, that can clash with the log's own
lock, so a change that overlaps another command may exit with 3, and have to be run again. This comes
from the log library's documentation, and wasn't tried on either.

## What's proved and what's tested
The compiler proves a claim for every input, while a test tries only some. `stet prove` checks the
proofs, and `stet test --scripts` runs the tests.

**These rules are proved** for every history, with entries made in any order of dates, and after any
corrections:
- A forfeiture takes no more than is vested on the hearing date, and vested credit is never overdrawn
  on any date.
- The total restored against an incident never exceeds what that incident forfeited.
- No month is credited twice, no incident has two outcomes, no petition is granted twice for one
  incident, and no correction's id is used twice for one prisoner.
- A prisoner's history is exactly what the ledger's entries say of them, with the last figure that was
  recorded for each month, hearing and petition. Their balance is its accruals, minus its forfeitures,
  plus its restorations.
- Every correction is kept, with the figure that it replaced. None changes an entry's date, or a hearing
  that it doesn't name, and a corrected hearing stays imposed.
- The rules refuse an enrolled prisoner's correction for just the reasons under "Corrections".
  When they work out how low or high a figure can go, for reason 3, that limit is exact.
- No hearing forfeits days on a date outside the sentence, and a new hearing is always inside it.
- A balance divides into vested and unvested days, and neither is ever negative.
- The release date is the end of the last sentence that was recorded, less that balance, and it always
  falls within that sentence.

**This is proved of the commands:**
- A command logs one record at most, which says what the officer asked for. Reading the command line
  and the roster is only tested, and so is that a valid command is accepted.
- Once a hearing is opened, its outcome is handed to the log, and the rules never refuse it. That
  outcome is the officer's decision: dismissed, or the days ordered, or else all that can be taken.
  If the disk fails or the command is killed, the hearing has to be run again.
- No hearing or petition is logged with a date after today, and no month before it's over. A
  correction is logged with today's date. Working out today's date is only tested.
- No month is posted or raised to days that put a prisoner's release date, as of that month's end,
  before it began, and the rule refuses no other month.
- A command is refused as already done, with nothing added, only if all that it asks for was recorded
  as given. That every true repeat gets that refusal is only tested.
- A change is confirmed only once the log has reported that it's on disk.

**This is proved of recovery:**
- A record reads back as it was written, and one is logged only if replay would accept it after the
  records that were recovered.
- Replaying a stored entry applies it exactly once. A record that's unreadable, out of place or
  against the rules is refused, and changes nothing.
- A change goes ahead only once the log has reported that the entries before it are on disk. It's only
  tested that the entries which a history shows are on disk too.
- These proofs stop at the log library. That every stored record is replayed, once and in order, and
  that no other command writes in between, is only tested.

**The log is checked on every run.** Each stored entry is put through the rules again as it's
replayed, except those about months after release and dates in the future. A log that breaks them or
is damaged is refused. So is one that's shorter than the length noted in credit.end, if that file is
intact.

**The rest is only tested,** besides what's named above:
- Tests check what's printed. That includes each balance and date that's shown, that a history lists
  every correction and its Days column adds up, and the reason, entry or limit that a refusal names.
- They try a kill, a power cut and a failing disk at each file operation, and run commands at once.
  NOTES.md has one run of faults that an unconfirmed entry doesn't survive, though a history showed it.
- They check that a change gets its turn among histories.
- They check that a copy that was cut short is whole, refused or warned of, even after a disk fault, and
  that a closed ledger gets no warning. "Crashes and backups" has the copies that aren't noticed.
- They check that the file format stays the same. Each kind of record is compared with fixed bytes, and
  src/golden/books is a ledger that the first version wrote.
- They check that a ledger is private. They look at its modes, and don't run as a second user.
- They check which months and dates count as within a sentence.

Generated commands are also compared with a day-by-day model of the spec.

## The code
- src/rules has the credit rules, which only compute. Start with accounts.stet, for one prisoner, and
  ledgers.stet, for all of them. repeats.stet decides when a command is already done.
- src/storage keeps the log and recovers it. Start with store.stet.
- src/command reads the officers' command and words its answers.
- The .tests files at the top of src run the whole command on a simulated machine, with the helpers in
  src/support. The scripts in test/ and slow/ run the built program on a real disk.

The code calls a month, a hearing and a petition by those names. The days that they give and take
are the spec's accruals, forfeitures and restorations. Five types carry them between the command and
the disk:

| Type | What it is |
|-|-|
| `Entry` | One command's change to the ledger: an enrollment, a posting, a hearing, a petition or a correction. |
| `Record` | What the log stores. The first is a header, and each later one is an `Entry`. |
| `Event` | A month, a hearing or a petition in one prisoner's history. A posting adds one for each prisoner on its roster. |
| `Correction` | The new `Figure` that an officer gives for an `Event` or a sentence. It adds no `Event`. |
| `Revision` | A `Correction` as the account keeps it, together with the figure that it replaced. |
