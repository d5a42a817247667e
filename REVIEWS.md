# Reviews

## 2027-01-07, second review, of commit 0e2b1dc
One new bug, which makes a change wait for minutes. No confirmed entry was lost from a ledger. The
program is the same as in the first review below, and that review's bug is still there.

### Bug: a change doesn't get its turn while histories are being printed side by side
The ledger is the size that README.md names, and takes 90 s to make. Four loops then print every
prisoner's history, on a machine with four cores, while an officer corrects a hearing.

    conduct books init --vesting-months 3
    for n in $(seq 3000); do conduct books enroll A$n --start 1996-01-01 --end 2040-01-01; done
    seq 3000 | sed 's/.*/A& 4/' > roster
    for y in $(seq 1996 2025); do for m in $(seq -w 12); do conduct books post $y-$m roster; done; done
    conduct books hearing A3000 I-1 2025-06-10 impose 90
    for k in 1 2 3 4; do
      for n in $(seq $k 4 3000); do conduct books history A$n; done > histories.$k &
    done
    sleep 2; time conduct books correct A3000 C-1 hearing I-1 9

- **The right answer:** the correction is recorded in a second or two, since NOTES.md says "Commands
  that run at the same time take turns", and each takes under 0.4 s. With the four loops reading a copy
  of the ledger, a change took 0.45 s.
- **What it did:** it waited 4 min 36 s, until the whole batch was over. Nearly 3,000 histories that
  began after it went first, so A3000's, printed minutes after the correction was typed, still gave
  2036-04-21 in place of 2036-01-31. Meanwhile it said "waiting for the lock on …: end the run that has
  it". Behind one loop a change waited 0.9 s, behind two 4 s, and behind three until they stopped, a
  minute later. With 500 prisoners and five years, it waited under a second behind four.

### For the owner to decide
Each of these was tried. They look deliberate, but could hurt someone.
1. **A refusal that reads as "already done" may be of something that wasn't done.** If A1 alone has
   2020-01, a roster of A1 and B2 gets "prisoner A1: 2020-01 is already posted", just as it would if it
   had all been posted, and B2 has nothing. Likewise, a new sentence under the id of a month's correction
   gets "correction C-1 is already recorded". After a crash, README.md has the officer rely on these.
2. **A hearing can block a shorter sentence for good,** even if it was dismissed or corrected to 0 days.
   After one dated 2024-06-01, say for the wrong prisoner, a sentence can't be corrected to end on
   2024-01-01. The nearest that's accepted gives a release date 152 days late.
3. **The order of posting can move a release by months,** as README.md allows, and nothing remarks on
   it. For a sentence of 2020-01-01 to 2020-12-31, with 30 days a month, posting in order refuses July
   onward and gives 2020-07-04. Posting newest first accepts all twelve, and gives 2020-01-06.
4. **A shortened sentence keeps the credit earned after its new release date.** With 15 days for each
   month of 2020 and 2021, correcting the end to 2021-12-31 gave 2021-01-05, with no remark.
5. **The gap in NOTES.md about an entry that a history showed needs no kill.** If the disk fails a
   change's syncs and truncations, it exits with 3, and a history then shows its entry with no warning.
   If the disk has dropped that write, a simulated power cut loses it. That was so in 10 of the runs
   below, 9 of them with a change that exited with 3. None of those entries had been confirmed.
6. **Entering old months after newer ones slows every later command.** With 3,000 prisoners and 30
   years posted newest first, a history takes 3.2 s, and not README.md's 0.4 s.
7. **Slips on the command line are accepted.** `--days 3 --days 20` restores 20, and I-7 and I-07 are
   punished as two incidents.

### What else was tried
- 70,000 hearings and histories on 5,000 ledgers, with up to two kinds of fault in each: KILL, TERM, INT,
  and EIO, ENOSPC or EDQUOT, once or from then on. Some also had a limit on a file's size. Between and
  during them came 31,000 power cuts, simulated from the traced writes by keeping any of the unsynced
  sectors. Every ledger opened, nothing confirmed was lost or applied twice, and "nothing was
  recorded" was always true.
- 101,000 cut copies of ledgers that had been through repeated kills and repairs. Each had every
  confirmed entry, was refused or warned. With single write errors too, 37,000 more showed only the
  first review's bug.
- A sync that stalls for 35 s, too few open files, a closed standard error while the warning is due,
  and read-only files and folder.
- Rosters from a named pipe, a slow pipe, a link and the ledger's own log, and with CR alone.
- Ids and folders that are named like commands, and folder names that aren't UTF-8.
- A ledger or backup in a subfolder named `from`, where the log library looks. Neither ledger was
  harmed, though `init` then refuses the outer folder, with exit code 3 and a message about DATA_MOVE.

Not tried: a real power cut, a second user, or a network disk.

## 2027-01-07, of commit 480577b
One bug, which needs a disk fault and then a cut copy. None in the credit rules or the corrections.

### Bug: a cut copy can lack confirmed entries with no warning, if credit.end couldn't be written
`strace` stands in for a disk that fails that one write. EIO does the same, and so does failing to
open the file.

    conduct books init --vesting-months 0
    conduct books enroll A1 --start 2020-01-01 --end 2025-01-01
    echo 'A1 100' | conduct books post 2020-01
    conduct books hearing A1 I-1 2020-03-10 impose 90
    strace -f -o /dev/null -P "$PWD/books/credit.end" -e inject=pwrite64:error=ENOSPC \
      conduct books correct A1 C-1 hearing I-1 9
    cp -a books copy && truncate -s 173 copy/credit.0
    conduct copy history A1

- **The right answer:** the release date 2024-10-02, a refusal or the warning, by rule 7 in NOTES.md.
  Neither of README.md's two exceptions fits: the correction was confirmed, and the copy is in a new
  place.
- **What it did:** the correction printed "release date 2024-10-02" and exited with 0, with nothing on
  standard error. The copy's history gave 2024-12-22, which is 81 days late, and also exited with 0 and
  no warning. Cut at 153 bytes, the copy also took a new hearing without a word. With three more months
  posted under the same fault, it silently lacked all four entries. The original ledger stayed right.

### For the owner to decide
Each of these was tried. They look deliberate, but could hurt someone.
1. **A typo that was already put right by a petition can be hard to correct** (question 1 in NOTES.md).
   Say 100 days are vested, I-1 takes 90 in place of 9, P-1 gives back 81, and I-2 takes 91. I-1 at 9
   with P-1 at 0 breaks no rule, but each is refused until the other is made. Going down 9 days at a
   time took 18 corrections, and all the false figures on the way stay in the history.
2. **Lowering a hearing doesn't point out a later one that it had cut short.** Of 100 days, I-1 takes 90,
   and I-2 gets 10 of the 30 ordered. With I-1 corrected to 9, the confirmed release date is 20 days
   earlier than if 9 had been typed at first, and nothing says that I-2 could now be raised.
3. **Lowering a hearing can leave a month's credit after the release date.** With 100 days off a
   sentence that ends 2025-01-01, correcting 90 to 9 gave 2024-09-27, which still counts 5 days earned
   in 2024-11.
4. **A hearing after the release date is accepted with no remark.** One dated 2024-12-01 moved a release
   from 2024-09-23 to 2024-12-22. A hearing's date can't be corrected, and nor can a mistaken dismissal.
5. **A roster's mistakes are accepted:** 400 days for one month, and a last line cut to `A1 1`.
6. **Cut copies that README.md names.** One made over an older backup lost a 90-day forfeiture with no
   warning, and one of a crashed ledger lost its unconfirmed entry. One that lacks credit.end does
   warn, but the same command records its entry, and the warning never comes again.
7. **A ledger can't be read where syncing is refused,** as it can be for a backup on read-only media.
   With every sync failing with EINVAL, `history` says only "credit: a value is invalid".
8. **A folder that's opened to everyone after `init` brings no warning.**
9. **A failed read of credit.end brings the warning on a cleanly closed ledger,** though rule 7 says
   never. That errs on the safe side.

### What else was tried
- 36,000 random commands on 300 ledgers, with all four kinds of correction, against a model written
  apart from the project's. Exit codes, release dates and the Days column all agreed.
- A kill, EIO or ENOSPC at each open, stat, read, write, sync and lock of `history`, `correct` and a
  second `init`, on ledgers that were closed, had crashed or lacked credit.end: 2,606 runs. In the
  ledger itself, nothing confirmed was lost, and nothing was applied twice.
- Each file flipped, cut, zeroed or shortened at each byte, before and after a crash and its repair.
- 120 commands at once, 12 `init`s at once, files and folders replaced during a command, links, one
  ledger inside another, closed or full output, and a history piped into `post`.
- Odd paths, ids, numbers, dates, rosters and time zones, the years 0 and 9999, and the largest figures.
- A ledger from the version before corrections to hearings, and that version on a newer ledger.
- 3,000 prisoners over 30 years, and one with 490 hearings entered newest first: under 0.2 s a command.

Not tried: a real power cut, so not the run of faults in NOTES.md that ends in one, or a second user.
