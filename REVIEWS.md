# Reviews

## 2027-01-07, of commit 480577b
One bug, which needs a disk fault and then a cut copy. None in the credit rules or the corrections.

### Bug: a cut copy can lack confirmed entries with no warning, if credit.end couldn't be written
`strace` stands in for a disk that fails that one write. EIO does the same, and so does failing to
open the file.

    conduct books init --vesting-months 0
    conduct books enroll A1 --start 2020-01-01 --end 2025-01-01
    echo 'A1 100' | conduct books post 2020-01
    conduct books hearing A1 I-1 2020-03-10 impose 90
    strace -f -o /dev/null -P "$PWD/books/credit.end" -e inject=pwrite64:error=ENOSPC \
      conduct books correct A1 C-1 hearing I-1 9
    cp -a books copy && truncate -s 173 copy/credit.0
    conduct copy history A1

- **The right answer:** the release date 2024-10-02, a refusal or the warning, by rule 7 in NOTES.md.
  Neither of README.md's two exceptions fits: the correction was confirmed, and the copy is in a new
  place.
- **What it did:** the correction printed "release date 2024-10-02" and exited with 0, with nothing on
  standard error. The copy's history gave 2024-12-22, which is 81 days late, and also exited with 0 and
  no warning. Cut at 153 bytes, the copy also took a new hearing without a word. With three more months
  posted under the same fault, it silently lacked all four entries. The original ledger stayed right.

### For the owner to decide
Each of these was tried. They look deliberate, but could hurt someone.
1. **A typo that was already put right by a petition can be hard to correct** (question 1 in NOTES.md).
   Say 100 days are vested, I-1 takes 90 in place of 9, P-1 gives back 81, and I-2 takes 91. I-1 at 9
   with P-1 at 0 breaks no rule, but each is refused until the other is made. Going down 9 days at a
   time took 18 corrections, and all the false figures on the way stay in the history.
2. **Lowering a hearing doesn't point out a later one that it had cut short.** Of 100 days, I-1 takes 90,
   and I-2 gets 10 of the 30 ordered. With I-1 corrected to 9, the confirmed release date is 20 days
   earlier than if 9 had been typed at first, and nothing says that I-2 could now be raised.
3. **Lowering a hearing can leave a month's credit after the release date.** With 100 days off a
   sentence that ends 2025-01-01, correcting 90 to 9 gave 2024-09-27, which still counts 5 days earned
   in 2024-11.
4. **A hearing after the release date is accepted with no remark.** One dated 2024-12-01 moved a release
   from 2024-09-23 to 2024-12-22. A hearing's date can't be corrected, and nor can a mistaken dismissal.
5. **A roster's mistakes are accepted:** 400 days for one month, and a last line cut to `A1 1`.
6. **Cut copies that README.md names.** One made over an older backup lost a 90-day forfeiture with no
   warning, and one of a crashed ledger lost its unconfirmed entry. One that lacks credit.end does
   warn, but the same command records its entry, and the warning never comes again.
7. **A ledger can't be read where syncing is refused,** as it can be for a backup on read-only media.
   With every sync failing with EINVAL, `history` says only "credit: a value is invalid".
8. **A folder that's opened to everyone after `init` brings no warning.**
9. **A failed read of credit.end brings the warning on a cleanly closed ledger,** though rule 7 says
   never. That errs on the safe side.

### What else was tried
- 36,000 random commands on 300 ledgers, with all four kinds of correction, against a model written
  apart from the project's. Exit codes, release dates and the Days column all agreed.
- A kill, EIO or ENOSPC at each open, stat, read, write, sync and lock of `history`, `correct` and a
  second `init`, on ledgers that were closed, had crashed or lacked credit.end: 2,606 runs. In the
  ledger itself, nothing confirmed was lost, and nothing was applied twice.
- Each file flipped, cut, zeroed or shortened at each byte, before and after a crash and its repair.
- 120 commands at once, 12 `init`s at once, files and folders replaced during a command, links, one
  ledger inside another, closed or full output, and a history piped into `post`.
- Odd paths, ids, numbers, dates, rosters and time zones, the years 0 and 9999, and the largest figures.
- A ledger from the version before corrections to hearings, and that version on a newer ledger.
- 3,000 prisoners over 30 years, and one with 490 hearings entered newest first: under 0.2 s a command.

Not tried: a real power cut, so not the run of faults in NOTES.md that ends in one, or a second user.
