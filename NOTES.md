# Notes

## Open questions for the owner
None.

## Rules that must always hold
1. A forfeiture never takes more than the credit that is vested on the hearing date, and unvested
   credit is never touched, even after a correction.
2. The total restored against an incident never exceeds what that incident forfeited, even after a
   correction.
3. Every hearing that was opened ends in exactly one recorded outcome, imposed or dismissed. Only its
   own correction changes it, and only in the days forfeited: it stays imposed, on its own date.
4. No hearing forfeits days on a date outside the sentence.
5. After recovery, each prisoner's balance equals the accruals, minus the forfeitures, plus the
   restorations in the stored history, each at the last figure that was recorded for it.
6. Nothing is erased. A history shows every figure that was ever recorded, and its Days column adds
   up to the balance.
7. When a month's days are posted or raised, they don't put the release date, as of that month's end,
   before the month began.
8. What an officer was told is recorded survives a crash, and nothing is ever half-recorded.
9. Running a command again never credits a month, punishes an incident, grants a petition or applies
   a correction twice, even after a later correction. It's refused as already done, with nothing added,
   only if all that it asks for was recorded as given.
10. The first command on a copy that was cut short gives the whole ledger's answer, a refusal or the
    warning, apart from the limits that README.md states under "Crashes and backups". A cleanly closed
    ledger never gets the warning.
11. Every whole ledger that an earlier version could open still opens, with the same balances and
    release dates.
12. A history works on a full disk, and for a user who may only read the ledger, unless its own sync
    fails.

## Other rules
- Ids are ASCII letters, digits and `- _ . /`, and their case is ignored.
- An incident number is per prisoner, so several prisoners can be heard over one incident. A
  dismissed incident can't be heard again.
- Today is the date in the machine's time zone, or the one that TZ names.
- New months and hearings must fall within the prisoner's sentence, and the credit earned can't add up
  to more than the sentence's length.
- Months may be posted in any order, and a prisoner who was left out of one can be posted later. A
  month that earned 0 days still counts as posted.
- One bad line refuses a whole roster. A month that's past a release date is reported only if nothing
  else in the roster is refused.
- Entries may be made out of order. A hearing can't take days that a later one has already taken. Nor
  does it get those of a month that's posted after it, or those that another hearing's correction gives
  back, unless it's then raised by a correction of its own.
- A petition is dated at least a day after its hearing, and is granted once for each incident. One
  that asks for more than is left to restore is refused, not reduced.
- Restored days are vested from the petition's date, so a hearing on that date or later can take them.
- A history divides the balance into vested and unvested days as of today. If the clock is behind the
  prisoner's latest entry, it uses that entry's date.
- A correction's id is apart from incident and petition numbers, and a correction that's refused
  doesn't use it up.
- A correction is recorded with today's date, which is only shown. No rule reads it, and a month,
  petition or hearing that's already recorded can be raised even if the clock has been set back to
  before it.
- When a new sentence would leave out several entries, the one that's named is the first in the
  history, where a month is dated by its last day. A hearing counts if it forfeits days, even ones that
  were all restored, and a petition doesn't.
- A roster is a repeat if each of its lines is, even if they were posted apart. It's compared with the
  record only if its first refused line is refused as already posted.
- Once a corrected sentence has left a month or a hearing outside it, posting that month again with
  the days first posted is refused as already posted, and hearing that incident again on the same date
  as already heard. The month with other days, or the hearing on another date that's outside, is
  refused as outside the sentence.
- Commands that run at the same time take turns, and a killed command holds nobody up. Several changes
  that are waiting go in any order, and histories may go between them.
- After a crash or a failed write, the next change needs room on the disk for a copy of the log.
  Until there is some, it exits with 3, even if it would have been refused as already done.
- A change isn't cleanly closed unless it has read credit.end before and after, and synced it. So one
  failed read or sync of that file brings the warning until the next change.
- A history repairs the log only when its own sync fails. So if a command is killed before it confirms
  its entry, and a sync of that entry fails with no repair after it, a later history can show the
  entry and a power cut lose it. Running the killed command again, until it's recorded or refused as
  already done, makes it last.
- Only the user who created the ledger can read or change it, unless they widen its permissions. So
  `init` refuses a folder that belongs to another user, or that other users can write to. No other
  command checks that, and `init` doesn't check the folders above it. A user who can write to one of
  those may be able to swap the whole ledger for another.
