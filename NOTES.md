# Notes

## Open questions for the owner
SPEC.md leaves these open. Each says what the program does today.

1. **What if a hearing orders more days than are vested?** The hearing is recorded as imposed, with
   the days ordered and the days taken. It takes what is vested, which may be nothing, and the rest
   is never collected. Refusing it would leave a hearing that was held with no outcome.
2. **When does credit start being held?** On the first day after the month that earned it, however
   late that month is posted, so slow paperwork doesn't move a vesting date.
3. **Does unvested credit count toward the release date?** Yes. The whole balance does.
4. **What if a hearing is entered after one with a later date?** It's accepted, but it can't take
   days that the later hearing has already taken, since a recorded outcome never changes.
5. **How is a mistaken entry corrected?** It isn't: nothing is ever edited or removed. A petition
   can undo a forfeiture, but a wrong accrual or sentence stays.

## Rules that must always hold
1. A forfeiture never takes more than the credit that is vested on the hearing date, and unvested
   credit is never touched.
2. The total restored against an incident never exceeds what that incident forfeited.
3. Every hearing that was opened ends in exactly one recorded outcome, imposed or dismissed.
4. After recovery, each prisoner's balance equals the accruals, minus the forfeitures, plus the
   restorations in the stored history.
5. What an officer was told is recorded survives a crash, and nothing is ever half-recorded.
6. Running a command again never credits a month, punishes an incident or grants a petition twice.
