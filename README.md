# Good Conduct Credit Ledger

Keeps each prisoner's good-conduct credit as monthly accruals, forfeitures and restorations.
