// The commands that the tests interrupt, repeat and run at once.

// Some changes to the ledger that `with_forfeiture` makes, which accepts each of them alone. The
// hearings, the raised one and the lowered month compete for the same vested days, the petitions
// and the lowered hearing for the same loss, and some corrections for the same id.
pub table Change | command: Str {
  enroll         | "books enroll C3 --start 2021-01-01 --end 2022-01-01"
  post           | "books post 2026-03 january"
  impose         | "books hearing A1 I-2 2026-06-10 impose 4"
  impose_other   | "books hearing A1 I-3 2026-06-10 impose 5"
  impose_all     | "books hearing A1 I-4 2026-05-20 impose 9"
  dismiss        | "books hearing A1 I-2 2026-06-10 dismiss"
  restore        | "books restore A1 I-1 2026-06-01 --petition P-1 --days 2"
  restore_other  | "books restore A1 I-1 2026-06-01 --petition P-2 --days 2"
  lower_month    | "books correct A1 C-1 month 2026-02 0"
  raise_month    | "books correct A1 C-1 month 2026-02 7"
  shorten        | "books correct A1 C-2 sentence 2020-01-15 2026-06-01"
  lower_hearing  | "books correct A1 C-1 hearing I-1 1"
  raise_hearing  | "books correct A1 C-3 hearing I-1 4"
}

// Between them, these show the effect of any change.
pub const history_commands: List<Text> = [
  "books history A1", "books history B2", "books history C3",
]
