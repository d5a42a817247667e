import ./samples { id, month, ten_years }

fn posting(in_month: Str, earned: [(Str, Days)]) -> Entry {
  :posting(month(in_month), Map.of(earned, ((prisoner, days)) => (id(prisoner), days)))
}

// A1 and B2 are enrolled, and then the entries are applied.
fn ledger_with(entries: [Entry]) -> Ledger {
  var ledger = Ledger(3)
  for prisoner in ["A1", "B2"] { ledger.apply(:enrollment(id(prisoner), ten_years())) }
  for entry in entries {
    expect ledger.refusal(entry) is none
    ledger.apply(entry)
  }

  ledger
}

fn Ledger.balance_of(self, prisoner: Str) -> Int? { @account(id(prisoner))?.balance() }

test "a posting credits the prisoners that it lists" {
  ledger =
    ledger_with([posting("2020-01", [("A1", 4), ("B2", 3)]), posting("2020-02", [("A1", 5)])])
  expect ledger.balance_of("A1") == 9
  expect ledger.balance_of("B2") == 3
  expect ledger.balance_of("C3") is none
}

test "a prisoner who was left out of a month can be posted later" {
  ledger = ledger_with([posting("2020-01", [("A1", 4)]), posting("2020-01", [("B2", 3)])])
  expect ledger.balance_of("B2") == 3
}

test "one bad prisoner refuses the whole posting" {
  ledger = ledger_with([posting("2020-01", [("B2", 3)])])
  expect ledger.refusal(posting("2020-01", [("A1", 4), ("C3", 4)])) == :not_enrolled(id("C3"))
  expect ledger.refusal(posting("2020-01", [("A1", 4), ("B2", 4)]))
    == :against_rules(id("B2"), :month_already_posted(month("2020-01")))
}

test "enrolling again can't wipe an account" {
  expect ledger_with([]).refusal(:enrollment(id("a1"), ten_years())) == :already_enrolled(id("A1"))
}
