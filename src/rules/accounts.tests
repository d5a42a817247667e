import ./samples { accrual, date, month, ten_years }

fn account_with(history: [Event], vesting_months: VestingMonths = 3) -> Account {
  var account = Account(ten_years(), vesting_months)
  for event in history {
    expect account.problem_with(event) is none
    account.add(event)
  }

  account
}

test "credit vests once it has been held for the set number of whole months" {
  account = account_with([accrual("2020-10", 4), accrual("2020-11", 5)])
  expect account.vested_on(date("2021-01-31")) == 0
  expect account.vested_on(date("2021-02-01")) == 4
  expect account.vested_on(date("2021-02-28")) == 4
  expect account.vested_on(date("2021-03-01")) == 9
  expect account.vested_on(date("9999-12-31")) == 9
}

test "with no vesting period, credit vests when its month is over" {
  account = account_with([accrual("2020-02", 4)], vesting_months: 0)
  expect account.vested_on(date("2020-02-29")) == 0
  expect account.vested_on(date("2020-03-01")) == 4
}

test "the whole balance comes off the release date" {
  expect account_with([]).release_date() == date("2030-01-15")
  account = account_with([accrual("2020-02", 10), accrual("2020-01", 6)])
  expect account.balance() == 16
  expect account.release_date() == date("2029-12-30")
}

test "a month is credited once, even if it earned nothing" {
  account = account_with([accrual("2020-02", each(0, 4))])
  expect account.problem_with(accrual("2020-02", 4)) == :month_already_posted(month("2020-02"))
}

test "only the months of the sentence earn credit" {
  account = account_with([accrual("2020-01", 2), accrual("2030-01", 2)])
  outside = each("2019-12", "2030-02")
  expect account.problem_with(accrual(outside, 4)) == :month_outside_sentence(month(outside))
}

test "credit can't move the release to before the sentence began" {
  account = account_with([accrual("2020-01", 3653)])
  expect account.release_date() == date("2020-01-15")
  expect account.problem_with(accrual("2020-02", 1)) == :credit_exceeds_sentence
}
