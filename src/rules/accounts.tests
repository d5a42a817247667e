import ./samples { date, dismissal, forfeiture, id, month, petition, posted, ten_years }

fn account_with(history: [Event], vesting_months: VestingMonths = 3) -> Account {
  var account = Account(ten_years(), vesting_months)
  for event in history {
    expect account.problem_adding(event) is none
    account.add(event)
  }

  account
}

test "credit vests once it has been held for the set number of whole months" {
  account = account_with([posted("2020-10", 4), posted("2020-11", 5)])
  expect account.vested_on(date("2021-01-31")) == 0
  expect account.vested_on(date("2021-02-01")) == 4
  expect account.vested_on(date("2021-02-28")) == 4
  expect account.vested_on(date("2021-03-01")) == 9
  expect account.vested_on(date("9999-12-31")) == 9
}

test "with no vesting period, credit vests when its month is over" {
  account = account_with([posted("2020-02", 4)], vesting_months: 0)
  expect account.vested_on(date("2020-02-29")) == 0
  expect account.vested_on(date("2020-03-01")) == 4
}

test "the whole balance comes off the release date" {
  expect account_with([]).release_date() == date("2030-01-15")
  account = account_with([posted("2020-02", 10), posted("2020-01", 6)])
  expect account.balance() == 16
  expect account.release_date() == date("2029-12-30")
}

test "a month is credited once, even if it earned nothing" {
  account = account_with([posted("2020-02", each(0, 4))])
  expect account.problem_adding(posted("2020-02", 4)) == :month_already_posted(month("2020-02"))
}

test "only the months of the sentence earn credit" {
  account = account_with([posted("2020-01", 2), posted("2030-01", 2)])
  outside = each("2019-12", "2030-02")
  expect account.problem_adding(posted(outside, 4)) == :month_outside_sentence(month(outside))
}

test "credit can't move the release to before the sentence began" {
  account = account_with([posted("2020-01", 3653)])
  expect account.release_date() == date("2020-01-15")
  expect account.problem_adding(posted("2020-02", 1)) == :credit_exceeds_sentence
}

test "a forfeiture may take all of the vested credit, and none of the rest" {
  account = account_with([posted("2020-10", 4), posted("2020-11", 5)])
  expect account.problem_adding(forfeiture("I-1", "2021-01-31", 1)) == :forfeiture_too_large
  expect account.problem_adding(forfeiture("I-1", "2021-02-01", 4)) is none
  expect account.problem_adding(forfeiture("I-1", "2021-02-01", 5)) == :forfeiture_too_large
}

test "a forfeiture takes no more than was ordered" {
  account = account_with([posted("2020-10", 200)])
  expect account.problem_adding(forfeiture("I-1", "2022-01-01", 101)) == :forfeiture_too_large
}

test "no day is forfeited twice, whichever hearing is entered first" {
  account = account_with([posted("2020-10", 4), forfeiture("I-1", "2021-06-15", 3)])
  expect account.forfeitable_on(date(each("2021-06-14", "2021-06-15", "2021-06-16"))) == 1
  expect account.balance() == 1
}

test "a hearing that's entered late can't take what vested after it" {
  account =
    account_with([posted("2020-10", 4), posted("2020-11", 5), forfeiture("I-1", "2021-06-15", 2)])
  expect account.forfeitable_on(date("2021-02-15")) == 4
}

test "an incident is heard once" {
  account = account_with([each(dismissal("I-1", "2021-01-01"), forfeiture("I-1", "2021-01-01", 0))])
  expect account.problem_adding(
    each(dismissal("I-1", "2021-02-01"), forfeiture("i-1", "2021-02-01", 0))
  ) == :incident_already_heard(id("I-1"))
}

test "a hearing is held during the sentence" {
  account = account_with([dismissal("I-1", "2020-01-15"), dismissal("I-2", "2030-01-15")])
  outside = each("2020-01-14", "2030-01-16")
  expect account.problem_adding(dismissal("I-3", outside))
    == :new_hearing_outside_sentence(date(outside))
}

// I-1 forfeited 5 days, of which 2 were restored. I-2 forfeited 4, and I-3 was dismissed.
fn punished_account() -> Account {
  account_with([
    posted("2020-01", 9),
    forfeiture("I-1", "2021-01-10", 5),
    forfeiture("I-2", "2021-02-10", 4),
    dismissal("I-3", "2021-03-10"),
    petition("I-1", "P-1", "2021-06-10", 2),
  ])
}

test "petitions restore no more than their own incident forfeited" {
  account = punished_account()
  expect account.balance() == 2
  expect account.problem_adding(petition("I-1", "P-2", "2021-07-10", 3)) is none
  expect account.problem_adding(petition("I-1", "P-2", each("2021-05-10", "2021-07-10"), 4))
    == :petition_too_large(id("I-1"), 3)
  expect account.problem_adding(petition("I-3", "P-2", "2021-07-10", 1))
    == :petition_too_large(id("I-3"), 0)
}

test "a petition follows its hearing" {
  account = punished_account()
  expect account.problem_adding(petition("I-4", "P-2", "2021-07-10", 1))
    == :incident_not_heard(id("I-4"))
  expect account.problem_adding(petition("I-2", "P-2", each("2021-02-09", "2021-02-10"), 1))
    == :petition_not_after_hearing(date("2021-02-10"))
  expect account.problem_adding(petition("I-2", "P-2", "2021-02-11", 1)) is none
}

test "a petition is granted once for each incident" {
  account = punished_account()
  expect account.problem_adding(petition("I-1", "P-1", "2021-07-10", 1))
    == :petition_already_granted(id("P-1"))
  expect account.problem_adding(petition("I-2", "P-1", "2021-07-10", 1)) is none
}

test "restored credit is vested from the day of the petition" {
  account = punished_account()
  expect account.forfeitable_on(date("2021-06-09")) == 0
  expect account.forfeitable_on(date("2021-06-10")) == 2
}
