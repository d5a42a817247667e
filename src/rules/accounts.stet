// One prisoner's credit, and the rules about what may be added to their history.
pub module

import time { Date, YearMonth }
import ./events { Accrual, Event, Sentence, VestingMonths }

pub type Account {
  pub readonly sentence: Sentence,
  pub readonly vesting_months: VestingMonths,
  pub readonly history: List<Event> = [],  // in the order recorded, which needn't be by date
  pub readonly earned: Int = 0,
}

// Why an event can't be added to an account.
pub type Problem =
  | month_outside_sentence(YearMonth)
  | month_already_posted(YearMonth)
  | credit_exceeds_sentence

pub fn Account.new(sentence: Sentence, vesting_months: VestingMonths) -> Account {
  Account { sentence, vesting_months }
}

pub fn Account.balance(self) -> Int { @earned }

pub fn Account.vested_on(self, date: Date) -> Int {
  @history.sum(event => event.vested_change(date, @vesting_months))
}

pub fn Account.release_date(self) -> Date {
  @sentence.end.plus_days(-@balance()) else panic("a balance is never longer than its sentence")
}

pub fn Account.problem_with(self, event: Event) -> Problem? {
  match event {
    :accrual(accrual) => @problem_with_accrual(accrual)
  }
}

fn Account.problem_with_accrual(self, accrual: Accrual) -> Problem? {
  month = accrual.month
  if not @sentence.covers_month(month) { return :month_outside_sentence(month) }
  if @history.any(event => event.is_accrual_for(month)) { return :month_already_posted(month) }
  if @earned + accrual.days > @sentence.days() { return :credit_exceeds_sentence }
  none
}

internal fn Account.add(edit self, take event: Event) {
  proved require @problem_with(event) is none

  @earned += event.earned()
  @history.push(event)
}
