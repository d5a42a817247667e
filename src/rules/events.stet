// The facts that make up a prisoner's history.
pub module

import time { Date, YearMonth }
import ./ids { Id }

// No sentence can be longer than the calendar, which runs from the year 0 to 9999.
const max_days = 3_652_424

pub type Days = Int where 0 <= it <= max_days
pub type PositiveDays = Int where 1 <= it <= max_days
pub type VestingMonths = Int where it >= 0

// `end` is the release date of a prisoner who has no credit.
pub data Sentence { start: Date, end: Date } where start <= end

pub fn Sentence.days(self) -> Int { time.days_between(@start, @end) }

pub fn Sentence.covers_month(self, month: YearMonth) -> Bool {
  @start.year_month() <= month <= @end.year_month()
}

pub fn Sentence.covers(self, date: Date) -> Bool { @start <= date <= @end }

// The days that one prisoner earned in one month. The spec calls these an accrual.
pub data PostedMonth { month: YearMonth, days: Days }

// Credit is held from the first day after the month that earned it.
pub fn PostedMonth.is_vested(self, date: Date, vesting_months: VestingMonths) -> Bool {
  @month.months_until(date.year_month()) > vesting_months
}

// The first day on which it's vested, or none if that's past the end of the calendar.
pub fn PostedMonth.vesting_date(self, vesting_months: VestingMonths) -> Date? {
  @month.plus_months(vesting_months)?.plus_months(1)?.first_day()
}

// A hearing that has ended. It's stored only together with its outcome, so it can't be
// half-recorded. The spec calls the days that it takes a forfeiture.
pub data Hearing { incident: Id, date: Date, outcome: Outcome }

// Only a correction can leave more days forfeited than were ordered.
pub type Outcome = imposed(ordered: PositiveDays, forfeited: Days) | dismissed

pub fn Hearing.forfeited(self) -> Days {
  match @outcome {
    :imposed(_, forfeited) => forfeited
    :dismissed => 0
  }
}

// A petition that was granted. The spec calls the days that it gives back a restoration.
pub data Petition { incident: Id, petition: Id, date: Date, days: Days }

// A petition as it's first recorded. Only a correction can leave one at 0 days.
pub type NewPetition = Petition where it.days >= 1

// What an Entry of the ledger adds to one prisoner's history. A correction can change its days.
pub type Event = month(PostedMonth) | hearing(Hearing) | petition(Petition)

pub fn Event.date(self) -> Date {
  match self {
    :month(posted) => posted.month.last_day()
    :hearing(hearing) => hearing.date
    :petition(granted) => granted.date
  }
}

// Where it comes in a history. A hearing may take what was restored on the same day, so it's listed
// after that.
pub fn Event.sort_key(self) -> (Date, Bool) { (@date(), self is :hearing(_)) }

pub fn Event.earned(self) -> Days {
  if self is :month(posted) { posted.days } else { 0 }
}

pub fn Event.forfeited(self) -> Days {
  if self is :hearing(hearing) { hearing.forfeited() } else { 0 }
}

pub fn Event.restored(self) -> Days {
  if self is :petition(granted) { granted.days } else { 0 }
}

// What this event adds to the balance, or takes from it.
pub fn Event.change(self) -> Int { @earned() - @forfeited() + @restored() }

// What this event has added to the vested credit, or taken from it, by the end of `date`.
pub fn Event.vested_change(self, date: Date, vesting_months: VestingMonths) -> Int {
  match self {
    :month(posted) => if posted.is_vested(date, vesting_months) { posted.days } else { 0 }
    :hearing(hearing) => if hearing.date <= date { -hearing.forfeited() } else { 0 }
    :petition(granted) => if granted.date <= date { granted.days } else { 0 }
  }
}

// What this event adds to the days that `incident` has cost, or gives back.
pub fn Event.loss_change(self, incident: Id) -> Int {
  match self {
    :month(_) => 0
    :hearing(hearing) => if hearing.incident == incident { hearing.forfeited() } else { 0 }
    :petition(granted) => if granted.incident == incident { -granted.days } else { 0 }
  }
}

pub fn Event.is_month(self, month: YearMonth) -> Bool {
  self is :month(posted) and posted.month == month
}

pub fn Event.is_hearing_on(self, incident: Id) -> Bool {
  self is :hearing(hearing) and hearing.incident == incident
}

pub fn Event.is_petition_for(self, incident: Id, petition: Id) -> Bool {
  self is :petition(granted) and granted.incident == incident and granted.petition == petition
}
