// One prisoner's account and its figures. The parts in accounts/ have the rules for changing it.
pub module

part accounts/adding, accounts/correcting, accounts/specs

import time { Date, YearMonth }
import ./corrections { Correction, Figure, Revision }
import ./definitions {
  balance_of, balance_through, corrected, days_earned, days_forfeited, days_restored, duplicates,
  falls_outside, forfeited_by, is_subject, restored_against, sentence_in, uncorrected,
  vested_credit, vested_part,
}
import ./events { Days, Event, Hearing, Petition, PostedMonth, Sentence, VestingMonths }
import ./ids { Id }
import ./problems { Problem }

// The history holds the figures that now stand. Those that they replaced are in `revisions`.
pub type Account {
  pub readonly sentence: Sentence,
  pub readonly vesting_months: VestingMonths,
  pub readonly history: List<Event> = [],       // in the order recorded, which needn't be by date
  pub readonly revisions: List<Revision> = [],  // oldest first
  pub readonly earned: Int = 0,
  pub readonly forfeited: Int = 0,
  pub readonly restored: Int = 0,
  latest_month: YearMonth,
}
  // The totals are those of the history.
  claim @earned == @history.sum(event => days_earned(event))
  claim @forfeited == @history.sum(event => days_forfeited(event))
  claim @restored == @history.sum(event => days_restored(event))

  // The credit earned is no longer than the sentence.
  claim @earned <= time.epoch_day(@sentence.end) - time.epoch_day(@sentence.start)

  // No hearing forfeits days on a date outside the sentence, and no month outside it earns any.
  claim every event in @history { not falls_outside(event, @sentence) }

  // Unvested credit is never touched: on no date have forfeitures overdrawn the vested credit.
  claim every date: Date { vested_credit(@history, date, @vesting_months) >= 0 }

  // No more is restored against an incident than it forfeited.
  claim every incident: Id {
    restored_against(@history, incident) <= forfeited_by(@history, incident)
  }

  // No month is credited twice, no incident has two outcomes and no petition is granted twice.
  claim every later in 0..@history.size {
    every earlier in 0..later { not duplicates(@history[earlier], @history[later]) }
  }

  // No correction is applied twice.
  claim every later in 0..@revisions.size {
    every earlier in 0..later {
      @revisions[earlier].correction.id != @revisions[later].correction.id
    }
  }

  // Each correction is of the sentence, or of something in the history.
  claim every revision in @revisions {
    revision.replaced is :sentence(_)
      or any event in @history { is_subject(event, revision.replaced) }
  }

  // `has_posted` relies on this.
  claim every event in @history {
    if event is :month(posted) { posted.month <= @latest_month }
  }

pub fn Account.new(sentence: Sentence, vesting_months: VestingMonths) -> Account {
  Account { sentence, vesting_months, latest_month: sentence.start.year_month() }
}

pub fn Account.balance(self) -> Int {
  claim result == balance_of(@history)

  // Credit never makes a sentence longer, and petitions never leave more than was earned.
  claim 0 <= result <= @earned
  claim never panics

  proof definitions.balance_is_at_most_earned(@history)
  prove balance_of(@history)
    >= vested_credit(@history, Date { year: 9999, month: 12, day: 31 }, @vesting_months)
  @earned - @forfeited + @restored
}

pub fn Account.vested_on(self, date: Date) -> Int {
  claim result == vested_credit(@history, date, @vesting_months)

  @history.sum(event => event.vested_change(date, @vesting_months))
}

// How the balance divides on `date`.
pub data Standing { date: Date, vested: Int, unvested: Int }

pub fn Account.standing(self, today: Date) -> Standing {
  // The two parts make up the balance, and neither is negative.
  claim result.vested == vested_credit(@history, result.date, @vesting_months)
  claim result.vested + result.unvested == balance_of(@history)
  claim result.vested >= 0 and result.unvested >= 0

  // It's as of today, unless an entry is dated later. The clock may have been set back since.
  claim result.date >= today
  claim result.date == today or any event in @history { event.date() == result.date }

  var date = today
  for at, event in @history {
    invariant date >= today and every seen in @history[..at] { seen.date() <= date }
    invariant date == today or any seen in @history { seen.date() == date }

    date = max(date, event.date())
  }

  vested = @vested_on(date)
  Standing { date, vested, unvested: @balance() - vested }
}

// The most that a hearing on `date` may take. If a later hearing was entered first, it has to leave
// the days that one took.
pub fn Account.forfeitable_on(self, date: Date) -> Int {
  claim result >= 0 and @stays_vested(result, date) and not @stays_vested(result + 1, date)

  var days = @vested_on(date)
  for at, event in @history {
    invariant days <= vested_credit(@history, date, @vesting_months)
    invariant any later: Date {
      later >= date and days == vested_credit(@history, later, @vesting_months)
    }

    invariant every seen in @history[..at] {
      if seen is :hearing(hearing) and hearing.date > date {
        days <= vested_credit(@history, hearing.date, @vesting_months)
      }
    }

    if event is :hearing(hearing) and hearing.date > date {
      days = min(days, @vested_on(hearing.date))
    }
  }

  prove every later: Date {
    if later >= date { days <= vested_credit(@history, later, @vesting_months) }
  } by {
    definitions.only_hearings_lower(@history, date, later, @vesting_months, days)
  }

  days
}

// The days that the incident forfeited and no petition has restored.
pub fn Account.restorable(self, incident: Id) -> Int {
  claim result == forfeited_by(@history, incident) - restored_against(@history, incident)

  @history.sum(event => event.loss_change(incident))
}

pub fn Account.release_date(self) -> Date {
  // It's the sentence's end, less a day for each day of the balance.
  claim time.epoch_day(result) == time.epoch_day(@sentence.end) - balance_of(@history)

  // Nobody is held past the end of their sentence, or released before it began.
  claim @sentence.start <= result <= @sentence.end
  claim never panics

  proof time.epoch_day_round_trip(@sentence.start)
  proof time.epoch_day_round_trip(@sentence.end)
  proof time.date_round_trip_from_day(time.epoch_day(@sentence.end) - @balance())
  @sentence.end.plus_days(-@balance()) else panic("a balance is never longer than its sentence")
}

// An event of the history, with the figure that it had before any correction.
pub fn Account.as_first_recorded(self, event: Event) -> Event {
  claim result == uncorrected(event, @revisions)

  first = @revisions.first_where(revision => revision.replaced.is_of(event)) else return event
  first.replaced.put_in(event)
}

internal fn Account.first_sentence(self) -> Sentence {
  claim result
    == (@revisions.filter_map(revision => sentence_in(revision.replaced)).first() else @sentence)

  for at, revision in @revisions {
    invariant @revisions[..at].filter_map(seen => sentence_in(seen.replaced)).is_empty()

    if revision.replaced is :sentence(sentence) { return sentence }
  }

  @sentence
}

internal fn Account.posted_month(self, month: YearMonth) -> PostedMonth? {
  :month(posted) = try @history.first_where(event => event.is_month(month)) else return none
  posted
}

// The most that `month` can earn without putting the release date, as of its end, before it began.
// The new days would take the place of the `posted` ones that it has now.
internal fn Account.earnable_in(self, month: YearMonth, posted: Days = 0) -> Int {
  spec release = time.epoch_day(@sentence.end) - (balance_through(@history, month) - posted)
  claim result == max(release - time.epoch_day(month.first_day()), 0)

  balance = @history.sum(event => if event.date() <= month.last_day() { event.change() } else { 0 })
  max(time.days_between(month.first_day(), @sentence.end) - (balance - posted), 0)
}
