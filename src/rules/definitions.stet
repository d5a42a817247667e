// What the spec's words mean, as the claims use them. None of this is built, and it calls none of
// the code that it judges.
import time { Date, YearMonth }
import ./corrections { Figure, Revision }
import ./events { Event, Hearing, Petition, PostedMonth, Sentence }
import ./ids { Id }

internal spec fn days_earned(event: Event) -> Int {
  if event is :month(posted) { posted.days } else { 0 }
}

internal spec fn days_forfeited(event: Event) -> Int {
  if event is :hearing(hearing) and hearing.outcome is :imposed(_, days) { days } else { 0 }
}

internal spec fn days_restored(event: Event) -> Int {
  if event is :petition(granted) { granted.days } else { 0 }
}

// The accruals, minus the forfeitures, plus the restorations.
internal spec fn balance_of(history: [Event]) -> Int {
  history.sum(event => days_earned(event) - days_forfeited(event) + days_restored(event))
}

// The balance at the end of `month`, which leaves out every event that's dated later.
internal spec fn balance_through(history: [Event], month: YearMonth) -> Int {
  history.sum(event => {
    change = days_earned(event) - days_forfeited(event) + days_restored(event)
    if month_of(event) <= month { change } else { 0 }
  })
}

spec fn month_of(event: Event) -> YearMonth {
  match event {
    :month(posted) => posted.month
    :hearing(hearing) => hearing.date.year_month()
    :petition(granted) => granted.date.year_month()
  }
}

// The whole months that have passed between the end of `month` and `date`.
internal spec fn months_held(month: YearMonth, date: Date) -> Int {
  (date.year * 12 + date.month) - (month.year * 12 + month.month) - 1
}

internal spec fn vested_part(event: Event, date: Date, vesting_months: Int) -> Int {
  match event {
    :month(posted) => if months_held(posted.month, date) >= vesting_months {
      posted.days
    } else {
      0
    }
    :hearing(hearing) => if hearing.date <= date { -days_forfeited(event) } else { 0 }
    :petition(granted) => if granted.date <= date { granted.days } else { 0 }
  }
}

// The accruals that have vested by `date`, less the forfeitures and plus the restorations till
// then.
internal spec fn vested_credit(history: [Event], date: Date, vesting_months: Int) -> Int {
  history.sum(event => vested_part(event, date, vesting_months))
}

internal spec fn forfeited_by(history: [Event], incident: Id) -> Int {
  history.sum(event => {
    if event is :hearing(hearing) and hearing.incident == incident {
      days_forfeited(event)
    } else {
      0
    }
  })
}

internal spec fn restored_against(history: [Event], incident: Id) -> Int {
  history.sum(event => {
    if event is :petition(granted) and granted.incident == incident { granted.days } else { 0 }
  })
}

// Whether two events are for the same month, the same hearing or the same petition.
internal spec fn duplicates(first: Event, second: Event) -> Bool {
  match (first, second) {
    (:month(a), :month(b)) => a.month == b.month
    (:hearing(a), :hearing(b)) => a.incident == b.incident
    (:petition(a), :petition(b)) => a.incident == b.incident and a.petition == b.petition
    else => false
  }
}

// Whether this is a month or a hearing, of more than 0 days, that's outside the sentence.
internal spec fn falls_outside(event: Event, sentence: Sentence) -> Bool {
  match event {
    :month(PostedMonth { month, days }) => {
      days > 0 and (month < sentence.start.year_month() or month > sentence.end.year_month())
    }
    :hearing(hearing) => {
      days_forfeited(event) > 0 and (hearing.date < sentence.start or hearing.date > sentence.end)
    }
    :petition(_) => false
  }
}

// Whether `figure` gives the days of this event.
internal spec fn is_subject(event: Event, figure: Figure) -> Bool {
  match (event, figure) {
    (:month(posted), :month(month, _)) => posted.month == month
    (:petition(granted), :petition(incident, petition, _)) => {
      granted.incident == incident and granted.petition == petition
    }
    (:hearing(hearing), :hearing(incident, _)) => {
      hearing.incident == incident and hearing.outcome is :imposed(_, _)
    }
    else => false
  }
}

// What an event says once `figure` stands. Only its subject changes, and only in its days.
internal spec fn corrected(event: Event, figure: Figure) -> Event {
  if not is_subject(event, figure) { return event }
  match (event, figure) {
    (:month(posted), :month(_, days)) => :month(PostedMonth { ..posted, days })
    (:petition(granted), :petition(_, _, days)) => :petition(Petition { ..granted, days })
    (:hearing(Hearing { incident, date, outcome: :imposed(ordered, _) }), :hearing(_, days)) => {
      :hearing(Hearing { incident, date, outcome: :imposed(ordered, days) })
    }
    else => event
  }
}

internal spec fn sentence_in(figure: Figure) -> Sentence? {
  if figure is :sentence(sentence) { sentence } else { none }
}

// An event as it stood before its first correction.
internal spec fn uncorrected(event: Event, revisions: [Revision]) -> Event {
  first = revisions.first_where(revision => is_subject(event, revision.replaced)) else return event
  corrected(event, first.replaced)
}

// The date of the last hearing after `from` and up to `to`, or `from` if there's none.
spec fn last_hearing(history: [Event], from: Date, to: Date) -> Date {
  claim from <= result and (result == from or result <= to)
  claim result == from
    or any event in history { event is :hearing(hearing) and hearing.date == result }
  claim every event in history {
    not (event is :hearing(hearing) and result < hearing.date <= to)
  }

  last = history.last() else return from
  before = last_hearing(history[..history.size - 1], from, to)
  if last is :hearing(hearing) and before < hearing.date <= to { hearing.date } else { before }
}

// Vested credit falls only at hearings, so a floor that holds on `from` and at each later hearing
// holds on every later date.
internal proof fn only_hearings_lower(
  history: [Event],
  from: Date,
  to: Date,
  vesting_months: Int,
  floor: Int,
) {
  require from <= to, floor <= vested_credit(history, from, vesting_months)
  require every event in history {
    if event is :hearing(hearing) and hearing.date > from {
      floor <= vested_credit(history, hearing.date, vesting_months)
    }
  }

  claim floor <= vested_credit(history, to, vesting_months)

  spec last = last_hearing(history, from, to)
  prove vested_credit(history, last, vesting_months) <= vested_credit(history, to, vesting_months)
}

spec fn incident_of(event: Event) -> Id? {
  match event {
    :month(_) => none
    :hearing(hearing) => hearing.incident
    :petition(granted) => granted.incident
  }
}

// If no incident gets back more than it cost, petitions never leave more than was earned. The proof
// sets aside one incident at a time.
internal proof fn balance_is_at_most_earned(history: [Event]) {
  require every incident: Id {
    restored_against(history, incident) <= forfeited_by(history, incident)
  }

  claim balance_of(history) <= history.sum(event => days_earned(event))
  decreases history.size

  if history.first_where(event => event is :petition(_)) is some(:petition(granted)) {
    spec others = history.filter(event => incident_of(event) != granted.incident)
    prove every incident: Id {
      restored_against(others, incident) <= forfeited_by(others, incident)
    } by {
      set_aside(history, granted.incident, incident)
    }

    set_aside(history, granted.incident, granted.incident)
    balance_is_at_most_earned(others)
  }
}

proof fn set_aside(history: [Event], aside: Id, incident: Id) {
  spec others = history.filter(event => incident_of(event) != aside)
  claim restored_against(others, incident)
    == if incident == aside { 0 } else { restored_against(history, incident) }
  claim forfeited_by(others, incident)
    == if incident == aside { 0 } else { forfeited_by(history, incident) }
  claim others.sum(event => days_earned(event)) == history.sum(event => days_earned(event))
  claim balance_of(history)
    == balance_of(others) - forfeited_by(history, aside) + restored_against(history, aside)
}
