// Short ways for the tests to write ids, dates and events.
import time { Date, YearMonth }
import ./events { Days, Event, Hearing, Petition, PositiveDays, PostedMonth, Sentence }
import ./ids { Id }

pub fn id(text: Str) -> Id { Id.read(text) else panic("not an id") }

pub fn date(text: Str) -> Date { Date.parse(text) else panic("not a date") }

pub fn month(text: Str) -> YearMonth { YearMonth.parse(text) else panic("not a month") }

pub fn ten_years() -> Sentence {
  Sentence { start: date("2020-01-15"), end: date("2030-01-15") }
}

pub fn posted(in_month: Str, days: Days) -> Event {
  :month(PostedMonth { month: month(in_month), days })
}

pub fn forfeiture(incident: Str, on: Str, days: Days) -> Event {
  :hearing(Hearing { incident: id(incident), date: date(on), outcome: :imposed(100, days) })
}

pub fn dismissal(incident: Str, on: Str) -> Event {
  :hearing(Hearing { incident: id(incident), date: date(on), outcome: :dismissed })
}

pub fn petition(incident: Str, number: Str, on: Str, days: PositiveDays) -> Event {
  :petition(Petition { incident: id(incident), petition: id(number), date: date(on), days })
}
