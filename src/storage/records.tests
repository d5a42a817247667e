import time { Date }
import rules/events { Accrual, Outcome, PositiveDays, Restoration, Ruling, Sentence }
import rules/ids { Id }

fn enrollment() -> List<u8> {
  prisoner = Id.read("A1") else panic("not an id")
  start = Date { year: 2020, month: 1, day: 15 }
  encode(:entry(:enrollment(prisoner, Sentence { start, end: Date { ..start, year: 2030 } })))
}

// Returns which of the records are accepted.
fn accepted(log: [List<u8>]) -> List<Bool> {
  var ledger: Ledger? = none
  log.map(stored => replay(edit ledger, stored))
}

test "a record reads back as it was written" (
  number: u32,
  vesting_months: VestingMonths,
  sentence: Sentence,
  accrual: Accrual,
  date: Date,
  outcome: Outcome,
  days: PositiveDays,
) {
  id = Id.read("A-{number}") else panic("not an id")
  written: List<Record> = [
    :header(vesting_months),
    :entry(:enrollment(id, sentence)),
    :entry(:posting(accrual.month, Map.of_pairs([(id, accrual.days)]))),
    :entry(:hearing(id, Ruling { incident: id, date, outcome })),
    :entry(:petition(id, Restoration { incident: id, petition: id, date, days })),
  ]
  for record in written { expect bytes.try_decode<Record>(encode(record)) == record }
}

test "the header comes first, and only once" {
  expect accepted([enrollment(), encode(:header(3)), encode(:header(0))]) == [false, true, false]
}

test "a stored entry has to keep the rules too" {
  expect accepted([encode(:header(3)), enrollment(), enrollment()]) == [true, true, false]
}

test "a record that's cut short is refused" {
  whole = enrollment()
  expect accepted([encode(:header(3)), copy whole[..each(0..whole.size)]]) == [true, false]
}
