import codec
import time { Date }
import rules/corrections { Correction, Figure }
import rules/events { Hearing, Outcome, Petition, PositiveDays, PostedMonth, Sentence }
import rules/samples { date, id, month, ten_years }

fn enrollment() -> List<u8> { encode(:entry(:enrollment(id("A1"), ten_years()))) }

fn correction(figure: Figure) -> Record {
  :entry(:correction(id("A1"), Correction { id: id("C-1"), recorded: date("2027-01-07"), figure }))
}

// Returns which of the records are accepted.
fn accepted(log: [List<u8>]) -> List<Bool> {
  var ledger: Ledger? = none
  log.map(stored => replay(edit ledger, stored))
}

test "a record reads back as it was written" (
  number: u32,
  vesting_months: VestingMonths,
  sentence: Sentence,
  posted: PostedMonth,
  date: Date,
  outcome: Outcome,
  days: PositiveDays,
) {
  name = id("A-{number}")
  written: List<Record> = [
    :header(vesting_months),
    :entry(:enrollment(name, sentence)),
    :entry(:posting(posted.month, Map.of_pairs([(name, posted.days)]))),
    :entry(:hearing(name, Hearing { incident: name, date, outcome })),
    :entry(:petition(name, Petition { incident: name, petition: name, date, days })),
    correction(:month(posted.month, posted.days)),
    correction(:petition(name, name, posted.days)),
    correction(:hearing(name, posted.days)),
    correction(:sentence(sentence)),
  ]
  for record in written { expect bytes.try_decode<Record>(encode(record)) == record }
}

test "the header comes first, and only once" {
  expect accepted([enrollment(), encode(:header(3)), encode(:header(0))]) == [false, true, false]
}

test "a stored entry has to keep the rules too" {
  expect accepted([encode(:header(3)), enrollment(), enrollment()]) == [true, true, false]
}

test "a stored correction has to keep the rules too" {
  posting = encode(:entry(:posting(month("2020-01"), Map.of_pairs([(id("A1"), 400)]))))
  lowering = encode(correction(:month(month("2020-01"), 4)))
  expect accepted([encode(:header(3)), enrollment(), lowering, posting, lowering, lowering])
    == [true, true, false, true, true, false]
}

test "a stored correction of a hearing can't overdraw vested credit, or apply twice" {
  posting = encode(:entry(:posting(month("2020-01"), Map.of_pairs([(id("A1"), 100)]))))
  imposed = Hearing { incident: id("I-1"), date: date("2021-01-10"), outcome: :imposed(9, 9) }
  hearing = encode(:entry(:hearing(id("A1"), imposed)))
  too_high = encode(correction(:hearing(id("I-1"), 101)))
  raising = encode(correction(:hearing(id("I-1"), 100)))
  expect accepted([encode(:header(3)), enrollment(), posting, hearing, too_high, raising, raising])
    == [true, true, true, true, false, true, false]
}

test "a record that's cut short is refused" {
  whole = enrollment()
  expect accepted([encode(:header(3)), copy whole[..each(0..whole.size)]]) == [true, false]
}

// Ledgers on disk hold these bytes, so never change a row. A new layout gets rows of its own.
fn records_and_bytes() -> List<(Record, Text)> {
  prisoner = id("A1")
  incident = id("I-1")
  heard = date("2026-05-10")
  granted = Petition { incident, petition: id("P-1"), date: date("2026-07-01"), days: 3 }
  [
    (:header(3), "c1e83003"),
    (:entry(:enrollment(prisoner, ten_years())), "c1501dc2f98042413182241ff46119a955196447"),
    (
      :entry(:posting(month("2026-01"), Map.of_pairs([(prisoner, 4), (id("B-2/X"), 300)]))),
      "c1501dc28a4547323032362d3031644241310445422d322f58192c01",
    ),
    (
      :entry(:hearing(prisoner, Hearing { incident, date: heard, outcome: :imposed(30, 4) })),
      "c1501dc2231e424131832b080881fec1196750c287c9181e0443492d31",
    ),
    (
      :entry(:hearing(prisoner, Hearing { incident, date: heard, outcome: :dismissed })),
      "c1501dc2231e424131832b080881fec1196750c0fc6543492d31",
    ),
    (
      :entry(:petition(prisoner, granted)),
      "c1501dc2d5e8424131842b081b24fec1d5e8199b500343492d3143502d31",
    ),
    (
      correction(:month(month("2026-01"), 40)),
      "c1501dc2553e42413183da4ed85dafb419595143432d31c27fd047323032362d30311828",
    ),
    (
      correction(:petition(incident, id("P-1"), 0)),
      "c1501dc2553e42413183da4ed85dafb419595143432d31c3d5e843492d3143502d3100",
    ),
    (
      correction(:hearing(incident, 9)),
      "c1501dc2553e42413183da4ed85dafb419595143432d31c2231e43492d3109",
    ),
    (
      correction(:sentence(ten_years())),
      "c1501dc2553e42413183da4ed85dafb419595143432d31c1947c82241ff46119a955196447",
    ),
  ]
}

test "a stored petition of 0 days is refused" {
  stored = codec.from_hex("c1501dc2d5e8424131842b081b24fec1d5e8199b500043492d3143502d31")
  expect bytes.try_decode<Record>(stored else panic("not hex")) is none
}

test "each kind of record is written as, and read from, the bytes that it has always had" {
  for (record, hex) in records_and_bytes() {
    expect codec.hex(encode(record)) == hex
    expect bytes.try_decode<Record>(codec.from_hex(hex) else panic("not hex")) == record
  }
}
