import system { FakeDisk }
import time { Date }
import rules/events { Sentence }
import rules/ids { Id }
import rules/ledgers { Refusal }

with Fs, Disk, FileInfo, FileControl = FakeDisk.new()

fn prisoner() -> Id { Id.read("A1") else panic("not an id") }

fn enrollment(_ledger: Ledger) -> Entry {
  start = Date { year: 2020, month: 1, day: 15 }
  :enrollment(prisoner(), Sentence { start, end: Date { ..start, year: 2030 } })
}

test "what was recorded is there after a power failure" {
  create("ledger", 3)
  expect record("ledger", enrollment).ledger.account(prisoner()) is not none
  Disk.restart(0)
  expect read("ledger").account(prisoner())?.vesting_months == 3
}

test "a refused entry isn't logged" {
  create("ledger", 3)
  _ = record("ledger", enrollment)
  expect record("ledger", enrollment) fails Refusal.already_enrolled(prisoner())
  expect read("ledger").account(prisoner()) is not none
}

test "a ledger is created once" {
  create("ledger", 3)
  expect create("ledger", 6) fails Failure.ledger_exists
  expect read("ledger").vesting_months == 3
}

test "a folder with no ledger is left alone" {
  io.make_folders("other")
  expect read("other") fails Failure.no_ledger
  expect record("other", enrollment) fails Failure.no_ledger
  expect io.list_names("other").is_empty()
}

test "an entry that a history has shown lasts, even if its command was killed before the sync" {
  create("ledger", 3)
  var (log, _) = recover("ledger")
  with wal.Wal = edit log { _ = wal.write(records.encode(:entry(enrollment(Ledger(3))))) }
  wal.crashed(log)

  expect read("ledger").account(prisoner()) is not none
  Disk.restart(each(0..9))
  expect read("ledger").account(prisoner()) is not none
}
