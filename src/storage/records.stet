// The file format: what each record of the log holds, and how the records rebuild a ledger.
import bytes { Bytes }
import rules/events { VestingMonths }
import rules/ledgers { Entry, Ledger }

// A log is one header followed by entries. The names of the cases and fields in a record are stored
// with it, so renaming one changes the format. Renaming a type doesn't.
internal type Record = header(vesting_months: VestingMonths) | entry(Entry)

Record is Bytes { is_saved = true }

internal fn encode(record: Record) -> List<u8> {
  // What's written reads back the same.
  claim bytes.try_decode<Record>(result) == record

  bytes.encode(record)
}

// Whether a log that has given `ledger` so far may go on with this record.
internal spec fn may_follow(ledger: Ledger?, record: Record) -> Bool {
  match record {
    :header(_) => ledger is none
    :entry(entry) => ledger is some(so_far) and so_far.allows(entry)
  }
}

// Applies the log's next record. `ledger` is none until the header has been read. Returns false for
// a record that can't be read, is out of place or breaks the rules, since the log is then damaged.
internal fn replay(edit ledger: Ledger?, stored: [u8]) -> Bool {
  spec decoded = bytes.try_decode<Record>(stored)
  claim result == (decoded is some(record) and may_follow(old ledger, record))

  // A record that's refused changes nothing.
  claim if not result { identical(ledger, old ledger) }

  // The header starts an empty ledger, and an entry is applied exactly once.
  claim if result and decoded is some(:header(vesting_months)) {
    ledger is some(now) and now.applied.is_empty() and now.vesting_months == vesting_months
  }

  claim if result and decoded is some(:entry(entry)) {
    old ledger is some(was)
      and ledger is some(now)
      and identical(now.applied, was.applied + [entry])
      and now.vesting_months == was.vesting_months
  }

  record = bytes.try_decode<Record>(stored) else return false
  match record {
    :header(vesting_months) => {
      if ledger is not none { return false }
      ledger = Ledger(vesting_months)
    }
    :entry(entry) => {
      edit so_far = ledger else return false
      if so_far.refusal(entry) is not none { return false }
      so_far.apply(entry)
    }
  }

  true
}
