// The file format: what each record of the log holds, and how the records rebuild a ledger.
import bytes { Bytes }
import rules/events { VestingMonths }
import rules/ledgers { Entry, Ledger }

// A log is one header followed by entries.
internal type Record = header(vesting_months: VestingMonths) | entry(Entry)

Record is Bytes { is_saved = true }

internal fn encode(record: Record) -> List<u8> { bytes.encode(record) }

// Applies the log's next record. `ledger` is none until the header has been read. Returns false for
// a record that can't be read, is out of place or breaks the rules, since the log is then damaged.
internal fn replay(edit ledger: Ledger?, stored: [u8]) -> Bool {
  record = bytes.try_decode<Record>(stored) else return false
  match record {
    :header(vesting_months) => {
      if ledger is not none { return false }
      ledger = Ledger(vesting_months)
    }
    :entry(entry) => {
      edit so_far = ledger else return false
      if so_far.refusal(entry) is not none { return false }
      so_far.apply(entry)
    }
  }

  true
}
