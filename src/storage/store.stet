// Keeps a ledger in a folder, as a write-ahead log of every entry. The log is the history, so it's
// never compacted, and each command rebuilds the ledger from it.
pub module

import io
import tasks
import rules/events { VestingMonths }
import rules/ledgers { Entry, Ledger, Refusal }
import server/wal
import ./end_notes
import ./failures { Failure }
import ./folders
import ./paths { log_name }
import ./records { Record }
import ./turns { take_turn }

// Nothing reaches the log but through `append`, nor that but through the two functions that check.
claim never uses wal.write except [append]
claim never uses append except [create, record]

// Only `recover` opens the log for writing, so its claim covers every refusal and repair.
claim never uses wal.open_existing except [recover]

// Every command waits in the same way, so none can go ahead of a change that's waiting.
claim never uses io.lock except [take_turn]

// An entry that's safely on disk, and the ledger that includes it.
pub data Recorded { entry: Entry, ledger: Ledger }

pub fn create(folder: Path, vesting_months: VestingMonths) {
  claim before append(_, _, written) { is_replayable(written) }
  claim if succeeds { append(record: :header(vesting_months)) returned _ }

  // It's refused as already done only if the ledger has this vesting period.
  claim if fails Failure.ledger_exists {
    any recover returned opened { opened.1?.vesting_months == vesting_months }
  }

  io.make_private_folders(folder)

  // If the folder is closed to this user, the next check says why.
  folders.check_no_file_is_lost(folder) catch io.Error { reason: :denied, .. } {}
  folders.check_is_private(folder)
  _turn = take_turn(folder)
  (log, ledger) = recover(folder)
  if ledger is some(existing) {
    if existing.vesting_months != vesting_months { fail Failure.ledger_differs }
    fail Failure.ledger_exists
  }

  append(folder, log, :header(vesting_months))
}

pub fn read(folder: Path) -> Ledger {
  folders.check_log_exists(folder)
  sync_and_read(folder) catch io.Error(_) {
    // Once a sync has failed, a later one reports success and saves nothing. Only the copy of the
    // log that recovery makes can keep those entries.
    _turn = take_turn(folder)
    (_, ledger) = recover(folder)
    ledger else fail Failure.no_ledger
  }
}

fn sync_and_read(folder: Path) -> Ledger {
  _turn = take_turn(folder, shared: true)

  // A command that was killed may have left an entry unsynced, and what's shown has to last.
  for file in paths.log_files(folder) { io.sync(file) }

  var ledger: Ledger? = none
  wal.read(folder, log_name, stored => records.replay(edit ledger, stored))
  if ledger is none {
    folders.check_not_emptied(folder)
  } else {
    end_notes.warn_unless_closed(folder)
  }

  ledger else fail Failure.no_ledger
}

// Records the entry that `decide` chooses, or fails with a refusal, which is worded by comparing
// `asked` with the record. The two entries differ only for a hearing, whose days depend on the
// ledger. Other commands wait their turn, so the ledger can't change between the choice and the
// write.
pub fn record(folder: Path, asked: Entry, decide: fn(Ledger) -> Entry fails Refusal) -> Recorded {
  // The entry that's reported was logged, and a command logs no other.
  claim if succeeds { append(record: :entry(result.entry)) returned _ }
  claim wal.write.calls.size <= 1
  claim before append(_, _, written) { is_replayable(written) }

  // Nobody is credited for a month that would then be after their release.
  claim before append(_, _, written) {
    any recover returned opened {
      written is :entry(entry) and opened.1 is some(ledger) and ledger.credits_only_custody(entry)
    }
  }

  // The ledger that's reported is the one that the next recovery will give.
  claim if succeeds {
    any recover returned opened {
      opened.1 is some(recovered)
        and identical(result.ledger.applied, recovered.applied + [result.entry])
    }
  }

  folders.check_log_exists(folder)
  _turn = take_turn(folder)
  (log, recovered) = recover(folder)
  var ledger = recovered else fail Failure.no_ledger

  entry = {
    decided = decide(ledger)
    if ledger.refusal_of_new(decided) is some(refusal) { fail refusal }
    decided
  } catch reason {
    fail ledger.reword_if_already_there(reason, asked)
  }

  append(folder, log, :entry(entry))
  ledger.apply(entry)
  Recorded { entry, ledger }
}

// Whether the next recovery will accept this record after those that this command recovered.
spec fn is_replayable(record: Record) -> Bool {
  recover.calls.size == 1 and any recover returned opened { records.may_follow(opened.1, record) }
}

// Opens the log for writing, which drops any record that a crash left unfinished.
fn recover(folder: Path) -> (wal.Writer, Ledger?) {
  // Whatever an officer is told of this ledger, even that an entry is already there, will last.
  claim if succeeds {
    last wal.last_seq returned number and wal.wait_synced(n: number) returned true
  }

  folders.check_not_emptied(folder)
  var ledger: Ledger? = none
  var log = wal.open_existing(folder, log_name, stored => records.replay(edit ledger, stored))
  log.disable_checkpoints()
  if ledger is not none { end_notes.warn_unless_closed(folder) }

  // After a crash, opening copies the log to be sure of it. It opens even if there's no room to.
  with wal.Wal = edit log {
    if not wal.wait_synced(wal.last_seq()) { fail Failure.not_repaired }
  }

  (log, ledger)
}

// Syncs the record, closes the log, and sees that credit.end isn't left out of date. A BlockingLog
// would be simpler, but only a Writer notes its length as it closes, which is how a log that has
// lost its last entries is noticed.
fn append(folder: Path, take log: wal.Writer, record: Record) {
  claim before wal.write(stored) {
    last records.encode(record) returned encoded and stored == encoded
  }

  claim if succeeds {
    last wal.write returned number and wal.wait_synced(n: number) returned true
  }

  earlier_note = end_notes.read(folder)
  with wal.Wal = take log {
    tasks.cancel_when(
      () => {
        number = wal.write(records.encode(record)) catch reason { fail Failure.not_saved(reason) }
        if not wal.wait_synced(number) { fail Failure.unconfirmed }
      },
      () => wal.run_writer(dump: _ => false, can_replay: _ => false),
    )
  }

  end_notes.settle(folder, earlier_note)
}
