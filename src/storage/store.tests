import error
import file_details
import system { FakeDisk }
import unix { FakeProcess, Process }
import rules/ids { Id }
import rules/ledgers { Refusal }
import rules/samples { id, month, ten_years }

with Fs, Disk, FileInfo, FileControl = FakeDisk.new()
with Process = FakeProcess.new()

fn prisoner() -> Id { id("A1") }

fn enrollment() -> Entry { :enrollment(prisoner(), ten_years()) }

fn record_entry(folder: Path, entry: Entry) -> Recorded { record(folder, entry, _ => entry) }

test "what was recorded is there after a power failure" {
  create("ledger", 3)
  expect record_entry("ledger", enrollment()).ledger.account(prisoner()) is not none
  Disk.restart(0)
  expect read("ledger").account(prisoner())?.vesting_months == 3
}

test "a refused entry isn't logged" {
  create("ledger", 3)
  _ = record_entry("ledger", enrollment())
  expect record_entry("ledger", enrollment()) fails Refusal.already_enrolled(prisoner())
  expect read("ledger").account(prisoner()) is not none
}

test "a ledger is created once" {
  create("ledger", 3)
  expect create("ledger", 3) fails Failure.ledger_exists
  expect create("ledger", 6) fails Failure.ledger_differs
  expect read("ledger").vesting_months == 3
}

test "a ledger that the disk kept from being created isn't mistaken for one that was emptied" {
  match each(0..3) {
    0 => Fs.syncs_before_failure = each(0..16)
    1 => Fs.failing_changes = [each(0..30)] + List.filled(each(0, 1000), 0)
    else => Fs.free_bytes = each(0..130)
  }

  create("ledger", 3) catch _ {}
  Fs.syncs_before_failure = none
  Fs.failing_changes = []
  Fs.free_bytes = 1_000_000
  if each(false, true) { Disk.restart(each(0..9)) }

  create("ledger", 3) catch Failure.ledger_exists {}
  expect read("ledger").vesting_months == 3
}

test "a folder with no ledger is left alone" {
  io.make_folders("other")
  expect read("other") fails Failure.no_ledger
  expect record_entry("other", enrollment()) fails Failure.no_ledger
  expect io.list_names("other").is_empty()
}

// Does what a command does if it's killed before the sync.
fn write_unsynced(entry: Entry) {
  var (log, _) = recover("ledger")
  with wal.Wal = edit log { _ = wal.write(records.encode(:entry(entry))) }
  wal.crashed(log)
}

fn create_with_unsynced_entry() {
  create("ledger", 3)
  write_unsynced(enrollment())
}

fn check_entry_lasts() {
  Disk.restart(each(0..9))
  expect read("ledger").account(prisoner()) is not none
}

test "an entry that a history has shown lasts, even if its command was killed before the sync" {
  create_with_unsynced_entry()
  Fs.fullness = each(:not_full, :full)
  expect read("ledger").account(prisoner()) is not none
  Fs.fullness = :not_full
  check_entry_lasts()
}

test "an entry that a history has shown lasts, even if the history's sync failed" {
  create_with_unsynced_entry()
  Fs.failing_syncs = 1
  _ = read("ledger") catch _ {}
  expect read("ledger").account(prisoner()) is not none
  check_entry_lasts()
}

test "an entry that was refused as already done lasts" {
  create_with_unsynced_entry()
  if each(false, true) {
    Fs.fullness = :full
    expect record_entry("ledger", enrollment()) fails Failure.not_repaired
    Fs.fullness = :not_full
  }

  expect record_entry("ledger", enrollment()) fails Refusal.already_enrolled(prisoner())
  check_entry_lasts()
}

test "a history can still be read when the disk is full" {
  create("ledger", 3)
  _ = record_entry("ledger", enrollment())
  Fs.fullness = :full
  expect record_entry("ledger", enrollment()) fails Refusal.already_enrolled(prisoner())

  // That command had no room to mark the log as whole again, so it now looks as if it had crashed.
  expect record_entry("ledger", enrollment()) fails Failure.not_repaired
  expect read("ledger").account(prisoner()) is not none
}

// Leaves a ledger with an unsynced posting, which it returns. Recovery always writes the log's last
// block again, so the posting is long enough to fill several.
fn create_with_unsynced_posting() -> Entry {
  create("ledger", 3)
  roster = List.filled_by(12, n => id("{n}".repeat(1000))) + [prisoner()]
  for listed in roster { _ = record_entry("ledger", :enrollment(listed, ten_years())) }
  posting = Entry.posting(month("2020-02"), Map.of(roster, listed => (listed, 4)))
  write_unsynced(posting)
  posting
}

// Once there's room, the posting is refused as already done, and it survives a power cut.
fn check_posting_can_be_made_to_last(posting: Entry) {
  Fs.fullness = :not_full
  expect record_entry("ledger", posting) fails Refusal.against_rules(_, :month_already_posted(_))
  Disk.restart(each(0..9))
  expect read("ledger").account(prisoner())?.balance() == 4
}

test "an entry isn't called already done while the disk is too full to save it" {
  posting = create_with_unsynced_posting()
  Fs.failing_syncs = 1
  expect io.sync("ledger/credit.0") fails _
  Fs.fullness = :full
  expect record_entry("ledger", posting) fails Failure.not_repaired
  check_posting_can_be_made_to_last(posting)
}

test "a history whose sync fails shows nothing while the disk is too full to repair the log" {
  posting = create_with_unsynced_posting()
  Fs.failing_syncs = 1
  Fs.fullness = :full
  expect read("ledger") fails Failure.not_repaired
  check_posting_can_be_made_to_last(posting)
}

test "a user who may only read a ledger is shown its entries, and they last" {
  create_with_unsynced_entry()
  for name in io.list_names("ledger") { file_details.chmod("ledger/{name}", 0o400) }
  file_details.chmod("ledger", 0o500)
  expect read("ledger").account(prisoner()) is not none
  expect record_entry("ledger", enrollment()) fails error.Error { cause: :denied, .. }
  check_entry_lasts()
}

test "reading a ledger that was closed properly changes none of its files" {
  create("ledger", 3)
  _ = record_entry("ledger", enrollment())
  before = copy Fs.files
  _ = read("ledger")
  expect Fs.files == before
}

fn mode_of(path: Path) -> Int? { file_details.metadata(path, follow: false)?.mode }

test "only the creator can read or change a ledger, whatever their umask" {
  Fs.default_umask = each(0, 0o022)
  create("ledger", 3)
  _ = record_entry("ledger", enrollment())
  expect mode_of("ledger") == 0o700
  expect io.list_names("ledger").map(name => mode_of("ledger/{name}")) == [0o600, 0o600, 0o600]
}

test "a ledger's files are private in a folder that others can list" {
  io.make_folders("ledger")
  file_details.chmod("ledger", 0o755)
  create("ledger", 3)
  expect io.list_names("ledger").map(name => mode_of("ledger/{name}")) == [0o600, 0o600, 0o600]
}

test "a ledger isn't created in a folder where others could replace its files" {
  io.make_folders("ledger")
  file_details.chmod("ledger", each(0o770, 0o707, 0o1777))
  expect create("ledger", 3) fails Failure.folder_not_private
  expect io.list_names("ledger").is_empty()
}

test "a ledger isn't created in another user's folder" {
  io.make_private_folders("ledger")
  file_details.chown("ledger", 1001, none)
  expect create("ledger", 3) fails Failure.folder_not_private
  expect io.list_names("ledger").is_empty()
}

test "a lost file is reported even in a folder that isn't private" {
  create("ledger", 3)
  _ = record_entry("ledger", enrollment())
  for name in ["credit.1", "credit.end"] { io.remove("ledger/{name}") }
  file_details.chmod("ledger", 0o775)
  expect create("ledger", 3) fails Failure.file_lost
}

test "permissions that the creator has widened stay that way" {
  create("ledger", 3)
  file_details.chmod("ledger", 0o770)
  file_details.chmod("ledger/credit.0", 0o660)
  _ = record_entry("ledger", enrollment())
  expect mode_of("ledger") == 0o770 and mode_of("ledger/credit.0") == 0o660
}

test "a month that an older version logged after the release date stays" {
  create("ledger", 3)
  _ = record_entry("ledger", enrollment())
  late = Entry.posting(month("2029-12"), Map.of_pairs([(prisoner(), 100)]))
  expect record_entry("ledger", late) fails Refusal.against_rules(_, :month_after_release(_, 45))
  (log, _) = recover("ledger")
  append("ledger", log, :entry(late))

  expect read("ledger").account(prisoner())?.balance() == 100
  earlier = Entry.posting(month("2020-02"), Map.of_pairs([(prisoner(), 4)]))
  expect record_entry("ledger", earlier).ledger.account(prisoner())?.balance() == 104
}

test "a log whose checksums are right is still refused if a record doesn't belong there" {
  create("ledger", 3)
  _ = record_entry("ledger", enrollment())
  (log, _) = recover("ledger")
  append("ledger", log, each(Record.entry(enrollment()), Record.header(0)))

  expect read("ledger") fails error.Error { cause: :damaged, .. }
  expect record_entry("ledger", enrollment()) fails error.Error { cause: :damaged, .. }
}
