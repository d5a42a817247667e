// Ledgers that are damaged, and copies that were cut short.
import server/scenarios {
  CommandResult, power_loss, read_file_bytes, remove_file, run_command, write_file,
}
import ./support/answers { already_posted, failure, output, warning }
import ./support/changes { Change }
import ./support/folders {
  Files, cut_closing_mark, cut_down, cut_log_in_entry, cuts_of, files, put,
}
import ./support/scenes { with_eight_months, with_forfeiture, with_hearing, with_two_prisoners }

const file_lost = "one of the ledger's files is missing. Restore the folder from a backup"

test "a log that's damaged or has lost its end is refused, and left as it is" with scenarios {
  with_forfeiture(() => {
    var log = read_file_bytes("books/credit.0") else panic("the log is missing")
    at = log.find_bytes(each("B2", "I-1")) else panic("the record is missing")
    if each(true, false) { log[at] = 'X' } else { log.truncate(at) }
    write_file("books/credit.0", log)

    for command in ["books history A1", Change.post.command, "books init --vesting-months 3"] {
      ran = run_command(command)
      expect ran.exit_code == 3 and ran.stdout == ""
    }

    expect read_file_bytes("books/credit.0") == log
  })
}

test "a ledger that has lost its files isn't mistaken for a new one" with scenarios {
  with_two_prisoners(() => {
    remove_file("books/credit.0")
    if each(true, false) { remove_file("books/credit.1") }
    for command in ["books history A1", Change.post.command, "books init --vesting-months 3"] {
      expect run_command(command) == failure(3, file_lost)
    }
  })
}

test "a ledger whose files were emptied isn't mistaken for a new one" with scenarios {
  with_two_prisoners(() => {
    for name in ["credit.0", "credit.1"] { write_file("books/{name}", "") }
    for command in ["books history A1", Change.post.command, "books init --vesting-months 3"] {
      expect run_command(command)
        == failure(3, "the ledger's files are empty. Restore the folder from a backup")
    }
  })
}

// How many of a file's bytes are left, or none if it's gone. The log's first line has 15.
const remains: List<Int?> = [none, 0, 1, 14, 15, 16, 63, 100, 1_000_000]

test "whatever its log's files lose, a ledger is either whole or reported as damaged"
    with scenarios {
  with_two_prisoners(() => {
    whole = run_command("books history A1")
    for name in ["credit.0", "credit.1"] { cut_down("books/{name}", each(remains)) }

    if run_command("books history A1") == whole { return }

    // It's still reported after other commands have had a go at it.
    for _ in 0..2 {
      for command in ["books history A1", Change.post.command, "books init --vesting-months 3"] {
        ran = run_command(command)
        expect ran.exit_code == 3 and ran.stdout == "" and not ran.stderr.contains("no ledger")
      }
    }
  })
}

test "a backup that was cut short comes with a warning" with scenarios {
  with_eight_months(() => {
    expect output("books history A1").contains("Release date  2020-09-02")
    cut_log_in_entry("2020-07")
    cut_down("books/credit.end", 0)
    ran = run_command("books history A1")
    expect ran.exit_code == 0 and ran.stdout.contains("Release date  2020-10-02")
    expect ran.stderr == warning
  })
}

// Leaves what a command does if it's killed just after writing September's record.
fn post_september_and_crash() {
  note = files().note
  _ = output("books post 2020-09", "A1 1")
  cut_closing_mark()
  put("books/credit.end", note)
}

// What a ledger has been through when it's copied. A repair moves its log to credit.1.
type Past = closed | crashed | repaired | repaired_and_closed

fn Past.happen(self) {
  if self is :closed { return }
  post_september_and_crash()
  if self is :crashed { return }
  expect run_command("books post 2020-09", "A1 1").exit_code == 1
  if self is :repaired_and_closed { _ = run_command("books post 2020-10", "A1 0") }
}

const each_command: List<Text> = [
  "books history A1",
  "books init --vesting-months 0",
  "books enroll B2 --start 2020-01-01 --end 2020-12-31",
  "books hearing A1 I-1 2020-10-05 impose 200",
]

// Copies in which one log file is cut anywhere, the other is whole, empty or missing, and the note
// is cut anywhere.
fn Files.cut_copies(self) -> List<Files> {
  var copies = List<Files>()
  for note in cuts_of(@note) {
    for log_0 in cuts_of(@log_0) {
      for log_1 in [@log_1, some([]), none] { copies.push_unique(Files { log_0, log_1, note }) }
    }

    for log_1 in cuts_of(@log_1) {
      for log_0 in [@log_0, some([]), none] { copies.push_unique(Files { log_0, log_1, note }) }
    }
  }

  copies
}

// Every entry in these tests names A1.
fn Files.has_entries(self) -> Bool { [@log_0, @log_1].any(log => log?.contains("A1") == true) }

// What the command prints, and the history after it.
fn answers(command: Str) -> (Text, Text) {
  (run_command(command).stdout, run_command("books history A1").stdout)
}

test "the first command on a copy that was cut short is right, is refused or warns" with scenarios {
  set_time_limit(120s)
  (past, command) = (each(Past.all), each(each_command))
  with_eight_months(() => {
    closed = files()
    until_august = answers(command)
    closed.restore()
    past.happen()
    whole = files()
    right = answers(command)

    for backup in whole.cut_copies() {
      backup.restore()
      ran = run_command(command)
      if ran.exit_code == 3 or ran.stderr.count(warning) == 1 { continue }

      // An init that was cut short leaves just the same.
      if ran.stdout.starts_with("Created") and backup.note is none and not backup.has_entries() {
        continue
      }

      // So does a crash in the middle of September's record, which was never confirmed.
      given = (ran.stdout, run_command("books history A1").stdout)
      if past is :crashed and backup.note == whole.note and given == until_august { continue }

      expect given == right
    }
  })
}

test "however much of credit.end is lost, a command warns once and does the same" with scenarios {
  command = each(each_command + ["books history C3", "books hearing C3 I-1 2020-10-05 dismiss"])
  with_eight_months(() => {
    whole = files()
    usual = run_command(command)
    expect not usual.stderr.contains("warning")

    for left in [none] + List.filled_by(whole.note?.size else 0, size => some(size)) {
      whole.restore()
      cut_down("books/credit.end", left)
      expect run_command(command) == CommandResult { ..usual, stderr: warning + usual.stderr }
    }
  })
}

test "a copy that holds only credit.0 is reported as missing a file" with scenarios {
  with_eight_months(() => {
    for name in ["credit.1", "credit.end"] { remove_file("books/{name}") }
    for command in each_command { expect run_command(command) == failure(3, file_lost) }
  })
}

test "a copy that has entries and lacks a log file is reported as such, and left as it is"
    with scenarios {
  (past, command) = (each(Past.all), each(each_command))
  with_eight_months(() => {
    past.happen()
    whole = files()
    for backup in whole.cut_copies() {
      if backup.log_0 is not none and backup.log_1 is not none { continue }

      // A file with no entries shows that it had a partner, if it's whole.
      is_whole = backup.log_0 == whole.log_0 or backup.log_1 == whole.log_1
      if not backup.has_entries() and not is_whole { continue }

      backup.restore()
      expect run_command(command) == failure(3, file_lost)
      expect files() == backup and read_file_bytes("books/credit.torn") is none
    }
  })
}

test "an init that left only the start of credit.0 can be run again" with scenarios {
  with_eight_months(() => {
    for name in ["credit.1", "credit.end"] { remove_file("books/{name}") }
    cut_down("books/credit.0", each(0, 1, 15, 20))  // The header runs from byte 15 to byte 35.
    expect run_command("books history A1")
      == failure(3, "that folder has no ledger. Create one with init")
    expect run_command("books init --vesting-months 3").exit_code == 0
    _ = output("books enroll A1 --start 2020-01-01 --end 2020-12-31")
  })
}

test "the warning stops once a change has been recorded" with scenarios {
  with_eight_months(() => {
    cut_down("books/credit.end", each(none, some(0), some(9)))
    expect run_command("books history A1").stderr == warning
    expect run_command("books post 2020-08", "A1 0").stderr
      == warning + already_posted("A1", "2020-08", "A1").stderr
    expect run_command("books post 2020-10", "A1 0")
      == CommandResult { stdout: "Posted 2020-10: 0 days for 1 prisoner.\n", stderr: warning }
    if each(false, true) { power_loss() }
    _ = output("books history A1")
  })
}

test "a history warns once, even if the disk is full or it has to repair the log" with scenarios {
  with_eight_months(() => {
    whole = output("books history A1")
    cut_down("books/credit.end", 0)
    is_full = each(true, false)
    scenarios.main_host().edit_disk(disk => {
      if is_full { disk.fullness = :full } else { disk.failing_syncs = 1 }
    })

    expect run_command("books history A1") == CommandResult { stdout: whole, stderr: warning }
  })
}

test "a credit.end with any byte changed brings the warning" with scenarios {
  with_hearing(() => {
    whole = files().note else panic("the note is missing")
    for at, byte in whole {
      if byte == '\n' { continue }
      var note = copy whole
      note[at] = if byte == '1' { '2' } else { '1' }
      write_file("books/credit.end", note)
      expect run_command("books history A1").stderr == warning
    }
  })
}
