// These tests run the real main on a simulated machine, where today is 2027-03-01.
import file_details
import server/scenarios {
  CommandResult, power_loss, read_file_bytes, remove_file, run_command, start_command, write_file,
}
import ./support/answers {
  after_release, already_posted, command_differs, failure, output, warning,
}
import ./support/changes { Change }
import ./support/scenes {
  with_eight_months, with_forfeiture, with_hearing, with_no_ledger, with_two_prisoners,
}

test "a history is printed by date, with its effect on the release date" with scenarios {
  with_two_prisoners(() => {
    _ = output("books post 2027-02 -", "A1 1\n")
    expect output("books history A1") == """
      Prisoner A1, sentenced from 2020-01-15 to 2030-01-15

      Date        Days  Balance  Entry
      2026-01-31    +4        4  earned in 2026-01, vested from 2026-05-01
      2026-02-28    +5        9  earned in 2026-02, vested from 2026-06-01
      2027-02-28    +1       10  earned in 2027-02, vested from 2027-06-01

      Earned        10 days
      Forfeited     0 days
      Restored      0 days
      Balance       10 days (9 vested and 1 unvested on 2027-03-01)
      Release date  2030-01-05 (10 days early)

      """
  })
}

test "a posting that's refused credits nobody" with scenarios {
  with_two_prisoners(() => {
    before = output("books history B2")
    expect run_command("books post 2026-02", "B2 1\nA1 1") == already_posted("A1", "2026-02", "B2")
    expect run_command("books post 2026-02", "B2 1\nC3 1")
      == failure(1, "prisoner C3 isn't enrolled")
    expect run_command("books post 2027-03", "B2 1") == failure(1, "2027-03 isn't over yet")
    expect run_command("books post 2016-02", "B2 1")
      == failure(1, "prisoner B2: 2016-02 is outside the sentence")
    expect run_command("books post 2026-02", "B2 4000")
      == failure(1, "prisoner B2: the credit earned would be longer than the sentence")
    expect run_command("books post 2026-02", "B2 1\nA1")
      == failure(2, "line 2 of the roster isn't a prisoner and a number of days")
    expect run_command("books post 2026-02", "B2 1\nb2 1")
      == failure(2, "line 2 of the roster lists B2 again")
    expect run_command("books post 2026-02") == failure(2, "the roster lists nobody")
    expect run_command("books post 2026-02", [0xff]) == failure(2, "the roster isn't UTF-8")
    expect run_command("books post 2026-02 lost") == failure(2, "\"lost\": no such file or folder")
    expect output("books history B2") == before
  })
}

test "a hearing is imposed, as far as credit has vested, or dismissed" with scenarios {
  with_two_prisoners(() => {
    expect output("books hearing A1 I-1 2026-05-10 impose 1")
      == "Recorded for A1: incident I-1 imposed, 1 day forfeited.\n"
        + "Balance 8 days, release date 2030-01-07.\n"
    expect output("books hearing A1 I-2 2026-05-31 impose 30")
      == "Recorded for A1: incident I-2 imposed, 3 days forfeited of 30 ordered (all that could be taken when it was recorded).\n"
        + "Balance 5 days, release date 2030-01-10.\n"
    expect output("books hearing A1 I-3 2027-03-01 dismiss")
      == "Recorded for A1: incident I-3 dismissed.\n" + "Balance 5 days, release date 2030-01-10.\n"
    expect output("books history A1") == """
      Prisoner A1, sentenced from 2020-01-15 to 2030-01-15

      Date        Days  Balance  Entry
      2026-01-31    +4        4  earned in 2026-01, vested from 2026-05-01
      2026-02-28    +5        9  earned in 2026-02, vested from 2026-06-01
      2026-05-10    -1        8  incident I-1 imposed, 1 day forfeited
      2026-05-31    -3        5  incident I-2 imposed, 3 days forfeited of 30 ordered (all that could be taken when it was recorded)
      2027-03-01     0        5  incident I-3 dismissed

      Earned        9 days
      Forfeited     4 days
      Restored      0 days
      Balance       5 days (5 vested and 0 unvested on 2027-03-01)
      Release date  2030-01-10 (5 days early)

      """
  })
}

test "the days ordered are written with commas, like the other figures" with scenarios {
  with_two_prisoners(() => {
    _ = output("books post 2020-02", "A1 1200")
    outcome = "1,200 days forfeited of 5,000 ordered"
    expect output("books hearing A1 I-1 2021-01-10 impose 5000").contains(outcome)
    expect output("books history A1").contains(outcome)
  })
}

test "a hearing's remark stays true when an earlier month is posted after it" with scenarios {
  with_no_ledger(() => {
    _ = run_command("books init --vesting-months 0")
    _ = output("books enroll A1 --start 2025-01-01 --end 2030-01-01")
    outcome = "0 days forfeited of 10 ordered (all that could be taken when it was recorded)"
    expect output("books hearing A1 I-1 2025-02-03 impose 10")
      == "Recorded for A1: incident I-1 imposed, {outcome}.\n"
        + "Balance 0 days, release date 2030-01-01.\n"
    _ = output("books post 2025-01", "A1 15")
    expect output("books history A1")
      .contains("2025-02-03     0       15  incident I-1 imposed, {outcome}\n")
  })
}

test "a hearing takes nothing the day before credit vests, and later limits follow from that"
    with scenarios {
  with_no_ledger(() => {
    expect run_command("books init --vesting-months 3") == CommandResult {
      stdout: "Created a ledger whose credit vests after 3 months.\n",
      stderr: "journal: credit wasn't in books, so a new empty one was created there\n",
    }

    expect output("books enroll a1 --start 2020-01-15 --end 2030-01-15")
      == "Enrolled A1, 2020-01-15 to 2030-01-15.\n"
    write_file("roster.txt", "\r\na1\t40\r\n")
    expect output("books post 2020-01 roster.txt") == "Posted 2020-01: 40 days for 1 prisoner.\n"
    expect output("books hearing A1 i-1 2020-04-30 impose 10")
      == "Recorded for A1: incident I-1 imposed, 0 days forfeited of 10 ordered "
        + "(all that could be taken when it was recorded).\n"
        + "Balance 40 days, release date 2029-12-06.\n"
    expect output("books hearing A1 I-2 2020-05-01 impose 30")
      == "Recorded for A1: incident I-2 imposed, 30 days forfeited.\n"
        + "Balance 10 days, release date 2030-01-05.\n"

    expect run_command("books restore A1 I-2 2020-06-01 --petition P-1 --days 31")
      == failure(1, "prisoner A1: incident I-2 has 30 days left to restore")
    expect run_command("books correct A1 C-1 hearing I-2 41") == failure(
      1,
      "prisoner A1: incident I-2 can't go above 40 days, or vested credit would be overdrawn",
    )
    expect run_command("boks history A1")
      == failure(3, "that folder has no ledger. Create one with init")
  })
}

test "a hearing that can't be opened records nothing" with scenarios {
  with_two_prisoners(() => {
    _ = output("books hearing A1 I-1 2026-05-10 dismiss")
    before = output("books history A1")
    expect run_command("books hearing A1 i-1 2026-06-10 impose 1")
      == failure(1, "prisoner A1: incident I-1 has already been heard{command_differs}")
    expect run_command("books hearing A1 I-2 2027-03-02 impose 1")
      == failure(1, "2027-03-02 is in the future")
    expect run_command("books hearing A1 I-2 2016-03-02 impose 1")
      == failure(1, "prisoner A1: 2016-03-02 is outside the sentence")
    expect run_command("books hearing C3 I-2 2026-06-10 dismiss")
      == failure(1, "prisoner C3 isn't enrolled")
    for decision in ["", "impose", "impose 0", "impose -1", "impose 1 dismiss"] {
      expect run_command("books hearing A1 I-2 2026-06-10 {decision}").exit_code == 2
    }

    expect output("books history A1") == before
  })
}

test "each prisoner in an incident has their own hearing" with scenarios {
  with_two_prisoners(() => {
    _ = output("books hearing A1 I-1 2026-05-10 dismiss")
    expect output("books hearing B2 I-1 2026-05-10 impose 2")
      == "Recorded for B2: incident I-1 imposed, 2 days forfeited.\n"
        + "Balance 1 day, release date 2030-01-14.\n"
  })
}

test "a petition restores part of a forfeiture" with scenarios {
  with_two_prisoners(() => {
    _ = output("books hearing A1 I-1 2026-05-10 impose 4")
    _ = output("books hearing A1 I-2 2026-05-20 dismiss")
    expect output("books restore A1 I-1 2026-05-20 --petition P-1 --days 3")
      == "Recorded for A1: petition P-1 restored 3 days of incident I-1.\n"
        + "Balance 8 days, release date 2030-01-07.\n"
    expect output("books history A1") == """
      Prisoner A1, sentenced from 2020-01-15 to 2030-01-15

      Date        Days  Balance  Entry
      2026-01-31    +4        4  earned in 2026-01, vested from 2026-05-01
      2026-02-28    +5        9  earned in 2026-02, vested from 2026-06-01
      2026-05-10    -4        5  incident I-1 imposed, 4 days forfeited
      2026-05-20    +3        8  petition P-1 restored 3 days of incident I-1
      2026-05-20     0        8  incident I-2 dismissed

      Earned        9 days
      Forfeited     4 days
      Restored      3 days
      Balance       8 days (8 vested and 0 unvested on 2027-03-01)
      Release date  2030-01-07 (8 days early)

      """
  })
}

test "a petition that's refused restores nothing" with scenarios {
  with_two_prisoners(() => {
    _ = output("books hearing A1 I-1 2026-05-10 impose 30")
    _ = output("books restore A1 I-1 2026-07-01 --petition P-1 --days 3")
    before = output("books history A1")
    expect run_command("books restore A1 I-1 2026-08-01 --petition P-2 --days 2")
      == failure(1, "prisoner A1: incident I-1 has 1 day left to restore")
    expect run_command("books restore A1 I-1 2026-08-01 --petition p-1 --days 1")
      == failure(1, "prisoner A1: petition P-1 has already been granted{command_differs}")
    expect run_command("books restore A1 I-1 2026-05-10 --petition P-2 --days 1")
      == failure(1, "prisoner A1: the petition must be dated after the hearing on 2026-05-10")
    expect run_command("books restore A1 I-1 2027-03-02 --petition P-2 --days 1")
      == failure(1, "2027-03-02 is in the future")
    expect run_command("books restore B2 I-1 2026-08-01 --petition P-2 --days 1")
      == failure(1, "prisoner B2: incident I-1 has had no hearing")
    expect output("books history A1") == before
  })
}

test "today is the prison's own date" with scenarios {
  with_two_prisoners(() => {
    expect run_command("TZ=XXX23 books post 2027-02", "A1 1")
      == failure(1, "2027-02 isn't over yet")
  })
}

test "a history counts every entry, even if the clock is behind the latest" with scenarios {
  with_two_prisoners(() => {
    _ = output("books post 2026-11", "A1 2\n")  // It vests on the day of the hearing.
    _ = output("books hearing A1 I-1 2027-03-01 impose 10")
    expect output("TZ=XXX23 books history A1")
      .contains("Balance       1 day (1 vested and 0 unvested on 2027-03-01)")
  })
}

test "mistakes about the ledger or the prisoner are reported" with scenarios {
  with_two_prisoners(() => {
    expect run_command("books init --vesting-months 1")
      == failure(1, "that folder already has a ledger{command_differs}")
    expect run_command("typo history A1")
      == failure(3, "that folder has no ledger. Create one with init")
    expect run_command("books history C3") == failure(1, "prisoner C3 isn't enrolled")
    expect run_command("books enroll a1 --start 2021-01-01 --end 2022-01-01")
      == failure(1, "prisoner A1 is already enrolled{command_differs}")
    expect run_command("books enroll C3 --start 2022-01-01 --end 2021-01-01")
      == failure(2, "--end is before --start (see --help)")
  })
}

test "an option that's given twice is named, and nothing is recorded" with scenarios {
  (command, option) = each(
    ("new init --vesting-months 3 --vesting-months 12", "--vesting-months"),
    ("books enroll C3 --start 2021-01-01 --end 2022-01-01 --start=2021-01-02", "--start"),
    ("books enroll C3 --end 2022-01-01 --start 2021-01-01 --end 2022-01-01", "--end"),
    ("books restore A1 I-1 2026-06-01 --petition P-1 --days 1 --days 2", "--days"),
    ("books restore --petition P-1 A1 I-1 2026-06-01 --petition P-2 --days 1", "--petition"),
  )
  with_forfeiture(() => {
    before = files()
    expect run_command(command) == failure(2, "{option} was given twice (see --help)")
    expect files() == before and read_file_bytes("new/credit.0") is none
  })
}

test "an entry stands even if its confirmation can't be printed" with scenarios {
  with_two_prisoners(() => {
    process = start_command("books enroll C3 --start 2021-01-01 --end 2022-01-01")
    process.close_output()
    expect process.wait_for_exit(1m) == 4
    expect output("books history C3").contains("Release date  2022-01-01")
  })
}

test "a log that's damaged or has lost its end is refused, and left as it is" with scenarios {
  with_forfeiture(() => {
    var log = read_file_bytes("books/credit.0") else panic("the log is missing")
    at = log.find_bytes(each("B2", "I-1")) else panic("the record is missing")
    if each(true, false) { log[at] = 'X' } else { log.truncate(at) }
    write_file("books/credit.0", log)

    for command in ["books history A1", Change.post.command, "books init --vesting-months 3"] {
      ran = run_command(command)
      expect ran.exit_code == 3 and ran.stdout == ""
    }

    expect read_file_bytes("books/credit.0") == log
  })
}

test "a ledger that has lost its files isn't mistaken for a new one" with scenarios {
  with_two_prisoners(() => {
    remove_file("books/credit.0")
    if each(true, false) { remove_file("books/credit.1") }
    for command in ["books history A1", Change.post.command, "books init --vesting-months 3"] {
      expect run_command(command)
        == failure(3, "one of the ledger's files is missing. Restore the folder from a backup")
    }
  })
}

test "a ledger whose files were emptied isn't mistaken for a new one" with scenarios {
  with_two_prisoners(() => {
    for name in ["credit.0", "credit.1"] { write_file("books/{name}", "") }
    for command in ["books history A1", Change.post.command, "books init --vesting-months 3"] {
      expect run_command(command)
        == failure(3, "the ledger's files are empty. Restore the folder from a backup")
    }
  })
}

// How many of a file's bytes are left, or none if it's gone. The log's first line has 15.
const remains: List<Int?> = [none, 0, 1, 14, 15, 16, 63, 100, 1_000_000]

fn cut_down(path: Str, left: Int?) {
  contents = read_file_bytes(path) else panic("the file is missing")
  if left is some(size) { write_file(path, contents.first_items(size)) } else { remove_file(path) }
}

test "whatever its log's files lose, a ledger is either whole or reported as damaged"
    with scenarios {
  with_two_prisoners(() => {
    whole = run_command("books history A1")
    for name in ["credit.0", "credit.1"] { cut_down("books/{name}", each(remains)) }

    if run_command("books history A1") == whole { return }

    // It's still reported after other commands have had a go at it.
    for _ in 0..2 {
      for command in ["books history A1", Change.post.command, "books init --vesting-months 3"] {
        ran = run_command(command)
        expect ran.exit_code == 3 and ran.stdout == "" and not ran.stderr.contains("no ledger")
      }
    }
  })
}

test "a backup that was cut short comes with a warning" with scenarios {
  with_eight_months(() => {
    expect output("books history A1").contains("Release date  2020-09-02")
    cut_down("books/credit.0", 300)
    cut_down("books/credit.end", 0)
    ran = run_command("books history A1")
    expect ran.exit_code == 0 and ran.stdout.contains("Release date  2020-10-02")
    expect ran.stderr == warning
  })
}

// What a ledger's folder holds. A file that's missing is none.
data Files { log_0: List<u8>?, log_1: List<u8>?, note: List<u8>? }

fn files() -> Files {
  Files {
    log_0: read_file_bytes("books/credit.0"),
    log_1: read_file_bytes("books/credit.1"),
    note: read_file_bytes("books/credit.end"),
  }
}

fn put(path: Str, contents: List<u8>?) {
  if contents is some(bytes) { write_file(path, bytes) } else { remove_file(path) }
}

fn Files.restore(self) {
  put("books/credit.0", @log_0)
  put("books/credit.1", @log_1)
  put("books/credit.end", @note)
}

// Leaves what a command does if it's killed just after writing September's record.
fn post_september_and_crash() {
  note = files().note
  _ = output("books post 2020-09", "A1 1")
  log = files().log_0 else panic("the log is missing")
  cut_down("books/credit.0", log.find_last(' ').map(at => log[..at].find_last('\n') else 0))
  put("books/credit.end", note)
}

// What a ledger has been through when it's copied. A repair moves its log to credit.1.
type Past = closed | crashed | repaired | repaired_and_closed

fn Past.happen(self) {
  if self is :closed { return }
  post_september_and_crash()
  if self is :crashed { return }
  expect run_command("books post 2020-09", "A1 1").exit_code == 1
  if self is :repaired_and_closed { _ = run_command("books post 2020-10", "A1 0") }
}

// The file whole, missing, empty, and cut before, at and after the end of each line.
fn cuts_of(file: List<u8>?) -> List<List<u8>?> {
  whole = file else return [none]
  var cuts: List<List<u8>?> = [none, some([])]
  for at, byte in whole {
    if byte == '\n' and whole.get(at + 1) != '\n' {
      for size in at..=at + 2 { cuts.push_unique(copy whole.first_items(size)) }
    }
  }

  cuts.push_unique(copy whole)
  cuts
}

const each_command: List<Text> = [
  "books history A1",
  "books init --vesting-months 0",
  "books enroll B2 --start 2020-01-01 --end 2020-12-31",
  "books hearing A1 I-1 2020-10-05 impose 200",
]

// Copies in which one log file is cut anywhere, the other is whole, empty or missing, and the note
// is cut anywhere.
fn Files.cut_copies(self) -> List<Files> {
  var copies = List<Files>()
  for note in cuts_of(@note) {
    for log_0 in cuts_of(@log_0) {
      for log_1 in [@log_1, some([]), none] { copies.push_unique(Files { log_0, log_1, note }) }
    }

    for log_1 in cuts_of(@log_1) {
      for log_0 in [@log_0, some([]), none] { copies.push_unique(Files { log_0, log_1, note }) }
    }
  }

  copies
}

// Every entry in these tests names A1.
fn Files.has_entries(self) -> Bool { [@log_0, @log_1].any(log => log?.contains("A1") == true) }

// What the command prints, and the history after it.
fn answers(command: Str) -> (Text, Text) {
  (run_command(command).stdout, run_command("books history A1").stdout)
}

test "the first command on a copy that was cut short is right, is refused or warns" with scenarios {
  set_time_limit(120s)
  (past, command) = (each(Past.all), each(each_command))
  with_eight_months(() => {
    closed = files()
    until_august = answers(command)
    closed.restore()
    past.happen()
    whole = files()
    right = answers(command)

    for backup in whole.cut_copies() {
      backup.restore()
      ran = run_command(command)
      if ran.exit_code == 3 or ran.stderr.count(warning) == 1 { continue }

      // An init that was cut short leaves just the same.
      if ran.stdout.starts_with("Created") and backup.note is none and not backup.has_entries() {
        continue
      }

      // So does a crash in the middle of September's record, which was never confirmed.
      given = (ran.stdout, run_command("books history A1").stdout)
      if past is :crashed and backup.note == whole.note and given == until_august { continue }

      expect given == right
    }
  })
}

test "however much of credit.end is lost, a command warns once and does the same" with scenarios {
  command = each(each_command + ["books history C3", "books hearing C3 I-1 2020-10-05 dismiss"])
  with_eight_months(() => {
    whole = files()
    usual = run_command(command)
    expect not usual.stderr.contains("warning")

    for left in [none] + List.filled_by(whole.note?.size else 0, size => some(size)) {
      whole.restore()
      cut_down("books/credit.end", left)
      expect run_command(command) == CommandResult { ..usual, stderr: warning + usual.stderr }
    }
  })
}

const file_lost = "one of the ledger's files is missing. Restore the folder from a backup"

test "a copy that holds only credit.0 is reported as missing a file" with scenarios {
  with_eight_months(() => {
    for name in ["credit.1", "credit.end"] { remove_file("books/{name}") }
    for command in each_command { expect run_command(command) == failure(3, file_lost) }
  })
}

test "a copy that has entries and lacks a log file is reported as such, and left as it is"
    with scenarios {
  (past, command) = (each(Past.all), each(each_command))
  with_eight_months(() => {
    past.happen()
    whole = files()
    for backup in whole.cut_copies() {
      if backup.log_0 is not none and backup.log_1 is not none { continue }

      // A file with no entries shows that it had a partner, if it's whole.
      is_whole = backup.log_0 == whole.log_0 or backup.log_1 == whole.log_1
      if not backup.has_entries() and not is_whole { continue }

      backup.restore()
      expect run_command(command) == failure(3, file_lost)
      expect files() == backup and read_file_bytes("books/credit.torn") is none
    }
  })
}

test "an init that left only the start of credit.0 can be run again" with scenarios {
  with_eight_months(() => {
    for name in ["credit.1", "credit.end"] { remove_file("books/{name}") }
    cut_down("books/credit.0", each(0, 1, 15, 20))
    expect run_command("books history A1")
      == failure(3, "that folder has no ledger. Create one with init")
    expect run_command("books init --vesting-months 3").exit_code == 0
    _ = output("books enroll A1 --start 2020-01-01 --end 2020-12-31")
  })
}

test "the warning stops once a change has been recorded" with scenarios {
  with_eight_months(() => {
    cut_down("books/credit.end", each(none, some(0), some(9)))
    expect run_command("books history A1").stderr == warning
    expect run_command("books post 2020-08", "A1 0").stderr
      == warning + already_posted("A1", "2020-08", "A1").stderr
    expect run_command("books post 2020-10", "A1 0")
      == CommandResult { stdout: "Posted 2020-10: 0 days for 1 prisoner.\n", stderr: warning }
    if each(false, true) { power_loss() }
    _ = output("books history A1")
  })
}

test "a history warns once, even if the disk is full or it has to repair the log" with scenarios {
  with_eight_months(() => {
    whole = output("books history A1")
    cut_down("books/credit.end", 0)
    is_full = each(true, false)
    scenarios.main_host().edit_disk(disk => {
      if is_full { disk.fullness = :full } else { disk.failing_syncs = 1 }
    })

    expect run_command("books history A1") == CommandResult { stdout: whole, stderr: warning }
  })
}

const unchecked = "conduct: warning: the disk wouldn't update credit.end, "
  + "so a copy can't be checked for lost entries until another change is recorded\n"

// It puts right the 90 days that `with_hearing` forfeits.
const lower_to_9 = "books correct A1 C-1 hearing I-1 9"

fn set_mode(path: Path, mode: Int) {
  scenarios.main_host().run_function(() => file_details.chmod(path, mode))
}

test "a cut copy warns if the last change couldn't write credit.end" with scenarios {
  with_hearing(() => {
    set_mode("books/credit.end", 0o400)
    expect output(lower_to_9).ends_with("release date 2024-10-02.\n")

    cut_down("books/credit.0", 173)
    ran = run_command("books history A1")
    expect ran.stdout.contains("Release date  2024-12-22") and ran.stderr == warning
  })
}

test "a change warns if it can neither write credit.end nor remove it" with scenarios {
  with_hearing(() => {
    set_mode("books/credit.end", 0o400)
    set_mode("books", 0o500)
    ran = run_command(lower_to_9)
    expect ran.exit_code == 0 and ran.stdout.ends_with("release date 2024-10-02.\n")
    expect ran.stderr == unchecked

    // The next change covers both entries.
    set_mode("books/credit.end", 0o600)
    _ = output("books post 2020-02", "A1 0")
    cut_down("books/credit.0", 173)
    expect run_command("books history A1").exit_code == 3
  })
}

// A change is a call that writes or syncs, and one that fails may leave half of its bytes. `most`
// is more of them than a command makes.
table Fault   | most: Int {
  one_call    | 130
  all_calls   | 130
  one_change  | 32
  two_changes | 32
  all_changes | 32
  all_syncs   | 16
}

// The disk lets `spared` calls, changes or syncs through, and then has this fault.
fn run_with_fault(command: Str, fault: Fault, spared: Int) -> CommandResult {
  scenarios.main_host().edit_disk(disk => match fault {
    :one_call => disk.failing_calls = [spared]
    :all_calls => disk.failing_calls = [spared] + List.filled(1000, 0)
    :one_change => disk.failing_changes = [spared]
    :two_changes => disk.failing_changes = [spared, 0]
    :all_changes => disk.failing_changes = [spared] + List.filled(1000, 0)
    :all_syncs => disk.syncs_before_failure = spared
  })

  ran = run_command(command)
  scenarios.main_host().edit_disk(disk => {
    left =
      disk.failing_calls.first() else disk.failing_changes.first() else disk.syncs_before_failure
    if spared == fault.most { expect (left else 0) > 0 }
    (disk.failing_calls, disk.failing_changes, disk.syncs_before_failure) = ([], [], none)
  })

  ran
}

test "whatever the disk fails, no cut copy silently lacks what an officer was told is recorded"
    with scenarios {
  set_time_limit(120s)
  (fault, had_crashed) = (each(Fault.all), each(false, true))
  spared = each(0..=fault.most)
  with_hearing(() => {
    if had_crashed { cut_down("books/credit.0", 153) }  // It lacks the mark that closes it.

    var ran = run_with_fault(lower_to_9, fault, spared)
    if ran.exit_code != 0 { ran = run_command(lower_to_9) }
    expect ran.exit_code == 0 or ran.stderr.ends_with("correction C-1 is already recorded\n")
    if each(false, true) { power_loss() }
    expect run_command("books history A1").stdout.contains("Release date  2024-10-02")

    // Only a disk that keeps failing leaves a copy that can't be checked.
    if ran.stderr.ends_with(unchecked) and fault is not :one_call | :one_change { return }

    whole = files()
    backups = cuts_of(whole.log_0).map(log_0 => Files { ..whole, log_0 })
      + cuts_of(whole.log_1).map(log_1 => Files { ..whole, log_1 })
    for backup in backups {
      backup.restore()
      shown = run_command("books history A1")
      expect shown.exit_code == 3
        or shown.stderr.contains(warning)
        or shown.stdout.contains("Release date  2024-10-02")
    }
  })
}

test "a credit.end with any byte changed brings the warning" with scenarios {
  with_hearing(() => {
    whole = files().note else panic("the note is missing")
    for at, byte in whole {
      if byte == '\n' { continue }
      var note = copy whole
      note[at] = if byte == '1' { '2' } else { '1' }
      write_file("books/credit.end", note)
      expect run_command("books history A1").stderr == warning
    }
  })
}

fn earns_too_much(prisoner: Str, month: Str, most: Str) -> CommandResult {
  failure(1, "prisoner {prisoner}: {after_release(month, most)}")
}

test "no credit is earned for a month that it would put after the release date" with scenarios {
  with_eight_months(() => {
    expect run_command("books post 2020-09", each("A1 2", "A1 15"))
      == earns_too_much("A1", "2020-09", "1 day")
    _ = output("books post 2020-09", "A1 1")
    for month in ["2020-10", "2020-11", "2020-12"] {
      expect run_command("books post {month}", "A1 1") == earns_too_much("A1", month, "0 days")
      _ = output("books post {month}", "A1 0")
    }

    expect output("books history A1").contains("Release date  2020-09-01")
  })
}

test "a month past the release refuses the whole roster, after every other refusal" with scenarios {
  with_eight_months(() => {
    _ = output("books enroll B2 --start 2020-01-01 --end 2030-01-01")
    before = output("books history B2")
    expect run_command("books post 2020-09", "B2 5\nA1 2")
      == earns_too_much("A1", "2020-09", "1 day")
    expect output("books history B2") == before

    expect run_command("books post 2020-08", "A1 60") == already_posted("A1", "2020-08", "A1")
    expect run_command("books post 2020-09", "A1 400")
      == failure(1, "prisoner A1: the credit earned would be longer than the sentence")
    expect run_command("books post 2020-09", "A1 2\nC3 1")
      == failure(1, "prisoner C3 isn't enrolled")
    _ = output("books post 2020-09", "B2 5")
    expect run_command("books post 2020-09", "A1 2\nB2 5") == already_posted("B2", "2020-09", "A1")
  })
}

test "what a month can earn depends on the entries dated up to its last day" with scenarios {
  with_eight_months(() => {
    // The release date is 2020-09-02, and these are accepted all the same.
    _ = output("books hearing A1 I-1 2020-09-29 impose 10")
    _ = output("books restore A1 I-1 2020-09-30 --petition P-1 --days 3")
    _ = output("books restore A1 I-1 2020-10-01 --petition P-2 --days 1")
    _ = output("books hearing A1 I-2 2020-10-01 impose 50")
    _ = output("books post 2020-10", "A1 27")
    expect run_command("books post 2020-09", "A1 9") == earns_too_much("A1", "2020-09", "8 days")

    // Posted late, September leaves October's days past the release date, and they stay.
    _ = output("books post 2020-09", "A1 8")
    expect output("books history A1").contains("Release date  2020-09-23")
  })
}

test "a short sentence earns up to its release, with a hearing entered early" with scenarios {
  with_no_ledger(() => {
    expect run_command("books init --vesting-months 0").stdout
      == "Created a ledger whose credit vests after 0 months.\n"
    expect output("books enroll A1 --start 2020-01-01 --end 2020-03-10")
      == "Enrolled A1, 2020-01-01 to 2020-03-10.\n"
    expect output("books hearing A1 I-1 2020-02-03 impose 10")
      == "Recorded for A1: incident I-1 imposed, 0 days forfeited of 10 ordered "
        + "(all that could be taken when it was recorded).\n"
        + "Balance 0 days, release date 2020-03-10.\n"
    expect output("books post 2020-01", "A1 15\n") == "Posted 2020-01: 15 days for 1 prisoner.\n"
    expect run_command("books post 2020-02", "A1 24\n")
      == earns_too_much("A1", "2020-02", "23 days")
    expect output("books post 2020-02", "A1 23\n") == "Posted 2020-02: 23 days for 1 prisoner.\n"
    expect run_command("books post 2020-02", "A1 23\n")
      == failure(1, "prisoner A1: 2020-02 is already posted")
    write_file("books/credit.end", "")
    expect run_command("books post 2020-03", "A1 0\n")
      == CommandResult { stdout: "Posted 2020-03: 0 days for 1 prisoner.\n", stderr: warning }
  })
}

// The first version of the program wrote this folder, which has every kind of entry. Ledgers like
// it are in use, so never write it again to make a test pass.
const first_version = embed "golden/books/"

fn with_first_version(scene: fn()) {
  with_no_ledger(() => {
    for (name, contents) in first_version { write_file("books/{name}", contents) }
    scene()
  })
}

test "a ledger that the first version wrote reads the same today" with scenarios {
  with_first_version(() => {
    expect output("books history A1") == """
      Prisoner A1, sentenced from 2020-01-15 to 2030-01-15

      Date        Days  Balance  Entry
      2026-01-31    +4        4  earned in 2026-01, vested from 2026-05-01
      2026-02-28    +5        9  earned in 2026-02, vested from 2026-06-01
      2026-05-10    -4        5  incident I-1 imposed, 4 days forfeited of 30 ordered (all that could be taken when it was recorded)
      2026-07-01    +3        8  petition P-1 restored 3 days of incident I-1

      Earned        9 days
      Forfeited     4 days
      Restored      3 days
      Balance       8 days (8 vested and 0 unvested on 2027-03-01)
      Release date  2030-01-07 (8 days early)

      """
    expect output("books history B-2/X") == """
      Prisoner B-2/X, sentenced from 2024-02-29 to 2064-02-29

      Date        Days  Balance  Entry
      2026-01-31  +300      300  earned in 2026-01, vested from 2026-05-01
      2026-02-28     0      300  earned in 2026-02, vested from 2026-06-01
      2026-05-11     0      300  incident I-1 dismissed

      Earned        300 days
      Forfeited     0 days
      Restored      0 days
      Balance       300 days (300 vested and 0 unvested on 2027-03-01)
      Release date  2063-05-05 (300 days early)

      """
  })
}

test "a ledger that the first version wrote can be added to" with scenarios {
  with_first_version(() => {
    _ = output("books restore A1 I-1 2026-08-01 --petition P-2 --days 1")
    expect output("books history A1").ends_with("Release date  2030-01-06 (9 days early)\n")
  })
}

test "a ledger that the first version wrote can be corrected" with scenarios {
  with_first_version(() => {
    _ = output("books correct A1 C-1 month 2026-02 15")
    _ = output("books correct A1 C-2 petition I-1 P-1 4")
    _ = output("books correct A1 C-3 sentence 2020-01-15 2029-01-31")
    expect output("books history A1").ends_with("Release date  2029-01-12 (19 days early)\n")
  })
}

test "a hearing that the first version wrote can be corrected" with scenarios {
  with_first_version(() => {
    expect output("books correct A1 C-1 hearing I-1 3")
      == "Recorded for A1: correction C-1, incident I-1 forfeited 3 days, not 4.\n"
        + "Balance 9 days, release date 2030-01-06.\n"
  })
}
