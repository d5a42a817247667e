// Changes that are interrupted by a kill, a power cut or a failing disk, and then run again.
import server/scenarios { check_all_or_nothing, power_loss, run_command }
import ./main
import ./support/answers { failure, output, warning }
import ./support/changes { Change, history_commands }
import ./support/scenes { with_forfeiture, with_forfeiture_for }

// The log's note of its own length holds no entries. It's written last, so a crash can lose it.
const end_note: List<Text> = ["books/credit.end"]

type WarningFilter {}

WarningFilter is Log {
  forward record, is_enabled

  fn line(self, line: LogLine) {
    if "{line}\n" != warning { Log.line(line) }
  }
}

// A crash in `init`, or a failing disk, may leave the warning, which `check_all_or_nothing` would
// take for part of the ledger.
fn main_without_warning() -> u8 {
  with Log = WarningFilter {} { main.main() }
}

test "a change that's run again is refused, and changes nothing" with scenarios {
  change = each(Change.all)
  with_forfeiture(() => {
    _ = output(change.command)
    before = history_commands.map(history => run_command(history))
    if each(false, true) { power_loss() }

    again = run_command(change.command)
    expect again.exit_code == 1 and again.stdout == "" and again.stderr.contains("already")
    expect history_commands.map(history => run_command(history)) == before
  })
}

test "whatever fails, a change is recorded whole or not at all" with scenarios {
  set_time_limit(120s)
  change = each(Change.enroll, Change.post, Change.impose, Change.dismiss, Change.restore)
  with_forfeiture_for(
    main_without_warning,
    () => check_all_or_nothing(change.command, reads: history_commands, ignored_files: end_note),
  )
}

test "whatever fails, a correction is recorded whole or not at all" with scenarios {
  set_time_limit(120s)
  command = each(
    Change.lower_month.command,
    Change.shorten.command,
    "books correct A1 C-1 petition I-1 P-1 1",
  )
  with_forfeiture_for(main_without_warning, () => {
    _ = output(Change.restore.command)
    check_all_or_nothing(command, reads: history_commands, ignored_files: end_note)
  })
}

test "whatever fails, a hearing's correction is recorded whole or not at all" with scenarios {
  set_time_limit(120s)
  command = each(Change.lower_hearing, Change.raise_hearing).command
  with_forfeiture_for(main_without_warning, () => {
    check_all_or_nothing(command, reads: history_commands, ignored_files: end_note)
  })
}

test "on a sound disk, a change that's interrupted leaves no warning" with scenarios {
  set_time_limit(120s)
  with_forfeiture(() => {
    check_all_or_nothing(
      Change.impose.command,
      reads: history_commands,
      except: [:error],
      ignored_files: end_note,
    )
  })
}

test "a hearing's correction isn't applied again after a later one and a crash" with scenarios {
  with_forfeiture(() => {
    _ = output(Change.lower_hearing.command)
    _ = output(Change.raise_hearing.command)
    before = output("books history A1")
    power_loss()

    expect run_command(Change.lower_hearing.command)
      == failure(1, "prisoner A1: correction C-1 is already recorded")
    expect output("books history A1") == before
  })
}

test "whatever fails, a ledger is created whole or not at all" with scenarios {
  scenarios.run(main_without_warning, autostart: false, () => {
    check_all_or_nothing(
      "books init --vesting-months 3",
      reads: ["books history A1"],
      ignored_files: end_note,
    )
  })
}
