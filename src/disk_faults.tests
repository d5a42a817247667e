// Copies that are cut short after the disk failed a change, so that credit.end may be out of date.
import file_details
import server/scenarios { CommandResult, power_loss, run_command }
import ./support/answers { output, warning }
import ./support/folders { Files, cut_closing_mark, cut_log_in_entry, cuts_of, files }
import ./support/scenes { with_hearing }

const unchecked = "conduct: warning: the disk wouldn't update credit.end, "
  + "so a copy can't be checked for lost entries until another change is recorded\n"

// It puts right the 90 days that `with_hearing` forfeits.
const lower_to_9 = "books correct A1 C-1 hearing I-1 9"

fn set_mode(path: Path, mode: Int) {
  scenarios.main_host().run_function(() => file_details.chmod(path, mode))
}

test "a cut copy warns if the last change couldn't write credit.end" with scenarios {
  with_hearing(() => {
    set_mode("books/credit.end", 0o400)
    expect output(lower_to_9).ends_with("release date 2024-10-02.\n")

    cut_log_in_entry("C-1")
    ran = run_command("books history A1")
    expect ran.stdout.contains("Release date  2024-12-22") and ran.stderr == warning
  })
}

test "a change warns if it can neither write credit.end nor remove it" with scenarios {
  with_hearing(() => {
    set_mode("books/credit.end", 0o400)
    set_mode("books", 0o500)
    ran = run_command(lower_to_9)
    expect ran.exit_code == 0 and ran.stdout.ends_with("release date 2024-10-02.\n")
    expect ran.stderr == unchecked

    // The next change covers both entries.
    set_mode("books/credit.end", 0o600)
    _ = output("books post 2020-02", "A1 0")
    cut_log_in_entry("C-1")
    expect run_command("books history A1").exit_code == 3
  })
}

// A change is a call that writes or syncs, and one that fails may leave half of its bytes. `most`
// is more of them than a command makes.
table Fault   | most: Int {
  one_call    | 130
  all_calls   | 130
  one_change  | 32
  two_changes | 32
  all_changes | 32
  all_syncs   | 16
}

// The disk lets `spared` calls, changes or syncs through, and then has this fault.
fn run_with_fault(command: Str, fault: Fault, spared: Int) -> CommandResult {
  scenarios.main_host().edit_disk(disk => match fault {
    :one_call => disk.failing_calls = [spared]
    :all_calls => disk.failing_calls = [spared] + List.filled(1000, 0)
    :one_change => disk.failing_changes = [spared]
    :two_changes => disk.failing_changes = [spared, 0]
    :all_changes => disk.failing_changes = [spared] + List.filled(1000, 0)
    :all_syncs => disk.syncs_before_failure = spared
  })

  ran = run_command(command)
  scenarios.main_host().edit_disk(disk => {
    left =
      disk.failing_calls.first() else disk.failing_changes.first() else disk.syncs_before_failure
    if spared == fault.most { expect (left else 0) > 0 }
    (disk.failing_calls, disk.failing_changes, disk.syncs_before_failure) = ([], [], none)
  })

  ran
}

test "whatever the disk fails, no cut copy silently lacks what an officer was told is recorded"
    with scenarios {
  set_time_limit(120s)
  (fault, had_crashed) = (each(Fault.all), each(false, true))
  spared = each(0..=fault.most)
  with_hearing(() => {
    if had_crashed { cut_closing_mark() }

    var ran = run_with_fault(lower_to_9, fault, spared)
    if ran.exit_code != 0 { ran = run_command(lower_to_9) }
    expect ran.exit_code == 0 or ran.stderr.ends_with("correction C-1 is already recorded\n")
    if each(false, true) { power_loss() }
    expect run_command("books history A1").stdout.contains("Release date  2024-10-02")

    // Only a disk that keeps failing leaves a copy that can't be checked.
    if ran.stderr.ends_with(unchecked) and fault is not :one_call | :one_change { return }

    whole = files()
    backups = cuts_of(whole.log_0).map(log_0 => Files { ..whole, log_0 })
      + cuts_of(whole.log_1).map(log_1 => Files { ..whole, log_1 })
    for backup in backups {
      backup.restore()
      shown = run_command("books history A1")
      expect shown.exit_code == 3
        or shown.stderr.contains(warning)
        or shown.stdout.contains("Release date  2024-10-02")
    }
  })
}
