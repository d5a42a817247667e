// Commands that wait for each other, on a disk that's slow enough for them to overlap.
import tasks
import command/commands
import server/scenarios { run_command, start_command }

// A history makes two syncs during its turn.
const sync_time = 200ms

fn with_slow_ledger(scene: fn()) {
  scenarios.run(commands.run, autostart: false, () => {
    expect run_command("books init --vesting-months 0").exit_code == 0
    expect run_command("books enroll A1 --start 2020-01-01 --end 2025-01-01").exit_code == 0
    expect run_command("books post 2020-01", "A1 100").exit_code == 0
    expect run_command("books hearing A1 I-1 2020-03-10 impose 90").exit_code == 0
    scenarios.set_disk_fault(:slow(sync_time))
    scene()
  })
}

fn time_of(work: fn()) -> Duration {
  began = Clock.monotonic()
  work()
  Clock.monotonic() - began
}

// Prints histories side by side for 20 s, and runs `work` once they're under way.
fn among_histories(loops: Int, work: concurrent fn()) {
  end = Clock.monotonic() + 20s
  _ = tasks.map_index(loops + 1, n => {
    if n == loops {
      _ = tasks.sleep(1s)
      work()
    } else {
      _ = tasks.sleep(sync_time * 2 * n / loops)
      while Clock.monotonic() < end { expect run_command("books history A1").exit_code == 0 }
    }
  })
}

test "a correction doesn't wait for histories that began after it" with scenarios {
  with_slow_ledger(() => among_histories(4, () => {
    expect time_of(() => {
      expect run_command("books correct A1 C-1 hearing I-1 9").exit_code == 0
    }) < 3s
  }))
}
