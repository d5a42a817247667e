// Commands that wait for each other, on a disk that's slow enough for them to overlap.
import tasks
import server/scenarios { run_command, start_command }
import ./support/scenes { with_hearing }

// A history makes two syncs during its turn.
const sync_time = 200ms

fn with_slow_disk(scene: fn()) {
  with_hearing(() => {
    scenarios.set_disk_fault(:slow(sync_time))
    scene()
  })
}

fn time_of(work: fn()) -> Duration {
  began = Clock.monotonic()
  work()
  Clock.monotonic() - began
}

// Prints histories side by side for 20 s, and runs `work` once they're under way.
fn among_histories(loops: Int, work: concurrent fn()) {
  end = Clock.monotonic() + 20s
  _ = tasks.map_index(loops + 1, n => {
    if n == loops {
      _ = tasks.sleep(1s)
      work()
    } else {
      _ = tasks.sleep(sync_time * 2 * n / loops)
      while Clock.monotonic() < end { expect run_command("books history A1").exit_code == 0 }
    }
  })
}

test "a correction doesn't wait for histories that began after it" with scenarios {
  with_slow_disk(() => among_histories(4, () => {
    expect time_of(() => {
      expect run_command("books correct A1 C-1 hearing I-1 9").exit_code == 0
    }) < 3s
  }))
}

const changes: List<Text> = [
  "init --vesting-months 0",
  "enroll B2 --start 2020-01-01 --end 2025-01-01",
  "post 2020-02",
  "hearing A1 I-2 2020-03-10 dismiss",
  "restore A1 I-1 2020-06-01 --petition P-1 --days 3",
  "correct A1 C-1 month 2020-01 99",
]

// A change makes up to five syncs, and the histories that are under way two.
const one_turn = sync_time * 8

fn run_change(change: Str) {
  exit_code = if change.starts_with("init") { 1 } else { 0 }
  expect run_command("books {change}", "A1 4").exit_code == exit_code
}

test "every change waits only for the histories that are under way" with scenarios {
  (change, loops) = (each(changes), each(1, 2, 3, 9))
  with_slow_disk(() => {
    if each(false, true) { scenarios.remove_file("books/credit.end") }
    among_histories(loops, () => { expect time_of(() => run_change(change)) < one_turn })
  })
}

test "several changes at once all get their turns among histories" with scenarios {
  with_slow_disk(() => among_histories(each(2, 4, 9), () => {
    expect time_of(() => {
      _ = tasks.map_index(changes.size, n => run_change(changes[n]))
    }) < one_turn * changes.size
  }))
}

test "histories run side by side" with scenarios {
  with_slow_disk(() => {
    expect time_of(() => {
      _ = tasks.map_index(9, _ => { expect run_command("books history A1").exit_code == 0 })
    }) < sync_time * 3
  })
}

// The commands are killed while they wait for the first one, or during their own turns.
test "a command that's killed holds nobody up" with scenarios {
  commands_by_turn = ["history A1", "hearing A1 I-2 2020-03-10 dismiss", "history A1"]
  delay = 100ms * each(1..=16)
  with_slow_disk(() => {
    processes = commands_by_turn.map(command => {
      _ = tasks.sleep(30ms)
      start_command("books {command}")
    })

    _ = tasks.sleep(delay)
    for process in processes { process.signal(:kill) }
    expect time_of(() => { expect run_command("books history A1").exit_code == 0 }) < sync_time * 4
    scenarios.set_disk_fault(:ok)
    expect time_of(() => run_change("post 2020-02")) < sync_time
  })
}
