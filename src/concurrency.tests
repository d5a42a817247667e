// What commands do to a ledger when they run at once. turns.tests is about how long they wait.
import tasks
import server/scenarios { check_concurrent, run_command }
import ./support/answers { output }
import ./support/changes { Change, history_commands }
import ./support/scenes { with_forfeiture, with_two_prisoners }

test "two changes at once act as if one ran after the other" (first: Change, second: Change)
    with scenarios {
  set_time_limit(120s)
  with_forfeiture(() => check_concurrent(first.command, second.command, reads: history_commands))
}

test "a correction and a change that it competes with act as if one ran after the other"
    with scenarios {
  set_time_limit(120s)
  (first, second) = each(
    (Change.lower_month, Change.impose),
    (Change.lower_month, Change.raise_month),
    (Change.shorten, Change.dismiss),
    (Change.lower_hearing, Change.restore),
    (Change.lower_hearing, Change.raise_hearing),
    (Change.raise_hearing, Change.impose_all),
  )
  with_forfeiture(() => check_concurrent(first.command, second.command, reads: history_commands))
}

test "a history that's printed during a change is from before it or after it" with scenarios {
  (first, second) =
    each((Change.impose.command, "books history A1"), ("books history A1", Change.impose.command))
  with_forfeiture(() => check_concurrent(first, second, reads: history_commands))
}

test "many officers at once can't take more than is vested" with scenarios {
  with_two_prisoners(() => {
    _ = tasks.map_index(8, n => output("books hearing A1 I-{n} 2026-05-10 impose 3"))
    history = output("books history A1")
    expect history.count(" imposed, ") == 8
    expect history.contains("Forfeited     4 days")
  })
}

test "commands that run at once on a closed ledger get no warning" with scenarios {
  with_two_prisoners(() => {
    _ = tasks.map_index(60, n => {
      _ = tasks.sleep(7ms * n)
      ran = run_command(
        if n % 3 == 0 {
          "books history A1"
        } else {
          "books hearing A1 I-{n / 2} 2026-05-10 dismiss"
        }
      )
      expect ran.stderr == "" or ran.stderr.starts_with("conduct: prisoner A1: incident")
    })
  })
}
