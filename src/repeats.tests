// Commands that are run again, with the same values or others. Today is 2027-03-01.
import server/scenarios
import ./support/answers { check_refused, command_differs, output, roster_differs }
import ./support/scenes { with_month }

// A1 and B2 are sentenced from 2020-01-01 to 2025-01-01, and A1 alone has 100 days for 2020-01.
fn with_b2_unposted(scene: fn()) {
  with_month(0, 100, () => {
    _ = output("books enroll B2 --start 2020-01-01 --end 2025-01-01")
    scene()
  })
}

test "a roster is a repeat only if each line is, or else the first that isn't is named"
    with scenarios {
  posted = "prisoner A1: 2020-01 is already posted"
  with_b2_unposted(() => {
    check_refused("books post 2020-01", posted, "a1 100")
    check_refused("books post 2020-01", posted + roster_differs("B2"), "A1 100\nB2 5\n")
    check_refused("books post 2020-01", posted + roster_differs("B2"), "B2 0\nA1 99")
    check_refused("books post 2020-01", posted + roster_differs("A1"), "A1 99\nB2 5")
    check_refused("books post 2020-01", posted + roster_differs("C3"), "A1 100\nC3 5")

    // The lines needn't have been posted together.
    _ = output("books post 2020-01", "B2 5")
    check_refused("books post 2020-01", posted, "A1 100\nB2 5")
    check_refused("books post 2020-01", posted + roster_differs("B2"), "A1 100\nB2 6")
  })
}

test "a month is compared with the days that were first posted" with scenarios {
  posted = "prisoner A1: 2020-01 is already posted"
  with_b2_unposted(() => {
    _ = output("books correct A1 C-1 month 2020-01 40")
    _ = output("books correct A1 C-2 month 2020-01 0")
    check_refused("books post 2020-01", posted, "A1 100")
    check_refused("books post 2020-01", posted + roster_differs("A1"), each("A1 40", "A1 0"))

    _ = output("books correct A1 C-3 sentence 2020-02-01 2025-01-01")
    check_refused("books post 2020-01", posted, "A1 100")
    check_refused("books post 2020-01", "prisoner A1: 2020-01 is outside the sentence", "A1 7")
  })
}

test "init is compared with the ledger's vesting period" with scenarios {
  exists = "that folder already has a ledger"
  with_b2_unposted(() => {
    check_refused("books init --vesting-months 0", exists)
    check_refused("books init --vesting-months 3", exists + command_differs)
  })
}

test "an enrollment is compared with the first sentence" with scenarios {
  enrolled = "prisoner A1 is already enrolled"
  with_b2_unposted(() => {
    _ = output("books correct A1 C-1 month 2020-01 40")
    _ = output("books correct A1 C-2 sentence 2020-01-01 2024-01-01")
    _ = output("books correct A1 C-3 sentence 2020-01-02 2025-01-01")
    check_refused("books enroll a1 --start 2020-01-01 --end 2025-01-01", enrolled)
    for dates in ["2020-01-01 --end 2024-01-01", "2020-01-02 --end 2025-01-01"] {
      check_refused("books enroll A1 --start {dates}", enrolled + command_differs)
    }
  })
}

test "a hearing is compared by its date, its decision and the days ordered" with scenarios {
  heard = "has already been heard"
  with_b2_unposted(() => {
    _ = output("books hearing A1 I-1 2020-03-10 impose 150")  // It takes 100.
    _ = output("books hearing A1 I-2 2020-03-10 dismiss")
    _ = output("books correct A1 C-1 hearing I-1 9")
    check_refused("books hearing A1 I-1 2020-03-10 impose 150", "prisoner A1: incident I-1 {heard}")
    check_refused("books hearing A1 I-2 2020-03-10 dismiss", "prisoner A1: incident I-2 {heard}")
    for rest in ["10 impose 100", "10 impose 9", "10 dismiss", "11 impose 150"] {
      check_refused(
        "books hearing A1 I-1 2020-03-{rest}",
        "prisoner A1: incident I-1 {heard}{command_differs}",
      )
    }

    for rest in ["10 impose 150", "11 dismiss"] {
      check_refused(
        "books hearing A1 I-2 2020-03-{rest}",
        "prisoner A1: incident I-2 {heard}{command_differs}",
      )
    }
  })
}

test "a petition is compared by its date and the days that it first restored" with scenarios {
  granted = "prisoner A1: petition P-1 has already been granted"
  with_b2_unposted(() => {
    _ = output("books hearing A1 I-1 2020-03-10 impose 30")
    _ = output("books restore A1 I-1 2020-06-01 --petition P-1 --days 20")
    _ = output("books correct A1 C-1 petition I-1 P-1 2")
    check_refused("books restore A1 I-1 2020-06-01 --petition P-1 --days 20", granted)
    for rest in ["2020-06-01 --days 2", "2020-06-02 --days 20"] {
      check_refused("books restore A1 I-1 {rest} --petition P-1", granted + command_differs)
    }
  })
}

test "a correction is compared by its figure, on whatever day it's run again" with scenarios {
  recorded = "prisoner A1: correction C-1 is already recorded"
  with_b2_unposted(() => {
    _ = output("books correct A1 C-1 month 2020-01 40")
    _ = output("books correct A1 C-2 month 2020-01 4")
    scenarios.move_clock(48h)
    check_refused("books correct A1 C-1 month 2020-01 40", recorded)
    for figure in ["month 2020-01 4", "month 2020-02 40", "sentence 2020-01-01 2024-01-01"] {
      check_refused("books correct A1 C-1 {figure}", recorded + command_differs)
    }
  })
}
