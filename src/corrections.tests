// Corrections, through the real command on a simulated machine, where today is 2027-03-01.
import server/scenarios { CommandResult, run_command }
import ./support/answers { after_release, check_refused, command_differs, output }
import ./support/scenes { with_hearing, with_month }

fn check_correction_refused(correction: Str, reason: Str) {
  check_refused("books correct A1 {correction}", "prisoner A1: {reason}")
}

// A1's 2020-01 was posted as 400 days.
fn with_typo(vesting_months: Int, scene: fn()) { with_month(vesting_months, 400, scene) }

test "a month's corrections are listed under it, and the last one stands" with scenarios {
  with_typo(0, () => {
    _ = output("books post 2020-02", "A1 5")
    expect output("books correct A1 C-1 month 2020-01 40")
      == "Recorded for A1: correction C-1, 2020-01 earned 40 days, not 400.\n"
        + "Balance 45 days, release date 2024-11-17.\n"
    _ = output("books correct A1 C-2 month 2020-02 1000")
    _ = output("books correct A1 C-3 month 2020-02 1")
    expect run_command("TZ=XXX23 books correct a1 c-0 month 2020-01 44").exit_code == 0
    expect output("books history A1") == """
      Prisoner A1, sentenced from 2020-01-01 to 2025-01-01

      Date        Days  Balance  Entry
      2020-01-31  +400      400  earned in 2020-01, vested from 2020-02-01
      2020-01-31  -360       40  correction C-1, 2020-01 earned 40 days, not 400 (recorded 2027-03-01)
      2020-01-31    +4       44  correction C-0, 2020-01 earned 44 days, not 40 (recorded 2027-02-28)
      2020-02-29    +5       49  earned in 2020-02, vested from 2020-03-01
      2020-02-29  +995     1044  correction C-2, 2020-02 earned 1,000 days, not 5 (recorded 2027-03-01)
      2020-02-29  -999       45  correction C-3, 2020-02 earned 1 day, not 1,000 (recorded 2027-03-01)

      Earned        45 days
      Forfeited     0 days
      Restored      0 days
      Balance       45 days (45 vested and 0 unvested on 2027-03-01)
      Release date  2024-11-17 (45 days early)

      """
  })
}

test "a correction's id is used once for each prisoner, even after a later one" with scenarios {
  with_typo(0, () => {
    check_correction_refused("C-1 month 2020-02 4", "2020-02 isn't posted")
    check_correction_refused("C-1 month 2020-01 400", "the correction changes nothing")
    _ = output("books correct A1 C-1 month 2020-01 40")
    _ = output("books correct A1 C-2 month 2020-01 4")
    check_correction_refused("c-1 month 2020-01 40", "correction C-1 is already recorded")
    for figure in ["2020-01 4", "2020-02 4"] {
      check_correction_refused(
        "c-1 month {figure}",
        "correction C-1 is already recorded{command_differs}",
      )
    }

    expect run_command("books correct B2 C-1 month 2020-01 4")
      == CommandResult { exit_code: 1, stderr: "conduct: prisoner B2 isn't enrolled\n" }
    _ = output("books enroll B2 --start 2020-01-01 --end 2025-01-01")
    _ = output("books post 2020-01", "B2 400")
    _ = output("books correct B2 C-1 month 2020-01 4")
  })
}

test "a month can't be lowered below what hearings needed of it" with scenarios {
  with_typo(3, () => {
    _ = output("books post 2020-02", "A1 7")
    _ = output("books post 2020-03", "A1 100")  // It vests the day after the hearing.
    _ = output("books hearing A1 I-1 2020-06-30 impose 30")
    check_correction_refused(
      "C-1 month 2020-01 22",
      "2020-01 can't go below 23 days, since a hearing took them",
    )
    _ = output("books correct A1 C-1 month 2020-01 23")
    check_correction_refused(
      "C-2 month 2020-02 0",
      "2020-02 can't go below 7 days, since a hearing took them",
    )

    _ = output("books correct A1 C-2 month 2020-03 0")
    expect run_command("books post 2020-03", "A1 4").stderr.contains("2020-03 is already posted")
  })
}

test "a month that never vests can be lowered" with scenarios {
  with_typo(Int.max_value(), () => {
    expect output("books correct A1 C-1 month 2020-01 0").contains("Balance 0 days")
  })
}

test "a raised month vests when it always did, and changes no hearing" with scenarios {
  with_typo(3, () => {
    _ = output("books hearing A1 I-1 2020-05-01 impose 500")
    _ = output("books correct A1 C-1 month 2020-01 450")
    expect output("books history A1")
      .contains("-400       50  incident I-1 imposed, 400 days forfeited")
    expect output("books hearing A1 I-2 2020-04-30 impose 500").contains(", 0 days forfeited")
    expect output("books hearing A1 I-3 2020-05-01 impose 500").contains(", 50 days forfeited")
  })
}

test "a month is raised no further than it could have been posted" with scenarios {
  with_typo(0, () => {
    check_correction_refused(
      "C-1 month 2020-01 1828",
      "the credit earned would be longer than the sentence",
    )
    _ = output("books post 2023-11", "A1 20")
    check_correction_refused("C-1 month 2023-11 28", after_release("2023-11", "27 days"))
    _ = output("books correct A1 C-1 month 2023-11 27")

    // That leaves November past the release date, where it can only be lowered.
    _ = output("books correct A1 C-2 month 2020-01 1800")
    check_correction_refused(
      "C-3 month 2023-11 28",
      "the credit earned would be longer than the sentence",
    )
    _ = output("books correct A1 C-3 month 2023-11 10")
    check_correction_refused("C-4 month 2023-11 11", after_release("2023-11", "0 days"))
    _ = output("books correct A1 C-4 month 2023-11 0")
  })
}

// A1 has also forfeited 30 days for I-1, and P-1 has restored 20 of them.
fn with_petition(scene: fn()) {
  with_typo(0, () => {
    expect output("books hearing A1 I-1 2020-03-10 impose 30")
      == "Recorded for A1: incident I-1 imposed, 30 days forfeited.\n"
        + "Balance 370 days, release date 2023-12-28.\n"
    expect output("books restore A1 I-1 2020-06-01 --petition P-1 --days 20")
      == "Recorded for A1: petition P-1 restored 20 days of incident I-1.\n"
        + "Balance 390 days, release date 2023-12-08.\n"
    scene()
  })
}

test "a month and a petition are put right after a hearing" with scenarios {
  with_petition(() => {
    check_correction_refused(
      "C-1 month 2020-01 29",
      "2020-01 can't go below 30 days, since a hearing took them",
    )
    expect output("books correct A1 C-1 month 2020-01 40")
      == "Recorded for A1: correction C-1, 2020-01 earned 40 days, not 400.\n"
        + "Balance 30 days, release date 2024-12-02.\n"
    expect output("books correct A1 C-2 petition I-1 P-1 2")
      == "Recorded for A1: correction C-2, petition P-1 restored 2 days of incident I-1, not 20.\n"
        + "Balance 12 days, release date 2024-12-20.\n"
    expect output("books history A1") == """
      Prisoner A1, sentenced from 2020-01-01 to 2025-01-01

      Date        Days  Balance  Entry
      2020-01-31  +400      400  earned in 2020-01, vested from 2020-02-01
      2020-01-31  -360       40  correction C-1, 2020-01 earned 40 days, not 400 (recorded 2027-03-01)
      2020-03-10   -30       10  incident I-1 imposed, 30 days forfeited
      2020-06-01   +20       30  petition P-1 restored 20 days of incident I-1
      2020-06-01   -18       12  correction C-2, petition P-1 restored 2 days of incident I-1, not 20 (recorded 2027-03-01)

      Earned        40 days
      Forfeited     30 days
      Restored      2 days
      Balance       12 days (12 vested and 0 unvested on 2027-03-01)
      Release date  2024-12-20 (12 days early)

      """
  })
}

test "a petition is corrected for one incident, and is still granted at 0 days" with scenarios {
  with_petition(() => {
    _ = output("books hearing A1 I-2 2020-03-10 impose 5")
    check_correction_refused(
      "C-1 petition I-2 P-1 2",
      "petition P-1 wasn't granted for incident I-2",
    )
    check_correction_refused("C-1 petition I-1 P-1 20", "the correction changes nothing")
    _ = output("books restore A1 I-2 2020-06-01 --petition P-1 --days 5")
    expect output("books correct A1 C-1 petition I-1 P-1 0").contains("Balance 370 days")
    expect run_command("books restore A1 I-1 2020-06-01 --petition P-1 --days 1").stderr
      == "conduct: prisoner A1: petition P-1 has already been granted{command_differs}\n"
    _ = output("books restore A1 I-1 2020-06-01 --petition P-2 --days 30")
  })
}

test "a petition can't be lowered below what a hearing took of it" with scenarios {
  with_petition(() => {
    _ = output("books hearing A1 I-2 {each("2020-06-01", "2021-01-01")} impose 371")
    _ = output("books post 2021-01", "A1 50")
    check_correction_refused(
      "C-1 petition I-1 P-1 0",
      "petition P-1 can't go below 1 day, since a hearing took them",
    )
    _ = output("books correct A1 C-1 petition I-1 P-1 1")
  })
}

test "a petition is raised no further than it could have been granted" with scenarios {
  with_petition(() => {
    _ = output("books restore A1 I-1 2020-07-01 --petition P-2 --days 4")
    check_correction_refused("C-1 petition I-1 P-1 27", "incident I-1 has 26 days left to restore")
    _ = output("books correct A1 C-1 petition I-1 P-1 26")
    check_correction_refused("C-2 petition I-1 P-2 5", "incident I-1 has 4 days left to restore")
  })
}

test "a hearing's corrections are listed under it, and the last one stands" with scenarios {
  with_hearing(() => {
    expect output("books correct A1 C-1 hearing I-1 9")
      == "Recorded for A1: correction C-1, incident I-1 forfeited 9 days, not 90.\n"
        + "Balance 91 days, release date 2024-10-02.\n"
    expect output("books correct A1 C-2 hearing I-1 95")
      == "Recorded for A1: correction C-2, incident I-1 forfeited 95 days, not 9.\n"
        + "Balance 5 days, release date 2024-12-27.\n"
    expect output("books hearing A1 I-2 2020-04-02 dismiss")
      == "Recorded for A1: incident I-2 dismissed.\nBalance 5 days, release date 2024-12-27.\n"
    check_correction_refused("C-3 hearing I-2 3", "incident I-2 was dismissed")
    expect output("books history A1") == """
      Prisoner A1, sentenced from 2020-01-01 to 2025-01-01

      Date        Days  Balance  Entry
      2020-01-31  +100      100  earned in 2020-01, vested from 2020-02-01
      2020-03-10   -90       10  incident I-1 imposed, 90 days forfeited
      2020-03-10   +81       91  correction C-1, incident I-1 forfeited 9 days, not 90 (recorded 2027-03-01)
      2020-03-10   -86        5  correction C-2, incident I-1 forfeited 95 days, not 9 (recorded 2027-03-01)
      2020-04-02     0        5  incident I-2 dismissed

      Earned        100 days
      Forfeited     95 days
      Restored      0 days
      Balance       5 days (5 vested and 0 unvested on 2027-03-01)
      Release date  2024-12-27 (5 days early)

      """
  })
}

test "a hearing's correction needs a new id, an imposed hearing and other days" with scenarios {
  with_hearing(() => {
    _ = output("books hearing A1 I-2 2020-04-02 dismiss")
    check_correction_refused("C-1 hearing I-3 9", "incident I-3 has had no hearing")
    check_correction_refused("C-1 hearing I-2 0", "incident I-2 was dismissed")
    check_correction_refused("C-1 hearing I-1 90", "the correction changes nothing")
    _ = output("books correct A1 C-1 hearing i-1 9")
    check_correction_refused("C-2 hearing I-1 9", "the correction changes nothing")
    _ = output("books correct A1 C-2 month 2020-01 99")
    _ = output("books correct A1 C-3 hearing I-1 90")
    check_correction_refused("C-1 hearing I-1 9", "correction C-1 is already recorded")
    for figure in ["hearing I-2 9", "hearing I-3 9", "month 2020-01 98"] {
      check_correction_refused(
        "C-1 {figure}",
        "correction C-1 is already recorded{command_differs}",
      )
    }

    check_correction_refused(
      "C-2 hearing I-1 9",
      "correction C-2 is already recorded{command_differs}",
    )
  })
}

fn overdraws(incident: Str, most: Str) -> Text {
  "incident {incident} can't go above {most}, or vested credit would be overdrawn"
}

test "a hearing can't be raised past what was vested on its date" with scenarios {
  with_hearing(() => {
    _ = output("books post 2020-03", "A1 50")  // It vests after the hearing.
    _ = output("books restore A1 I-1 2020-03-11 --petition P-1 --days 20")
    check_correction_refused("C-1 hearing I-1 101", overdraws("I-1", "100 days"))
    _ = output("books post 2020-02", "A1 7")  // It's posted late, and had vested.
    check_correction_refused("C-1 hearing I-1 108", overdraws("I-1", "107 days"))
    _ = output("books correct A1 C-1 hearing I-1 107")
  })
}

test "a hearing can't be raised to days that another one took" with scenarios {
  with_hearing(() => {
    _ = output("books hearing A1 I-2 {each("2020-03-09", "2020-03-10", "2021-01-01")} impose 6")
    _ = output("books post 2021-01", "A1 50")
    check_correction_refused("C-1 hearing I-1 95", overdraws("I-1", "94 days"))
    _ = output("books correct A1 C-1 hearing I-1 94")
    check_correction_refused("C-2 hearing I-2 7", overdraws("I-2", "6 days"))
  })
}

test "a hearing can't be lowered below what its petitions restored" with scenarios {
  with_petition(() => {
    _ = output("books restore A1 I-1 2020-07-01 --petition P-2 --days 4")
    _ = output("books hearing A1 I-2 2020-03-10 impose 5")
    _ = output("books restore A1 I-2 2020-06-01 --petition P-1 --days 5")
    check_correction_refused(
      "C-1 hearing I-1 23",
      "incident I-1 can't go below 24 days, since a petition restored them",
    )
    _ = output("books correct A1 C-1 hearing I-1 24")
    _ = output("books correct A1 C-2 petition I-1 P-1 0")
    _ = output("books correct A1 C-3 hearing I-1 4")
  })
}

test "later commands use a hearing's corrected days, and it's still heard at 0" with scenarios {
  with_hearing(() => {
    _ = output("books correct A1 C-1 hearing I-1 0")
    expect run_command("books hearing A1 I-1 2020-03-10 impose 90").stderr
      == "conduct: prisoner A1: incident I-1 has already been heard\n"
    expect run_command("books restore A1 I-1 2020-06-01 --petition P-1 --days 1").stderr
      == "conduct: prisoner A1: incident I-1 has 0 days left to restore\n"

    _ = output("books correct A1 C-2 hearing I-1 95")
    check_correction_refused(
      "C-3 month 2020-01 94",
      "2020-01 can't go below 95 days, since a hearing took them",
    )
    expect output("books hearing A1 I-2 2020-04-02 impose 9")
      .contains(", 5 days forfeited of 9 ordered")
    _ = output("books restore A1 I-1 2020-06-01 --petition P-1 --days 95")
  })
}

test "a corrected hearing keeps its words, though the balance on its line goes negative"
    with scenarios {
  with_hearing(() => {
    _ = output("books hearing A1 I-2 2020-03-10 impose 30")
    _ = output("books correct A1 C-1 hearing I-1 1")

    // I-2 takes no more for that.
    expect output("books history A1").contains("Forfeited     11 days")
    _ = output("books correct A1 C-2 hearing I-2 30")
    _ = output("books correct A1 C-3 month 2020-01 31")
    expect output("books history A1") == """
      Prisoner A1, sentenced from 2020-01-01 to 2025-01-01

      Date        Days  Balance  Entry
      2020-01-31  +100      100  earned in 2020-01, vested from 2020-02-01
      2020-01-31   -69       31  correction C-3, 2020-01 earned 31 days, not 100 (recorded 2027-03-01)
      2020-03-10   -90      -59  incident I-1 imposed, 90 days forfeited
      2020-03-10   +89       30  correction C-1, incident I-1 forfeited 1 day, not 90 (recorded 2027-03-01)
      2020-03-10   -10       20  incident I-2 imposed, 10 days forfeited of 30 ordered (all that could be taken when it was recorded)
      2020-03-10   -20        0  correction C-2, incident I-2 forfeited 30 days, not 10 (recorded 2027-03-01)

      Earned        31 days
      Forfeited     31 days
      Restored      0 days
      Balance       0 days (0 vested and 0 unvested on 2027-03-01)
      Release date  2025-01-01 (0 days early)

      """
  })
}

test "the help shows how to correct a hearing" with scenarios {
  with_hearing(() => {
    expect output("books correct --help").contains("  hearing INCIDENT DAYS ")
  })
}

test "a sentence's corrections are listed under the heading, and the last one stands"
    with scenarios {
  with_typo(0, () => {
    expect output("books correct A1 C-3 sentence 2020-01-01 2024-01-01")
      == "Recorded for A1: correction C-3, sentenced from 2020-01-01 to 2024-01-01, "
        + "not from 2020-01-01 to 2025-01-01.\nBalance 400 days, release date 2022-11-27.\n"
    _ = output("books correct A1 C-2 month 2020-01 4")
    _ = output("books correct A1 C-1 sentence 2019-06-15 2026-01-01")
    check_correction_refused(
      "C-3 sentence 2020-01-01 2024-01-01",
      "correction C-3 is already recorded",
    )
    check_correction_refused("C-4 sentence 2019-06-15 2026-01-01", "the correction changes nothing")
    _ = output("books post 2019-06", "A1 1")
    expect output("books history A1") == """
      Prisoner A1, sentenced from 2019-06-15 to 2026-01-01
      correction C-3, sentenced from 2020-01-01 to 2024-01-01, not from 2020-01-01 to 2025-01-01 (recorded 2027-03-01)
      correction C-1, sentenced from 2019-06-15 to 2026-01-01, not from 2020-01-01 to 2024-01-01 (recorded 2027-03-01)

      Date        Days  Balance  Entry
      2019-06-30    +1        1  earned in 2019-06, vested from 2019-07-01
      2020-01-31  +400      401  earned in 2020-01, vested from 2020-02-01
      2020-01-31  -396        5  correction C-2, 2020-01 earned 4 days, not 400 (recorded 2027-03-01)

      Earned        5 days
      Forfeited     0 days
      Restored      0 days
      Balance       5 days (5 vested and 0 unvested on 2027-03-01)
      Release date  2025-12-27 (5 days early)

      """
  })
}

test "a sentence is refused for the earliest entry that it leaves out" with scenarios {
  with_typo(0, () => {
    _ = output("books post 2024-06", "A1 0")
    _ = output("books hearing A1 I-2 2023-09-01 impose 5")
    _ = output("books restore A1 I-2 2024-08-01 --petition P-1 --days 1")
    _ = output("books post 2023-05", "A1 3")
    _ = output("books hearing A1 I-1 2023-05-10 impose 1")
    _ = output("books hearing A1 I-0 2023-05-09 dismiss")
    check_correction_refused(
      "C-1 sentence 2020-02-01 2020-02-01",
      "2020-01 is outside the sentence",
    )
    check_correction_refused(
      "C-1 sentence 2020-01-01 2023-04-30",
      "the hearing of incident I-1 on 2023-05-10 is outside the sentence",
    )
    check_correction_refused(
      "C-1 sentence 2020-01-01 2023-08-31",
      "the hearing of incident I-2 on 2023-09-01 is outside the sentence",
    )

    // This leaves out a petition and a month of 0 days, and 2023-05 is past the release date.
    expect output("books correct A1 C-1 sentence 2020-01-31 2023-09-01").contains("date 2022-07-30")
    check_correction_refused("C-2 month 2024-06 1", "2024-06 is outside the sentence")
    _ = output("books correct A1 C-2 month 2023-05 0")
  })
}

test "a dismissed hearing doesn't block a shorter sentence, and stays in the history"
    with scenarios {
  with_month(0, 100, () => {
    expect output("books hearing A1 I-1 2024-06-01 dismiss")
      == "Recorded for A1: incident I-1 dismissed.\nBalance 100 days, release date 2024-09-23.\n"
    expect output("books correct A1 C-1 sentence 2020-01-01 2024-01-01")
      == "Recorded for A1: correction C-1, sentenced from 2020-01-01 to 2024-01-01, "
        + "not from 2020-01-01 to 2025-01-01.\nBalance 100 days, release date 2023-09-23.\n"
    expect output("books history A1")
      .contains("2024-06-01     0      100  incident I-1 dismissed\n")

    check_correction_refused("C-2 hearing I-1 1", "incident I-1 was dismissed")
    for (hearing, reason) in [
      ("I-1 2024-06-01 dismiss", "incident I-1 has already been heard"),
      ("I-1 2024-06-01 impose 1", "incident I-1 has already been heard{command_differs}"),
      ("I-1 2024-06-02 dismiss", "2024-06-02 is outside the sentence"),
      ("I-2 2024-06-01 dismiss", "2024-06-01 is outside the sentence"),
    ] {
      expect run_command("books hearing A1 {hearing}")
        == CommandResult { exit_code: 1, stderr: "conduct: prisoner A1: {reason}\n" }
    }
  })
}

test "a hearing of 0 days can be left outside at either end, and can't be raised there"
    with scenarios {
  with_month(0, 100, () => {
    _ = output("books hearing A1 I-1 2020-01-10 impose 5")  // Nothing has vested.
    _ = output("books hearing A1 I-2 2024-06-01 impose 5")
    first = "the hearing of incident I-1 on 2020-01-10 is outside the sentence"
    second = "the hearing of incident I-2 on 2024-06-01 is outside the sentence"

    // It still forfeits days, even if a petition has given them all back.
    _ = output("books restore A1 I-2 2024-07-01 --petition P-1 --days 5")
    check_correction_refused("C-1 sentence 2020-01-11 2024-05-31", second)
    _ = output("books correct A1 C-1 petition I-2 P-1 0")
    _ = output("books correct A1 C-2 hearing I-2 0")
    _ = output("books correct A1 C-3 sentence 2020-01-11 2024-05-31")

    check_correction_refused("C-4 hearing I-2 0", "the correction changes nothing")
    for days in [1, 101] {
      check_correction_refused("C-4 hearing I-1 {days}", first)
      check_correction_refused("C-4 hearing I-2 {days}", second)
    }

    _ = output("books correct A1 C-4 sentence 2020-01-11 2024-06-01")
    _ = output("books correct A1 C-5 hearing I-2 1")
  })
}

test "a sentence can't be shorter than the credit earned" with scenarios {
  with_petition(() => {
    check_correction_refused(
      "C-1 sentence 2020-01-01 2021-02-03",
      "the credit earned would be longer than the sentence",
    )
    expect output("books correct A1 C-1 sentence 2020-01-01 2021-02-04").contains("date 2020-01-11")
  })
}

test "a correction that's written wrongly exits with 2" with scenarios {
  with_petition(() => {
    before = output("books history A1")
    expect run_command("books correct A1 C-1 sentence 2024-01-02 2024-01-01")
      == CommandResult { exit_code: 2, stderr: "conduct: END is before START (see --help)\n" }
    for rest in ["", "month 2020-01", "month 2020-01 -1", "petition P-1 2", "sentence 2020-01-01"] {
      expect run_command("books correct A1 C-1 {rest}").exit_code == 2
    }

    for rest in ["I-1", "I-1 -1", "I-1 1.5", "I-1 2020-03-10 9"] {
      expect run_command("books correct A1 C-1 hearing {rest}").exit_code == 2
    }

    expect run_command("books correct A1 C,1 month 2020-01 40").exit_code == 2
    expect output("books history A1") == before
  })
}
