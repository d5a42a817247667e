// The ordinary commands, on a simulated machine where today is 2027-03-01.
import server/scenarios { CommandResult, read_file_bytes, run_command, start_command, write_file }
import ./support/answers { already_posted, command_differs, failure, output }
import ./support/folders { files }
import ./support/scenes { with_forfeiture, with_no_ledger, with_two_prisoners }

test "a history is printed by date, with its effect on the release date" with scenarios {
  with_two_prisoners(() => {
    _ = output("books post 2027-02 -", "A1 1\n")
    expect output("books history A1") == """
      Prisoner A1, sentenced from 2020-01-15 to 2030-01-15

      Date        Days  Balance  Entry
      2026-01-31    +4        4  earned in 2026-01, vested from 2026-05-01
      2026-02-28    +5        9  earned in 2026-02, vested from 2026-06-01
      2027-02-28    +1       10  earned in 2027-02, vested from 2027-06-01

      Earned        10 days
      Forfeited     0 days
      Restored      0 days
      Balance       10 days (9 vested and 1 unvested on 2027-03-01)
      Release date  2030-01-05 (10 days early)

      """
  })
}

test "a posting that's refused credits nobody" with scenarios {
  with_two_prisoners(() => {
    before = output("books history B2")
    expect run_command("books post 2026-02", "B2 1\nA1 1") == already_posted("A1", "2026-02", "B2")
    expect run_command("books post 2026-02", "B2 1\nC3 1")
      == failure(1, "prisoner C3 isn't enrolled")
    expect run_command("books post 2027-03", "B2 1") == failure(1, "2027-03 isn't over yet")
    expect run_command("books post 2016-02", "B2 1")
      == failure(1, "prisoner B2: 2016-02 is outside the sentence")
    expect run_command("books post 2026-02", "B2 4000")
      == failure(1, "prisoner B2: the credit earned would be longer than the sentence")
    expect run_command("books post 2026-02", "B2 1\nA1")
      == failure(2, "line 2 of the roster isn't a prisoner and a number of days")
    expect run_command("books post 2026-02", "B2 1\nb2 1")
      == failure(2, "line 2 of the roster lists B2 again")
    expect run_command("books post 2026-02") == failure(2, "the roster lists nobody")
    expect run_command("books post 2026-02", [0xff]) == failure(2, "the roster isn't UTF-8")
    expect run_command("books post 2026-02 lost") == failure(2, "\"lost\": no such file or folder")
    expect output("books history B2") == before
  })
}

test "a hearing is imposed, as far as credit has vested, or dismissed" with scenarios {
  with_two_prisoners(() => {
    expect output("books hearing A1 I-1 2026-05-10 impose 1")
      == "Recorded for A1: incident I-1 imposed, 1 day forfeited.\n"
        + "Balance 8 days, release date 2030-01-07.\n"
    expect output("books hearing A1 I-2 2026-05-31 impose 30")
      == "Recorded for A1: incident I-2 imposed, 3 days forfeited of 30 ordered (all that could be taken when it was recorded).\n"
        + "Balance 5 days, release date 2030-01-10.\n"
    expect output("books hearing A1 I-3 2027-03-01 dismiss")
      == "Recorded for A1: incident I-3 dismissed.\n" + "Balance 5 days, release date 2030-01-10.\n"
    expect output("books history A1") == """
      Prisoner A1, sentenced from 2020-01-15 to 2030-01-15

      Date        Days  Balance  Entry
      2026-01-31    +4        4  earned in 2026-01, vested from 2026-05-01
      2026-02-28    +5        9  earned in 2026-02, vested from 2026-06-01
      2026-05-10    -1        8  incident I-1 imposed, 1 day forfeited
      2026-05-31    -3        5  incident I-2 imposed, 3 days forfeited of 30 ordered (all that could be taken when it was recorded)
      2027-03-01     0        5  incident I-3 dismissed

      Earned        9 days
      Forfeited     4 days
      Restored      0 days
      Balance       5 days (5 vested and 0 unvested on 2027-03-01)
      Release date  2030-01-10 (5 days early)

      """
  })
}

test "the days ordered are written with commas, like the other figures" with scenarios {
  with_two_prisoners(() => {
    _ = output("books post 2020-02", "A1 1200")
    outcome = "1,200 days forfeited of 5,000 ordered"
    expect output("books hearing A1 I-1 2021-01-10 impose 5000").contains(outcome)
    expect output("books history A1").contains(outcome)
  })
}

test "a hearing's remark stays true when an earlier month is posted after it" with scenarios {
  with_no_ledger(() => {
    _ = run_command("books init --vesting-months 0")
    _ = output("books enroll A1 --start 2025-01-01 --end 2030-01-01")
    outcome = "0 days forfeited of 10 ordered (all that could be taken when it was recorded)"
    expect output("books hearing A1 I-1 2025-02-03 impose 10")
      == "Recorded for A1: incident I-1 imposed, {outcome}.\n"
        + "Balance 0 days, release date 2030-01-01.\n"
    _ = output("books post 2025-01", "A1 15")
    expect output("books history A1")
      .contains("2025-02-03     0       15  incident I-1 imposed, {outcome}\n")
  })
}

test "a hearing takes nothing the day before credit vests, and later limits follow from that"
    with scenarios {
  with_no_ledger(() => {
    expect run_command("books init --vesting-months 3") == CommandResult {
      stdout: "Created a ledger whose credit vests after 3 months.\n",
      stderr: "journal: credit wasn't in books, so a new empty one was created there\n",
    }

    expect output("books enroll a1 --start 2020-01-15 --end 2030-01-15")
      == "Enrolled A1, 2020-01-15 to 2030-01-15.\n"
    write_file("roster.txt", "\r\na1\t40\r\n")
    expect output("books post 2020-01 roster.txt") == "Posted 2020-01: 40 days for 1 prisoner.\n"
    expect output("books hearing A1 i-1 2020-04-30 impose 10")
      == "Recorded for A1: incident I-1 imposed, 0 days forfeited of 10 ordered "
        + "(all that could be taken when it was recorded).\n"
        + "Balance 40 days, release date 2029-12-06.\n"
    expect output("books hearing A1 I-2 2020-05-01 impose 30")
      == "Recorded for A1: incident I-2 imposed, 30 days forfeited.\n"
        + "Balance 10 days, release date 2030-01-05.\n"

    expect run_command("books restore A1 I-2 2020-06-01 --petition P-1 --days 31")
      == failure(1, "prisoner A1: incident I-2 has 30 days left to restore")
    expect run_command("books correct A1 C-1 hearing I-2 41") == failure(
      1,
      "prisoner A1: incident I-2 can't go above 40 days, or vested credit would be overdrawn",
    )
    expect run_command("boks history A1")
      == failure(3, "that folder has no ledger. Create one with init")
  })
}

test "a hearing that can't be opened records nothing" with scenarios {
  with_two_prisoners(() => {
    _ = output("books hearing A1 I-1 2026-05-10 dismiss")
    before = output("books history A1")
    expect run_command("books hearing A1 i-1 2026-06-10 impose 1")
      == failure(1, "prisoner A1: incident I-1 has already been heard{command_differs}")
    expect run_command("books hearing A1 I-2 2027-03-02 impose 1")
      == failure(1, "2027-03-02 is in the future")
    expect run_command("books hearing A1 I-2 2016-03-02 impose 1")
      == failure(1, "prisoner A1: 2016-03-02 is outside the sentence")
    expect run_command("books hearing C3 I-2 2026-06-10 dismiss")
      == failure(1, "prisoner C3 isn't enrolled")
    for decision in ["", "impose", "impose 0", "impose -1", "impose 1 dismiss"] {
      expect run_command("books hearing A1 I-2 2026-06-10 {decision}").exit_code == 2
    }

    expect output("books history A1") == before
  })
}

test "each prisoner in an incident has their own hearing" with scenarios {
  with_two_prisoners(() => {
    _ = output("books hearing A1 I-1 2026-05-10 dismiss")
    expect output("books hearing B2 I-1 2026-05-10 impose 2")
      == "Recorded for B2: incident I-1 imposed, 2 days forfeited.\n"
        + "Balance 1 day, release date 2030-01-14.\n"
  })
}

test "a petition restores part of a forfeiture" with scenarios {
  with_two_prisoners(() => {
    _ = output("books hearing A1 I-1 2026-05-10 impose 4")
    _ = output("books hearing A1 I-2 2026-05-20 dismiss")
    expect output("books restore A1 I-1 2026-05-20 --petition P-1 --days 3")
      == "Recorded for A1: petition P-1 restored 3 days of incident I-1.\n"
        + "Balance 8 days, release date 2030-01-07.\n"
    expect output("books history A1") == """
      Prisoner A1, sentenced from 2020-01-15 to 2030-01-15

      Date        Days  Balance  Entry
      2026-01-31    +4        4  earned in 2026-01, vested from 2026-05-01
      2026-02-28    +5        9  earned in 2026-02, vested from 2026-06-01
      2026-05-10    -4        5  incident I-1 imposed, 4 days forfeited
      2026-05-20    +3        8  petition P-1 restored 3 days of incident I-1
      2026-05-20     0        8  incident I-2 dismissed

      Earned        9 days
      Forfeited     4 days
      Restored      3 days
      Balance       8 days (8 vested and 0 unvested on 2027-03-01)
      Release date  2030-01-07 (8 days early)

      """
  })
}

test "a petition that's refused restores nothing" with scenarios {
  with_two_prisoners(() => {
    _ = output("books hearing A1 I-1 2026-05-10 impose 30")
    _ = output("books restore A1 I-1 2026-07-01 --petition P-1 --days 3")
    before = output("books history A1")
    expect run_command("books restore A1 I-1 2026-08-01 --petition P-2 --days 2")
      == failure(1, "prisoner A1: incident I-1 has 1 day left to restore")
    expect run_command("books restore A1 I-1 2026-08-01 --petition p-1 --days 1")
      == failure(1, "prisoner A1: petition P-1 has already been granted{command_differs}")
    expect run_command("books restore A1 I-1 2026-05-10 --petition P-2 --days 1")
      == failure(1, "prisoner A1: the petition must be dated after the hearing on 2026-05-10")
    expect run_command("books restore A1 I-1 2027-03-02 --petition P-2 --days 1")
      == failure(1, "2027-03-02 is in the future")
    expect run_command("books restore B2 I-1 2026-08-01 --petition P-2 --days 1")
      == failure(1, "prisoner B2: incident I-1 has had no hearing")
    expect output("books history A1") == before
  })
}

test "today is the prison's own date" with scenarios {
  with_two_prisoners(() => {
    expect run_command("TZ=XXX23 books post 2027-02", "A1 1")
      == failure(1, "2027-02 isn't over yet")
  })
}

test "a history counts every entry, even if the clock is behind the latest" with scenarios {
  with_two_prisoners(() => {
    _ = output("books post 2026-11", "A1 2\n")  // It vests on the day of the hearing.
    _ = output("books hearing A1 I-1 2027-03-01 impose 10")
    expect output("TZ=XXX23 books history A1")
      .contains("Balance       1 day (1 vested and 0 unvested on 2027-03-01)")
  })
}

test "mistakes about the ledger or the prisoner are reported" with scenarios {
  with_two_prisoners(() => {
    expect run_command("books init --vesting-months 1")
      == failure(1, "that folder already has a ledger{command_differs}")
    expect run_command("typo history A1")
      == failure(3, "that folder has no ledger. Create one with init")
    expect run_command("books history C3") == failure(1, "prisoner C3 isn't enrolled")
    expect run_command("books enroll a1 --start 2021-01-01 --end 2022-01-01")
      == failure(1, "prisoner A1 is already enrolled{command_differs}")
    expect run_command("books enroll C3 --start 2022-01-01 --end 2021-01-01")
      == failure(2, "--end is before --start (see --help)")
  })
}

test "an option that's given twice is named, and nothing is recorded" with scenarios {
  (command, option) = each(
    ("new init --vesting-months 3 --vesting-months 12", "--vesting-months"),
    ("books enroll C3 --start 2021-01-01 --end 2022-01-01 --start=2021-01-02", "--start"),
    ("books enroll C3 --end 2022-01-01 --start 2021-01-01 --end 2022-01-01", "--end"),
    ("books restore A1 I-1 2026-06-01 --petition P-1 --days 1 --days 2", "--days"),
    ("books restore --petition P-1 A1 I-1 2026-06-01 --petition P-2 --days 1", "--petition"),
  )
  with_forfeiture(() => {
    before = files()
    expect run_command(command) == failure(2, "{option} was given twice (see --help)")
    expect files() == before and read_file_bytes("new/credit.0") is none
  })
}

test "an entry stands even if its confirmation can't be printed" with scenarios {
  with_two_prisoners(() => {
    process = start_command("books enroll C3 --start 2021-01-01 --end 2022-01-01")
    process.close_output()
    expect process.wait_for_exit(1m) == 4
    expect output("books history C3").contains("Release date  2022-01-01")
  })
}
