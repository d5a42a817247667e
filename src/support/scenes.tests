// The ledgers that tests begin with. Each is in books/, on a simulated machine that runs the real
// main, and where today is 2027-03-01.
import server/scenarios { run_command, write_file }
import ../main
import ./answers { output }

pub fn with_no_ledger(scene: fn()) { scenarios.run(main.main, autostart: false, scene) }

// A1 and B2 are sentenced from 2020-01-15 to 2030-01-15. A1 has 4 days that vest on 2026-05-01, and
// 5 that vest on 2026-06-01. The file january is the roster that gave A1 those 4, and B2 3.
pub fn with_two_prisoners(scene: fn()) { with_two_prisoners_for(main.main, scene) }

fn with_two_prisoners_for(program: concurrent fn() -> u8, scene: fn()) {
  scenarios.run(program, autostart: false, () => {
    expect run_command("books init --vesting-months 3").stdout
      == "Created a ledger whose credit vests after 3 months.\n"
    for prisoner in ["A1", "B2"] {
      expect output("books enroll {prisoner} --start 2020-01-15 --end 2030-01-15")
        == "Enrolled {prisoner}, 2020-01-15 to 2030-01-15.\n"
    }

    expect output("books post 2026-02", "A1 5\n") == "Posted 2026-02: 5 days for 1 prisoner.\n"
    write_file("january", "a1 4\nb2 3\n")
    expect output("books post 2026-01 january") == "Posted 2026-01: 7 days for 2 prisoners.\n"
    scene()
  })
}

// The same two prisoners, after I-1 has forfeited 3 of A1's days on 2026-05-10.
pub fn with_forfeiture(scene: fn()) { with_forfeiture_for(main.main, scene) }

pub fn with_forfeiture_for(program: concurrent fn() -> u8, scene: fn()) {
  with_two_prisoners_for(program, () => {
    _ = output("books hearing A1 I-1 2026-05-10 impose 3")
    scene()
  })
}

// A1 is sentenced from 2020-01-01 to 2025-01-01, and 2020-01 was posted as this many days.
pub fn with_month(vesting_months: Int, days: Int, scene: fn()) {
  with_no_ledger(() => {
    expect run_command("books init --vesting-months {vesting_months}").exit_code == 0
    expect output("books enroll A1 --start 2020-01-01 --end 2025-01-01")
      == "Enrolled A1, 2020-01-01 to 2025-01-01.\n"
    expect output("books post 2020-01", "A1 {days}\n")
      == "Posted 2020-01: {days} days for 1 prisoner.\n"
    scene()
  })
}

// A1 earned 100 days in 2020-01, with no vesting period, and I-1 forfeited 90 of them.
pub fn with_hearing(scene: fn()) {
  with_month(0, 100, () => {
    expect output("books hearing A1 I-1 2020-03-10 impose 90")
      == "Recorded for A1: incident I-1 imposed, 90 days forfeited.\n"
        + "Balance 10 days, release date 2024-12-22.\n"
    scene()
  })
}

// A1 is sentenced for 2020, and has earned 15 days a month until August.
pub fn with_eight_months(scene: fn()) {
  with_no_ledger(() => {
    expect run_command("books init --vesting-months 0").exit_code == 0
    _ = output("books enroll A1 --start 2020-01-01 --end 2020-12-31")
    for month in 1..=8 { _ = output("books post 2020-0{month}", "A1 15\n") }
    scene()
  })
}
