// A ledger that the first version of the program wrote has to go on working.
import server/scenarios { write_file }
import ./support/answers { output }
import ./support/scenes { with_no_ledger }

// The first version of the program wrote this folder. It has each kind of entry that there was
// then, and so no correction. Ledgers like it are in use, so never write it again to make a test
// pass.
const first_version = embed "golden/books/"

fn with_first_version(scene: fn()) {
  with_no_ledger(() => {
    for (name, contents) in first_version { write_file("books/{name}", contents) }
    scene()
  })
}

test "a ledger that the first version wrote reads the same today" with scenarios {
  with_first_version(() => {
    expect output("books history A1") == """
      Prisoner A1, sentenced from 2020-01-15 to 2030-01-15

      Date        Days  Balance  Entry
      2026-01-31    +4        4  earned in 2026-01, vested from 2026-05-01
      2026-02-28    +5        9  earned in 2026-02, vested from 2026-06-01
      2026-05-10    -4        5  incident I-1 imposed, 4 days forfeited of 30 ordered (all that could be taken when it was recorded)
      2026-07-01    +3        8  petition P-1 restored 3 days of incident I-1

      Earned        9 days
      Forfeited     4 days
      Restored      3 days
      Balance       8 days (8 vested and 0 unvested on 2027-03-01)
      Release date  2030-01-07 (8 days early)

      """
    expect output("books history B-2/X") == """
      Prisoner B-2/X, sentenced from 2024-02-29 to 2064-02-29

      Date        Days  Balance  Entry
      2026-01-31  +300      300  earned in 2026-01, vested from 2026-05-01
      2026-02-28     0      300  earned in 2026-02, vested from 2026-06-01
      2026-05-11     0      300  incident I-1 dismissed

      Earned        300 days
      Forfeited     0 days
      Restored      0 days
      Balance       300 days (300 vested and 0 unvested on 2027-03-01)
      Release date  2063-05-05 (300 days early)

      """
  })
}

test "a ledger that the first version wrote can be added to" with scenarios {
  with_first_version(() => {
    _ = output("books restore A1 I-1 2026-08-01 --petition P-2 --days 1")
    expect output("books history A1").ends_with("Release date  2030-01-06 (9 days early)\n")
  })
}

test "a ledger that the first version wrote can be corrected" with scenarios {
  with_first_version(() => {
    _ = output("books correct A1 C-1 month 2026-02 15")
    _ = output("books correct A1 C-2 petition I-1 P-1 4")
    _ = output("books correct A1 C-3 sentence 2020-01-15 2029-01-31")
    expect output("books history A1").ends_with("Release date  2029-01-12 (19 days early)\n")
  })
}

test "a hearing that the first version wrote can be corrected" with scenarios {
  with_first_version(() => {
    expect output("books correct A1 C-1 hearing I-1 3")
      == "Recorded for A1: correction C-1, incident I-1 forfeited 3 days, not 4.\n"
        + "Balance 9 days, release date 2030-01-06.\n"
  })
}
