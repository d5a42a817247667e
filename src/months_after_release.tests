// Months whose days would put the release date before they began.
import server/scenarios { CommandResult, run_command, write_file }
import ./support/answers { after_release, already_posted, failure, output, warning }
import ./support/scenes { with_eight_months, with_no_ledger }

fn earns_too_much(prisoner: Str, month: Str, most: Str) -> CommandResult {
  failure(1, "prisoner {prisoner}: {after_release(month, most)}")
}

test "no credit is earned for a month that it would put after the release date" with scenarios {
  with_eight_months(() => {
    expect run_command("books post 2020-09", each("A1 2", "A1 15"))
      == earns_too_much("A1", "2020-09", "1 day")
    _ = output("books post 2020-09", "A1 1")
    for month in ["2020-10", "2020-11", "2020-12"] {
      expect run_command("books post {month}", "A1 1") == earns_too_much("A1", month, "0 days")
      _ = output("books post {month}", "A1 0")
    }

    expect output("books history A1").contains("Release date  2020-09-01")
  })
}

test "a month past the release refuses the whole roster, after every other refusal" with scenarios {
  with_eight_months(() => {
    _ = output("books enroll B2 --start 2020-01-01 --end 2030-01-01")
    before = output("books history B2")
    expect run_command("books post 2020-09", "B2 5\nA1 2")
      == earns_too_much("A1", "2020-09", "1 day")
    expect output("books history B2") == before

    expect run_command("books post 2020-08", "A1 60") == already_posted("A1", "2020-08", "A1")
    expect run_command("books post 2020-09", "A1 400")
      == failure(1, "prisoner A1: the credit earned would be longer than the sentence")
    expect run_command("books post 2020-09", "A1 2\nC3 1")
      == failure(1, "prisoner C3 isn't enrolled")
    _ = output("books post 2020-09", "B2 5")
    expect run_command("books post 2020-09", "A1 2\nB2 5") == already_posted("B2", "2020-09", "A1")
  })
}

test "what a month can earn depends on the entries dated up to its last day" with scenarios {
  with_eight_months(() => {
    // The release date is 2020-09-02, and these are accepted all the same.
    _ = output("books hearing A1 I-1 2020-09-29 impose 10")
    _ = output("books restore A1 I-1 2020-09-30 --petition P-1 --days 3")
    _ = output("books restore A1 I-1 2020-10-01 --petition P-2 --days 1")
    _ = output("books hearing A1 I-2 2020-10-01 impose 50")
    _ = output("books post 2020-10", "A1 27")
    expect run_command("books post 2020-09", "A1 9") == earns_too_much("A1", "2020-09", "8 days")

    // Posted late, September leaves October's days past the release date, and they stay.
    _ = output("books post 2020-09", "A1 8")
    expect output("books history A1").contains("Release date  2020-09-23")
  })
}

test "a short sentence earns up to its release, with a hearing entered early" with scenarios {
  with_no_ledger(() => {
    expect run_command("books init --vesting-months 0").stdout
      == "Created a ledger whose credit vests after 0 months.\n"
    expect output("books enroll A1 --start 2020-01-01 --end 2020-03-10")
      == "Enrolled A1, 2020-01-01 to 2020-03-10.\n"
    expect output("books hearing A1 I-1 2020-02-03 impose 10")
      == "Recorded for A1: incident I-1 imposed, 0 days forfeited of 10 ordered "
        + "(all that could be taken when it was recorded).\n"
        + "Balance 0 days, release date 2020-03-10.\n"
    expect output("books post 2020-01", "A1 15\n") == "Posted 2020-01: 15 days for 1 prisoner.\n"
    expect run_command("books post 2020-02", "A1 24\n")
      == earns_too_much("A1", "2020-02", "23 days")
    expect output("books post 2020-02", "A1 23\n") == "Posted 2020-02: 23 days for 1 prisoner.\n"
    expect run_command("books post 2020-02", "A1 23\n")
      == failure(1, "prisoner A1: 2020-02 is already posted")
    write_file("books/credit.end", "")
    expect run_command("books post 2020-03", "A1 0\n")
      == CommandResult { stdout: "Posted 2020-03: 0 days for 1 prisoner.\n", stderr: warning }
  })
}
