// Ways for the tests to run a command and check its answer, and the words that several expect.
import server/scenarios { CommandResult, run_command }

// Runs a command that has to succeed with no complaint, and returns what it printed.
pub fn output(command: Str, input: Str = "") -> Text {
  ran = run_command(command, input)
  expect ran.exit_code == 0 and ran.stderr == ""
  ran.stdout
}

pub fn failure(exit_code: Int, message: Str) -> CommandResult {
  CommandResult { exit_code, stderr: "conduct: {message}\n" }
}

// Checks that a command is refused with this message, and leaves A1's and B2's histories as they
// were. B2 needn't be enrolled.
pub fn check_refused(command: Str, message: Str, input: Str = "") {
  before = (output("books history A1"), run_command("books history B2"))
  expect run_command(command, input) == failure(1, message)
  expect (output("books history A1"), run_command("books history B2")) == before
}

pub const command_differs = ". This command differs from the record, and wasn't carried out"

pub fn roster_differs(prisoner: Str) -> Text {
  ". This roster differs from the record for {prisoner}, and none of it was posted"
}

pub fn already_posted(prisoner: Str, month: Str, differs_for: Str) -> CommandResult {
  failure(1, "prisoner {prisoner}: {month} is already posted{roster_differs(differs_for)}")
}

pub fn after_release(month: Str, most: Str) -> Text {
  "{month} can earn at most {most}, or the release date would be before it began"
}

pub const warning = "conduct: warning: this ledger wasn't closed cleanly. "
  + "If it's a copy, it may lack the latest entries\n"
