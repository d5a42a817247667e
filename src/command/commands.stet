// Runs one of the officers' commands.
pub module

import cli
import error
import io
import system
import time { Date, YearMonth }
import zone
import rules/events { PositiveDays, Restoration, Sentence }
import rules/hearings
import rules/ids { Id }
import rules/ledgers { Entry, Refusal }
import storage/store
import ./messages
import ./options { Decision, Options }
import ./reports
import ./rosters { BadRoster }

table Exit      | code: u8 {
  refused       | 1
  bad_input     | 2
  storage_error | 3
  output_lost   | 4
}

// The clock is checked here and not in the rules, so that replaying the log never depends on it.
type TooEarly { message: Text }

// The roster or the machine's time zone couldn't be read.
type Unreadable { message: Text }

// Returns the exit code.
pub fn run() -> u8 {
  given = cli.read<Options>("conduct") catch e { return cli.report(e) }
  output = perform(given) catch failure {
    return match failure {
      Refusal(reason) => report(:refused, messages.refusal(reason))
      TooEarly(e) => report(:refused, e.message)
      BadRoster(mistake) => report(:bad_input, messages.bad_roster(mistake))
      Unreadable(e) => report(:bad_input, e.message)
      store.Failure(e) => {
        report(
          if e is :ledger_exists | :folder_not_private { :refused } else { :storage_error },
          messages.store_failure(e),
        )
      }
      io.Error(e) => report(:storage_error, "{e}")
      error.Error(e) => report(:storage_error, e.operator_message())
    }
  }

  io.write_stdout(output) catch e {
    return report(:output_lost, "the command was carried out, but its output was lost: {e}")
  }

  0
}

fn report(exit: Exit, message: Str) -> u8 {
  io.report(exit.code, "conduct: {system.unquoted_line(message)}")
}

// Returns what to print.
fn perform(given: Options) -> Text {
  folder = given.ledger.path()
  match given.command {
    :init(init) => {
      store.create(folder, init.vesting_months)
      months = init.vesting_months.with_noun("month", "months")
      "Created a ledger whose credit vests after {months}.\n"
    }
    :enroll(prisoner, term) => {
      record(folder, :enrollment(prisoner, Sentence { start: term.start, end: term.end }))
    }
    :post(month, roster) => post(folder, month, roster?.path())
    :hearing(prisoner, incident, date, decision) => hear(folder, prisoner, incident, date, decision)
    :restore(prisoner, incident, date, grant) => {
      check_has_come(date)
      restoration = Restoration { incident, petition: grant.petition, date, days: grant.days }
      record(folder, :petition(prisoner, restoration))
    }
    :history(prisoner) => history(folder, prisoner)
  }
}

fn record(folder: Path, entry: Entry) -> Text {
  recorded = store.record(folder, _ => entry)
  reports.confirmation(recorded.entry, recorded.ledger)
}

fn post(folder: Path, month: YearMonth, roster: Path?) -> Text {
  if month >= today().year_month() { fail TooEarly { message: "{month} isn't over yet" } }
  record(folder, :posting(month, rosters.parse(read_roster(roster))))
}

fn read_roster(path: Path?) -> Text {
  contents = io.reader_or_stdin(path).read_all() catch e { fail Unreadable { message: "{e}" } }
  contents.into_text() else fail Unreadable { message: "the roster isn't UTF-8" }
}

fn hear(folder: Path, prisoner: Id, incident: Id, date: Date, decision: Decision) -> Text {
  // What's logged is the outcome of this hearing, which was opened on the ledger as recovered.
  claim before store.append(_, written) {
    any store.recover returned opened {
      written is :entry(entry)
        and opened.1 is some(ledger)
        and hearings.is_outcome(entry, ledger, prisoner, incident, date, days_ordered(decision))
    }
  }

  // One hearing is opened at most, and the rules never refuse its outcome. Only the disk can.
  claim hearings.open.calls.size <= 1 and store.append.calls.size <= 1
  claim after hearings.open returned _ { store.append called }
  claim if succeeds { hearings.open returned _ and store.append returned _ }

  check_has_come(date)
  recorded = store.record(folder, ledger => {
    hearing = hearings.open(ledger, prisoner, incident, date)
    match decision {
      :impose(days) => hearing.impose(days)
      :dismiss => hearing.dismiss()
    }
  })

  reports.confirmation(recorded.entry, recorded.ledger)
}

spec fn days_ordered(decision: Decision) -> PositiveDays? {
  if decision is :impose(days) { days } else { none }
}

// Only what has happened is recorded. A hearing dated ahead could take credit that hasn't vested.
fn check_has_come(date: Date) {
  if date > today() { fail TooEarly { message: "{date} is in the future" } }
}

fn history(folder: Path, prisoner: Id) -> Text {
  ledger = store.read(folder)
  account = ledger.account(prisoner) else fail Refusal.not_enrolled(prisoner)
  reports.history(prisoner, account, today())
}

fn today() -> Date {
  local = zone.local(system.time_zone()) catch e { fail Unreadable { message: "{e}" } }
  local.to_local(Clock.now()).date
}
