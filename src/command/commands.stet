// Runs one of the officers' commands.
pub module

import cli
import error
import io
import system
import time { Date, YearMonth }
import zone
import rules/corrections { Correction }
import rules/events { Days, Hearing, Outcome, Petition, PositiveDays, Sentence }
import rules/hearings
import rules/ids { Id }
import rules/ledgers { Entry, Refusal }
import storage/failures { Failure }
import storage/store
import ./messages
import ./options { Command, Decision, Options }
import ./reports
import ./rosters { BadRoster }

table Exit      | code: u8 {
  refused       | 1
  bad_input     | 2
  storage_error | 3
  output_lost   | 4
}

// The clock is checked here and not in the rules, so that replaying the log never depends on it.
type TooEarly { message: Text }

// The roster or the machine's time zone couldn't be read.
type Unreadable { message: Text }

// Returns the exit code.
pub fn run() -> u8 {
  // A command is carried out once, and it's confirmed only if that succeeded.
  claim never uses store.append except [perform]
  claim perform.calls.size <= 1
  claim before io.write_stdout(_) { perform returned _ }
  claim if result == 0 { perform returned _ }

  given = cli.read<Options>("conduct", reject_repeats: true) catch e { return cli.report(e) }
  output = perform(given) catch failure {
    return match failure {
      Refusal(reason) => report(:refused, messages.refusal(reason))
      TooEarly(e) => report(:refused, e.message)
      BadRoster(mistake) => report(:bad_input, messages.bad_roster(mistake))
      Unreadable(e) => report(:bad_input, e.message)
      Failure(e) => {
        is_refusal = e is :ledger_exists | :ledger_differs | :folder_not_private
        report(if is_refusal { :refused } else { :storage_error }, messages.store_failure(e))
      }
      io.Error(e) => report(:storage_error, "{e}")
      error.Error(e) => report(:storage_error, e.operator_message())
    }
  }

  io.write_stdout(output) catch e {
    return report(:output_lost, "the command was carried out, but its output was lost: {e}")
  }

  0
}

fn report(exit: Exit, message: Str) -> u8 {
  io.report(exit.code, "conduct: {system.unquoted_line(message)}")
}

// Returns what to print.
fn perform(given: Options) -> Text {
  // What's logged is what the officer asked for, and it has already happened.
  claim before store.append(_, _, written) {
    match written {
      :header(months) => given.command is :init(init) and months == init.vesting_months
      :entry(entry) => is_asked_for(entry, given.command) and has_happened(entry)
    }
  }

  // A change succeeds only once it's logged, and it's a single record.
  claim if succeeds { given.command is :history(_) or store.append returned _ }
  claim store.append.calls.size <= 1

  folder = given.ledger.path()
  match given.command {
    :init(init) => {
      store.create(folder, init.vesting_months)
      months = init.vesting_months.with_noun("month", "months")
      "Created a ledger whose credit vests after {months}.\n"
    }
    :enroll(prisoner, dates) => record(folder, :enrollment(prisoner, dates.sentence()))
    :post(month, roster) => post(folder, month, roster?.path())
    :hearing(prisoner, incident, date, decision) => hear(folder, prisoner, incident, date, decision)
    :restore(prisoner, incident, date, restore) => {
      check_has_come(date)
      granted = Petition { incident, petition: restore.petition, date, days: restore.days }
      record(folder, :petition(prisoner, granted))
    }
    :correct(prisoner, id, right) => {
      correction = Correction { id, recorded: today(), figure: right.figure() }
      record(folder, :correction(prisoner, correction))
    }
    :history(prisoner) => history(folder, prisoner)
  }
}

spec fn is_asked_for(entry: Entry, command: Command) -> Bool {
  match (entry, command) {
    (:enrollment(enrolled, sentence), :enroll(prisoner, dates)) => {
      enrolled == prisoner and sentence.start == dates.start and sentence.end == dates.end
    }
    (:posting(posted, earned), :post(month, _)) => {
      posted == month and any rosters.parse returned roster { identical(earned, roster) }
    }
    (:hearing(accused, hearing), :hearing(prisoner, incident, date, decision)) => {
      ordered = if hearing.outcome is :imposed(days, _) { some(days) } else { none }
      accused == prisoner
        and hearing.incident == incident
        and hearing.date == date
        and ordered == days_ordered(decision)
    }
    (:petition(petitioner, granted), :restore(prisoner, incident, date, restore)) => {
      petitioner == prisoner
        and granted == Petition { incident, petition: restore.petition, date, days: restore.days }
    }
    (:correction(subject, correction), :correct(prisoner, id, right)) => {
      subject == prisoner and correction.id == id and match right {
        :month(month, days) => correction.figure == :month(month, days)
        :petition(incident, petition, days) => {
          correction.figure == :petition(incident, petition, days)
        }
        :hearing(incident, days) => correction.figure == :hearing(incident, days)
        :sentence(dates) => {
          correction.figure == :sentence(Sentence { start: dates.start, end: dates.end })
        }
      }
    }
    else => false
  }
}

// Whether the clock has been read, and showed that the entry's month was over or its day had come.
spec fn has_happened(entry: Entry) -> Bool {
  match entry {
    :enrollment(_, _) => true
    :posting(month, _) => any today returned now { month.last_day() < now }
    :hearing(_, hearing) => any today returned now { hearing.date <= now }
    :petition(_, granted) => any today returned now { granted.date <= now }
    :correction(_, correction) => any today returned now { correction.recorded == now }
  }
}

spec fn is_true_repeat(entry: Entry) -> Bool {
  any store.recover returned opened { opened.1 is some(ledger) and ledger.is_true_repeat(entry) }
}

fn record(folder: Path, entry: Entry) -> Text {
  // It's refused as already done only if all that it asks for was recorded as given.
  claim if fails Refusal(reason) and ledgers.says_already_done(reason) { is_true_repeat(entry) }

  recorded = store.record(folder, entry, _ => entry)
  reports.confirmation(recorded.entry, recorded.ledger)
}

fn post(folder: Path, month: YearMonth, roster: Path?) -> Text {
  if month >= today().year_month() { fail TooEarly { message: "{month} isn't over yet" } }
  record(folder, :posting(month, rosters.parse(read_roster(roster))))
}

fn read_roster(path: Path?) -> Text {
  contents = io.reader_or_stdin(path).read_all() catch e { fail Unreadable { message: "{e}" } }
  contents.into_text() else fail Unreadable { message: "the roster isn't UTF-8" }
}

fn hear(folder: Path, prisoner: Id, incident: Id, date: Date, decision: Decision) -> Text {
  // What's logged is the outcome of this hearing, which was opened on the ledger as recovered.
  claim before store.append(_, _, written) {
    any store.recover returned opened {
      written is :entry(entry)
        and opened.1 is some(ledger)
        and hearings.is_outcome(entry, ledger, prisoner, incident, date, days_ordered(decision))
    }
  }

  // One hearing is opened at most, and the rules never refuse its outcome. Only the disk can.
  claim hearings.open.calls.size <= 1 and store.append.calls.size <= 1
  claim after hearings.open returned _ { store.append called }
  claim if succeeds { hearings.open returned _ and store.append returned _ }

  // It's refused as already done only if it was heard on this date, with this decision, whatever it
  // forfeited.
  claim if fails Refusal(reason) and ledgers.says_already_done(reason) {
    every forfeited: Days {
      outcome: Outcome = if decision is :impose(days) {
        :imposed(days, forfeited)
      } else {
        :dismissed
      }

      is_true_repeat(:hearing(prisoner, Hearing { incident, date, outcome }))
    }
  }

  check_has_come(date)
  asked = ledgers.hearing_as_asked(prisoner, incident, date, decision.ordered())
  recorded = store.record(folder, asked, ledger => {
    open_hearing = hearings.open(ledger, prisoner, incident, date)
    match decision {
      :impose(days) => open_hearing.impose(days)
      :dismiss => open_hearing.dismiss()
    }
  })

  reports.confirmation(recorded.entry, recorded.ledger)
}

spec fn days_ordered(decision: Decision) -> PositiveDays? {
  if decision is :impose(days) { days } else { none }
}

// Only what has happened is recorded. A hearing dated ahead could take credit that hasn't vested.
fn check_has_come(date: Date) {
  if date > today() { fail TooEarly { message: "{date} is in the future" } }
}

fn history(folder: Path, prisoner: Id) -> Text {
  ledger = store.read(folder)
  account = ledger.account(prisoner) else fail Refusal.not_enrolled(prisoner)
  reports.history(prisoner, account, today())
}

fn today() -> Date {
  local = zone.local(system.time_zone()) catch e { fail Unreadable { message: "{e}" } }
  local.to_local(Clock.now()).date
}
