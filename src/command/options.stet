// The command line. The comments on its types are the text of --help.
import cli
import time { Date, YearMonth }
import rules/corrections { Figure }
import rules/events { Days, PositiveDays, Sentence, VestingMonths }
import rules/ids { Id }

// Keeps prisoners' good-conduct credit. Write dates as 2026-03-31, and months as 2026-03.
pub data Options {
  ledger: cli.File,  // the folder that holds the ledger
  command: Command,
}

pub type Command =
  | init(Init)  // create a ledger
  | enroll(prisoner: Id, SentenceOptions)  // open a prisoner's account
  | post(month: YearMonth, roster: cli.FileOrDash?)  // post a month's lines of PRISONER DAYS
  | hearing(prisoner: Id, incident: Id, date: Date, Decision)  // record a hearing
  | restore(prisoner: Id, incident: Id, date: Date, Restore)  // grant a petition
  | correct(prisoner: Id, id: Id, Correct)  // put a wrong figure right
  | history(prisoner: Id)  // print a prisoner's history and release date

pub data Init {
  vesting_months: VestingMonths,  // how many months credit is held before it vests
}

pub data SentenceOptions {
  start: Date,  // the first day of the sentence
  end: Date,    // the release date with no credit
} where start <= end, "--end is before --start"

pub type Decision =
  | impose(days: PositiveDays)  // forfeit this many days, as far as they're vested
  | dismiss                     // dismiss the case

pub data Restore {
  petition: Id,        // the petition's number
  days: PositiveDays,  // how many of the incident's forfeited days to give back
}

pub type Correct =
  | month(month: YearMonth, days: Days)               // give the days that a month really earned
  | petition(incident: Id, petition: Id, days: Days)  // give the days that it really restored
  | hearing(incident: Id, days: Days)                 // give the days that it really forfeited
  | sentence(SentenceOperands)                        // give the sentence that now stands

pub data SentenceOperands {
  start: Date,  // the first day of the sentence
  end: Date,    // the release date with no credit
} where start <= end, "END is before START"

pub Options is cli.Cli { ledger as "LEDGER", command as "COMMAND" }
Init is cli.Cli { vesting_months as "--vesting-months MONTHS" }
SentenceOptions is cli.Cli { start as "--start DATE", end as "--end DATE" }
SentenceOperands is cli.Cli { start as "START", end as "END" }
Restore is cli.Cli { petition as "--petition ID", days as "--days DAYS" }

// `enroll` takes a sentence as options, and `correct` as operands. Each needs a type of its own,
// for its help and its error.
pub fn SentenceOptions.sentence(self) -> Sentence { Sentence { start: @start, end: @end } }
fn SentenceOperands.sentence(self) -> Sentence { Sentence { start: @start, end: @end } }

pub fn Decision.ordered(self) -> PositiveDays? {
  if self is :impose(days) { days } else { none }
}

pub fn Correct.figure(self) -> Figure {
  match self {
    :month(month, days) => :month(month, days)
    :petition(incident, petition, days) => :petition(incident, petition, days)
    :hearing(incident, days) => :hearing(incident, days)
    :sentence(operands) => :sentence(operands.sentence())
  }
}
