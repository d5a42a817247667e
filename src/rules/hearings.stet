// A disciplinary hearing, from its opening to its one outcome.
pub module

import time { Date }
import ./events { Days, Hearing, PositiveDays }
import ./ids { Id }
import ./ledgers { Entry, Ledger, Refusal }

// A case that's open against a prisoner's credit. It can't be dropped or copied, so code that opens
// one has to call `impose` or `dismiss`, once. Neither of those can fail.
pub unique type OpenHearing {
  prisoner: Id,
  incident: Id,
  date: Date,
  forfeitable: Days,
} must finish

pub fn open(ledger: Ledger, prisoner: Id, incident: Id, date: Date) -> OpenHearing fails Refusal {
  // The hearing holds the most that can be taken without touching unvested credit.
  claim if succeeds {
    result.prisoner == prisoner
      and result.incident == incident
      and result.date == date
      and ledger.account(prisoner) is some(account)
      and account.stays_vested(result.forfeitable, date)
      and not account.stays_vested(result.forfeitable + 1, date)
  }

  account = ledger.account(prisoner) else fail Refusal.not_enrolled(prisoner)
  if account.problem_opening_hearing(incident, date) is some(problem) {
    fail Refusal.against_rules(prisoner, problem)
  }

  OpenHearing { prisoner, incident, date, forfeitable: account.forfeitable_on(date) }
}

// Takes the days that were ordered, or all that may be taken if that's fewer.
pub fn OpenHearing.impose(take self, ordered: PositiveDays) -> Entry {
  claim result is :hearing(prisoner, Hearing { incident, date, outcome: :imposed(asked, taken) })
    and prisoner == old @prisoner
    and incident == old @incident
    and date == old @date
    and asked == ordered
    and taken == min(ordered, old @forfeitable)

  OpenHearing { prisoner, incident, date, forfeitable } = take self
  :hearing(prisoner, Hearing {
    incident,
    date,
    outcome: :imposed(ordered, min(ordered, forfeitable)),
  })
}

pub fn OpenHearing.dismiss(take self) -> Entry {
  OpenHearing { prisoner, incident, date, .. } = take self
  :hearing(prisoner, Hearing { incident, date, outcome: :dismissed })
}

// Whether `entry` ends this hearing as the officer decided: dismissed if no days were ordered, and
// otherwise taking those days, or all that may be taken if that's fewer.
pub spec fn is_outcome(
  entry: Entry,
  ledger: Ledger,
  prisoner: Id,
  incident: Id,
  date: Date,
  ordered: PositiveDays?,
) -> Bool {
  :hearing(accused, hearing) = entry else return false
  account = ledger.account(prisoner) else return false
  accused == prisoner
    and hearing.incident == incident
    and hearing.date == date
    and match hearing.outcome {
      :imposed(asked, taken) => {
        ordered == asked
          and taken <= asked
          and account.stays_vested(taken, date)
          and (taken == asked or not account.stays_vested(taken + 1, date))
      }
      :dismissed => ordered is none
    }
}
