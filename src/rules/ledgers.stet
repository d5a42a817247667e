// Every prisoner's account, and the entries that change them.
pub module

import time { YearMonth }
import ./accounts { Account, Problem }
import ./events { Accrual, Days, Event, Restoration, Ruling, Sentence, VestingMonths }
import ./ids { Id }

// One change to the ledger, which is made whole or not at all.
pub type Entry =
  | enrollment(prisoner: Id, sentence: Sentence)
  | posting(month: YearMonth, earned: Map<Id, Days>)
  | hearing(prisoner: Id, ruling: Ruling)
  | petition(prisoner: Id, restoration: Restoration)

pub type Refusal =
  | already_enrolled(prisoner: Id)
  | not_enrolled(prisoner: Id)
  | against_rules(prisoner: Id, problem: Problem)

pub type Ledger { pub readonly vesting_months: VestingMonths, accounts: Map<Id, Account> = Map() }

pub fn Ledger.new(vesting_months: VestingMonths) -> Ledger { Ledger { vesting_months } }

pub fn Ledger.account(self, prisoner: Id) -> read Account? { @accounts.get(prisoner) }

// Asking is separate from `apply`, so that an entry can be logged between the two.
pub fn Ledger.refusal(self, entry: Entry) -> Refusal? {
  match entry {
    :enrollment(prisoner, _) => if @accounts.has(prisoner) { return :already_enrolled(prisoner) }
    :posting(month, earned) => for prisoner, days in earned {
      if @event_refusal(prisoner, :accrual(Accrual { month, days })) is some(refusal) {
        return refusal
      }
    }
    :hearing(prisoner, ruling) => return @event_refusal(prisoner, :ruling(ruling))
    :petition(prisoner, restoration) => return @event_refusal(prisoner, :restoration(restoration))
  }

  none
}

fn Ledger.event_refusal(self, prisoner: Id, event: Event) -> Refusal? {
  account = @accounts.get(prisoner) else return :not_enrolled(prisoner)
  :against_rules(prisoner, try account.problem_with(event))
}

pub fn Ledger.apply(edit self, entry: Entry) {
  proved require @refusal(entry) is none

  match entry {
    :enrollment(prisoner, sentence) => @accounts[prisoner] = Account(sentence, @vesting_months)
    :posting(month, earned) => for prisoner, days in earned {
      add_event(edit @accounts, prisoner, :accrual(Accrual { month, days }))
    }
    :hearing(prisoner, ruling) => add_event(edit @accounts, prisoner, :ruling(ruling))
    :petition(prisoner, restoration) =>
      add_event(edit @accounts, prisoner, :restoration(restoration))
  }
}

fn add_event(edit accounts: Map<Id, Account>, prisoner: Id, take event: Event) {
  edit account = accounts.get(prisoner) else panic("an entry is checked before it's applied")
  account.add(event)
}
