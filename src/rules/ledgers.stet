// Every prisoner's account, and the entries that change them.
pub module

part repeats

import time { Date, YearMonth }
import ./accounts { Account }
import ./corrections { Correction }
import ./definitions { balance_of, balance_through, corrected, sentence_in }
import ./events {
  Days, Event, Hearing, NewPetition, Outcome, PositiveDays, PostedMonth, Sentence, VestingMonths,
}
import ./ids { Id }
import ./problems { Problem }

// One command's change to the ledger, which is made whole or not at all, and is stored as one
// Record. An enrollment opens an account. A posting adds an Event to the history of each prisoner
// that it lists, and a hearing or a petition adds one to its prisoner's. A correction adds no
// Event: it replaces a figure, and the account keeps it as a Revision.
pub type Entry =
  | enrollment(prisoner: Id, sentence: Sentence)
  | posting(month: YearMonth, earned: Map<Id, Days>)
  | hearing(prisoner: Id, hearing: Hearing)
  | petition(prisoner: Id, granted: NewPetition)
  | correction(prisoner: Id, correction: Correction)

pub type Refusal =
  | already_enrolled(prisoner: Id)
  | not_enrolled(prisoner: Id)
  | against_rules(prisoner: Id, problem: Problem)

  // `reason` says that the entry is there already, but the record doesn't have these values. Only
  // repeats.stet gives these two.
  | command_differs(reason: Refusal)
  | roster_differs(reason: Refusal, prisoner: Id)

pub type Ledger {
  pub readonly vesting_months: VestingMonths,
  accounts: Map<Id, Account> = Map(),
  pub readonly applied: ProofOnly<List<Entry>> = proof_only([]),
}
  claim every _, account in @accounts { account.vesting_months == @vesting_months }

  // Each prisoner's history is what the entries say of them, with nothing lost or added.
  claim every prisoner: Id {
    history_of(prisoner, @accounts) == history_from(prisoner, @applied)
  }

  // The figures that were first recorded can still be told.
  claim every prisoner: Id {
    originals_of(prisoner, @accounts) == @applied.filter_map(entry => event_for(prisoner, entry))
  }

  // Their corrections are those of the entries too.
  claim every prisoner: Id {
    corrections_of(prisoner, @accounts)
      == @applied.filter_map(entry => correction_for(prisoner, entry))
  }

  // Each account has one enrollment, and each enrollment has an account. It keeps every sentence
  // that the entries give, and the last one stands.
  claim every prisoner: Id {
    sentences_of(prisoner, @accounts) == @applied.filter_map(entry => sentence_for(prisoner, entry))
  }

pub fn Ledger.new(vesting_months: VestingMonths) -> Ledger { Ledger { vesting_months } }

pub fn Ledger.account(self, prisoner: Id) -> read Account? { @accounts.get(prisoner) }

pub spec fn Ledger.allows(self, entry: Entry) -> Bool {
  if entry is :enrollment(prisoner, _) { return not @accounts.has(prisoner) }
  if entry is :correction(prisoner, correction) {
    return can_correct(@accounts, prisoner, correction)
  }

  every prisoner: Id {
    if event_for(prisoner, entry) is some(event) { can_add(@accounts, prisoner, event) }
  }
}

spec fn can_add(accounts: Map<Id, Account>, prisoner: Id, event: Event) -> Bool {
  accounts.get(prisoner) is some(account) and account.allows(event)
}

spec fn can_correct(accounts: Map<Id, Account>, prisoner: Id, correction: Correction) -> Bool {
  accounts.get(prisoner) is some(account) and account.allows_correction(correction)
}

// What an entry adds to one prisoner's history.
spec fn event_for(prisoner: Id, entry: Entry) -> Event? {
  match entry {
    :posting(month, earned) if earned.has(prisoner) =>
      :month(PostedMonth { month, days: earned[prisoner] })
    :hearing(accused, hearing) if accused == prisoner => :hearing(hearing)
    :petition(petitioner, granted) if petitioner == prisoner => :petition(granted)
    else => none
  }
}

spec fn correction_for(prisoner: Id, entry: Entry) -> Correction? {
  if entry is :correction(subject, correction) and subject == prisoner { correction } else { none }
}

// One prisoner's events, each with the last figure that the entries give for it.
spec fn history_from(prisoner: Id, entries: [Entry]) -> [Event] {
  last = entries.last() else return []
  before = history_from(prisoner, entries[..entries.size - 1])
  if event_for(prisoner, last) is some(event) { return before + [event] }
  correction = correction_for(prisoner, last) else return before
  before.map(event => corrected(event, correction.figure))
}

spec fn corrections_of(prisoner: Id, accounts: Map<Id, Account>) -> [Correction] {
  account = accounts.get(prisoner) else return []
  account.revisions.map(revision => revision.correction)
}

spec fn history_of(prisoner: Id, accounts: Map<Id, Account>) -> [Event] {
  if accounts.get(prisoner) is some(account) { account.history } else { [] }
}

spec fn originals_of(prisoner: Id, accounts: Map<Id, Account>) -> [Event] {
  if accounts.get(prisoner) is some(account) { account.originals() } else { [] }
}

spec fn sentence_for(prisoner: Id, entry: Entry) -> Sentence? {
  match entry {
    :enrollment(enrolled, sentence) if enrolled == prisoner => sentence
    :correction(subject, correction) if subject == prisoner => sentence_in(correction.figure)
    else => none
  }
}

spec fn sentences_of(prisoner: Id, accounts: Map<Id, Account>) -> [Sentence] {
  account = accounts.get(prisoner) else return []
  account.revisions.filter_map(revision => sentence_in(revision.replaced)) + [account.sentence]
}

// Whether everyone who earns credit by this entry is still held when its month begins, going by
// their release date as of that month's end.
pub spec fn Ledger.credits_only_custody(self, entry: Entry) -> Bool {
  match entry {
    :posting(month, earned) => every prisoner, days in earned {
      if @accounts.get(prisoner) is some(account) { can_earn_more(account, month, days) }
    }
    :correction(prisoner, Correction { figure: :month(month, days), .. }) => {
      every event in history_of(prisoner, @accounts) {
        if event is :month(posted) and posted.month == month {
          @accounts.get(prisoner) is some(account)
            and can_earn_more(account, month, days - posted.days)
        }
      }
    }
    else => true
  }
}

spec fn can_earn_more(account: Account, month: YearMonth, more: Int) -> Bool {
  more <= 0
    or time.epoch_day(account.sentence.end) - balance_through(account.history, month) - more
      >= time.epoch_day(month.first_day())
}

// Asking is separate from `apply`, so that an entry can be logged between the two.
pub fn Ledger.refusal(self, entry: Entry) -> Refusal? {
  claim (result is none) == @allows(entry)

  match entry {
    :enrollment(prisoner, _) => if @accounts.has(prisoner) { return :already_enrolled(prisoner) }
    :posting(month, earned) => for prisoner, days in earned {
      if @event_refusal(prisoner, :month(PostedMonth { month, days })) is some(refusal) {
        return refusal
      }
    }
    :hearing(prisoner, hearing) => return @event_refusal(prisoner, :hearing(hearing))
    :petition(prisoner, granted) => return @event_refusal(prisoner, :petition(granted))
    :correction(prisoner, correction) => {
      account = @accounts.get(prisoner) else return :not_enrolled(prisoner)
      return :against_rules(prisoner, try account.problem_correcting(correction))
    }
  }

  none
}

// A new entry has one more rule to keep. Replay mustn't ask this, since older versions didn't.
pub fn Ledger.refusal_of_new(self, entry: Entry) -> Refusal? {
  claim (result is none) == (@allows(entry) and @credits_only_custody(entry))

  // The other rules come first, for the whole roster.
  claim if not @allows(entry) { result == @refusal(entry) }

  if @refusal(entry) is some(refusal) { return refusal }
  match entry {
    :posting(month, earned) => for prisoner, days in earned {
      account = @accounts.get(prisoner) else panic("`refusal` has found everyone enrolled")
      earnable = account.earnable_in(month)
      if days > earnable {
        return :against_rules(prisoner, :month_after_release(month, earnable))
      }
    }
    :correction(prisoner, Correction { figure: :month(month, days), .. }) => {
      account = @accounts.get(prisoner) else panic("`refusal` has found them enrolled")
      posted = account.posted_month(month) else panic("`refusal` has found the month posted")
      earnable = account.earnable_in(month, posted.days)
      if days > posted.days and days > earnable {
        return :against_rules(prisoner, :month_after_release(month, earnable))
      }
    }
    else => {}
  }

  none
}

fn Ledger.event_refusal(self, prisoner: Id, event: Event) -> Refusal? {
  claim (result is none) == can_add(@accounts, prisoner, event)

  account = @accounts.get(prisoner) else return :not_enrolled(prisoner)
  :against_rules(prisoner, try account.problem_adding(event))
}

pub fn Ledger.apply(edit self, entry: Entry) {
  proved require @allows(entry)
  claim identical(@applied, old @applied + [entry]) and @vesting_months == old @vesting_months

  match entry {
    :enrollment(prisoner, sentence) => @accounts[prisoner] = Account(sentence, @vesting_months)
    :posting(month, earned) => for prisoner, days in earned {
      invariant every each: Id {
        if earned.has(each) and not _rest.has(each) {
          history_of(each, @accounts)
              == history_of(each, old @accounts)
                + [:month(PostedMonth { month, days: earned[each] })]
            and originals_of(each, @accounts)
              == originals_of(each, old @accounts)
                + [:month(PostedMonth { month, days: earned[each] })]
        } else {
          identical(@accounts.get(each), (old @accounts).get(each))
        }
      }

      invariant every each: Id {
        sentences_of(each, @accounts) == sentences_of(each, old @accounts)
      }

      add_event(edit @accounts, prisoner, :month(PostedMonth { month, days }))
    }
    :hearing(prisoner, hearing) => add_event(edit @accounts, prisoner, :hearing(hearing))
    :petition(prisoner, granted) => add_event(edit @accounts, prisoner, :petition(granted))
    :correction(prisoner, correction) => correct(edit @accounts, prisoner, correction)
  }

  @applied = proof_only(@applied + [entry])
}

fn add_event(edit accounts: Map<Id, Account>, prisoner: Id, event: Event) {
  proved require can_add(accounts, prisoner, event)
  claim history_of(prisoner, accounts) == history_of(prisoner, old accounts) + [event]
  claim originals_of(prisoner, accounts) == originals_of(prisoner, old accounts) + [event]
  claim sentences_of(prisoner, accounts) == sentences_of(prisoner, old accounts)
  claim every other: Id {
    other == prisoner or identical(accounts.get(other), (old accounts).get(other))
  }

  edit account = accounts.get(prisoner) else panic("an entry is checked before it's applied")
  account.add(event)
}

fn correct(edit accounts: Map<Id, Account>, prisoner: Id, correction: Correction) {
  proved require can_correct(accounts, prisoner, correction)
  claim sentences_of(prisoner, accounts)
    == sentences_of(prisoner, old accounts) + [correction.figure].filter_map(sentence_in)
  claim originals_of(prisoner, accounts) == originals_of(prisoner, old accounts)
  claim accounts.get(prisoner)?.vesting_months == (old accounts).get(prisoner)?.vesting_months
  claim every other: Id {
    other == prisoner or identical(accounts.get(other), (old accounts).get(other))
  }

  edit account = accounts.get(prisoner) else panic("an entry is checked before it's applied")
  account.correct(correction)
}

// A balance is the accruals, minus the forfeitures, plus the restorations in the entries applied.
pub proof fn balance_matches_entries(ledger: Ledger, prisoner: Id) {
  claim if ledger.account(prisoner) is some(account) {
    account.balance() == balance_of(history_from(prisoner, ledger.applied))
  }
}

// A prisoner is released that balance ahead of the last end that was recorded for them.
pub proof fn release_matches_entries(ledger: Ledger, prisoner: Id, sentence: Sentence) {
  require ledger.applied.filter_map(entry => sentence_for(prisoner, entry)).last() == sentence
  claim ledger.account(prisoner) is some(account)
    and time.epoch_day(account.release_date())
      == time.epoch_day(sentence.end) - balance_of(history_from(prisoner, ledger.applied))
}
