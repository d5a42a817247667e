// Tells a true repeat from a command that only looks like one.
//
// After a crash, an officer runs the same command again, and takes "already done" to mean that all
// of it is on record. So that's all they're told only if it's a true repeat: every value that they
// give is as it was first recorded, whatever has been corrected since. Otherwise the refusal adds
// that the command differs.
//
// The other rules know nothing of this. `store.record` passes each of their refusals through
// `reword_if_already_there`. `init` has no entry, so `store.create` compares its one value itself.
part of ledgers

// What to tell the officer who asked for an entry, and was refused for `reason`.
pub fn Ledger.reword_if_already_there(self, reason: Refusal, asked: Entry) -> Refusal {
  claim says_already_done(result)
    == ((says_already_done(reason) or says_outside_sentence(reason, asked))
      and @is_true_repeat(asked))

  already = @as_already_there(reason, asked) else return reason
  prisoner = @first_prisoner_who_differs(asked) else return already
  if asked is :posting(_, _) {
    :roster_differs(already, prisoner)
  } else {
    :command_differs(already)
  }
}

// A hearing as the officer asks for it, to compare with the record. It's dismissed if no days are
// ordered. The days that it forfeits aren't known until it's opened, and are never compared, so the
// 0 only fills their place.
pub fn hearing_as_asked(prisoner: Id, incident: Id, date: Date, ordered: PositiveDays?) -> Entry {
  outcome: Outcome = if ordered is some(days) { :imposed(days, 0) } else { :dismissed }
  :hearing(prisoner, Hearing { incident, date, outcome })
}

// The refusal that says that the entry is there already, or none if it was refused for something
// else.
fn Ledger.as_already_there(self, reason: Refusal, asked: Entry) -> Refusal? {
  if reason is :already_enrolled(_) { return reason }
  :against_rules(prisoner, problem) = reason else return none
  match (problem, asked) {
    (:month_already_posted(_) | :incident_already_heard(_), _) => reason
    (:petition_already_granted(_) | :correction_already_recorded(_), _) => reason

    // A corrected sentence can leave a recorded month or hearing outside it, and the rules look at
    // the sentence first. The month counts as there already only if it's given the same days.
    (:month_outside_sentence(_), :posting(month, earned)) => {
      posted = PostedMonth { month, days: try earned.get(prisoner) }
      if not @matches_first_record(prisoner, :month(posted)) { return none }
      :against_rules(prisoner, :month_already_posted(month))
    }

    // The hearing counts if it's given the same date, even with another decision.
    (:new_hearing_outside_sentence(_), :hearing(accused, Hearing { incident, date, .. })) => {
      history = (try @account(accused)).history
      if not history.any(event => event.is_hearing_on(incident) and event.date() == date) {
        return none
      }

      :against_rules(accused, :incident_already_heard(incident))
    }
    else => none
  }
}

// It's none for a true repeat. Only a posting names more than one prisoner.
fn Ledger.first_prisoner_who_differs(self, asked: Entry) -> Id? {
  claim (result is none) == @is_true_repeat(asked)

  match asked {
    :enrollment(prisoner, sentence) => {
      prove sentences_of(prisoner, @accounts).first() == @account(prisoner)?.first_sentence()
      if @account(prisoner)?.first_sentence() != sentence { return prisoner }
    }
    :posting(month, earned) => for prisoner, days in earned {
      if not @matches_first_record(prisoner, :month(PostedMonth { month, days })) {
        return prisoner
      }
    }
    :hearing(prisoner, hearing) => {
      if not @matches_first_record(prisoner, :hearing(hearing)) { return prisoner }
    }
    :petition(prisoner, granted) => {
      if not @matches_first_record(prisoner, :petition(granted)) { return prisoner }
    }
    :correction(prisoner, Correction { id, figure, .. }) => {
      revisions = @account(prisoner)?.revisions else return prisoner
      if not revisions.any(made => made.correction.id == id and made.correction.figure == figure) {
        return prisoner
      }
    }
  }

  none
}

// Whether one of the prisoner's events had just these values before any correction.
fn Ledger.matches_first_record(self, prisoner: Id, asked: Event) -> Bool {
  claim result == @is_true_repeat_for(prisoner, asked)

  account = @account(prisoner) else return false
  account.history.any(event => has_same_values(account.as_first_recorded(event), asked))
}

// An officer gives the days that a hearing orders, and not those that it takes.
fn has_same_values(recorded: Event, asked: Event) -> Bool {
  match (recorded, asked) {
    (:hearing(a), :hearing(b)) => {
      a.incident == b.incident and a.date == b.date and days_ordered(a) == days_ordered(b)
    }
    else => recorded == asked
  }
}

fn days_ordered(hearing: Hearing) -> PositiveDays? {
  if hearing.outcome is :imposed(ordered, _) { ordered } else { none }
}

// The rest is the rule as the claims state it. The code above works from the accounts, and this
// works from the entries that were applied, so keep them apart.

// Whether an officer is told that this has been done already, with nothing added.
pub spec fn says_already_done(refusal: Refusal) -> Bool {
  match refusal {
    :already_enrolled(_) => true
    :against_rules(_, problem) => problem is :month_already_posted(_)
      | :incident_already_heard(_)
      | :petition_already_granted(_)
      | :correction_already_recorded(_)
    else => false
  }
}

// Whether the refusal is that a month or a hearing which `asked` would add is outside the sentence.
spec fn says_outside_sentence(refusal: Refusal, asked: Entry) -> Bool {
  match (refusal, asked) {
    (:against_rules(prisoner, :month_outside_sentence(_)), :posting(_, earned)) =>
      earned.has(prisoner)
    (:against_rules(_, :new_hearing_outside_sentence(_)), :hearing(_, _)) => true
    else => false
  }
}

// Whether the entries applied hold all that `asked` asks for, as it's given there.
pub spec fn Ledger.is_true_repeat(self, asked: Entry) -> Bool {
  match asked {
    :enrollment(prisoner, sentence) => {
      @applied.filter_map(entry => sentence_for(prisoner, entry)).first() == sentence
    }
    :correction(prisoner, correction) => {
      any made in @applied.filter_map(entry => correction_for(prisoner, entry)) {
        made.id == correction.id and made.figure == correction.figure
      }
    }
    else => every prisoner: Id {
      if event_for(prisoner, asked) is some(event) { @is_true_repeat_for(prisoner, event) }
    }
  }
}

// The same, for one prisoner's share of an entry.
spec fn Ledger.is_true_repeat_for(self, prisoner: Id, asked: Event) -> Bool {
  any event in @applied.filter_map(entry => event_for(prisoner, entry)) { asks_same(event, asked) }
}

// Whether an officer gave the same values for two events. A hearing's days are those ordered.
spec fn asks_same(first: Event, second: Event) -> Bool {
  (:hearing(a), :hearing(b)) = (first, second) else return first == second
  a.incident == b.incident and a.date == b.date and match (a.outcome, b.outcome) {
    (:imposed(ordered, _), :imposed(other, _)) => ordered == other
    (:dismissed, :dismissed) => true
    else => false
  }
}
