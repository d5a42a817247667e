// The rules for correcting a figure that an account already has.
part of accounts

pub fn Account.problem_correcting(self, correction: Correction) -> Problem? {
  claim (result is none) == @allows_correction(correction)

  // Nobody is kept to a wrong sentence by entries that neither give nor take a day.
  claim if correction.figure is :sentence(_) and result is some(problem) {
    problem is :correction_already_recorded(_) | :nothing_changed | :credit_exceeds_sentence
      or any event in @history { days_earned(event) > 0 or days_forfeited(event) > 0 }
  }

  if @revisions.any(revision => revision.correction.id == correction.id) {
    return :correction_already_recorded(correction.id)
  }

  match correction.figure {
    :month(month, days) => @problem_correcting_month(month, days)
    :petition(incident, petition, days) => @problem_correcting_petition(incident, petition, days)
    :hearing(incident, days) => @problem_correcting_hearing(incident, days)
    :sentence(sentence) => @problem_correcting_sentence(sentence)
  }
}

fn Account.problem_correcting_month(self, month: YearMonth, days: Days) -> Problem? {
  claim (result is none) == @allows_days(:month(month, days))

  // The figure that a refusal names is the lowest that overdraws nothing.
  claim if result is some(:month_too_low(_, lowest)) {
    every other: Days { (other >= lowest) == @stays_covered(:month(month, other)) }
  }

  posted = @posted_month(month) else return :month_not_posted(month)
  if days == posted.days { return :nothing_changed }
  if days < posted.days {
    // No hearing can have taken days that never vest.
    lowest = posted.days - @forfeitable_on(try posted.vesting_date(@vesting_months))
    return if days < lowest { :month_too_low(month, lowest) } else { none }
  }

  if not @sentence.covers_month(month) { return :month_outside_sentence(month) }
  if @earned - posted.days + days > @sentence.days() { return :credit_exceeds_sentence }
  none
}

fn Account.problem_correcting_petition(self, incident: Id, petition: Id, days: Days) -> Problem? {
  claim (result is none) == @allows_days(:petition(incident, petition, days))
  claim if result is some(:petition_too_low(_, lowest)) {
    every other: Days {
      (other >= lowest) == @stays_covered(:petition(incident, petition, other))
    }
  }

  granted = @history.first_where(event => event.is_petition_for(incident, petition))
    else return :petition_not_granted(incident, petition)
  if days == granted.restored() { return :nothing_changed }
  if days < granted.restored() {
    lowest = granted.restored() - @forfeitable_on(granted.date())
    return if days < lowest { :petition_too_low(petition, lowest) } else { none }
  }

  restorable = @restorable(incident) + granted.restored()
  if days > restorable { return :petition_too_large(incident, restorable) }
  none
}

fn Account.problem_correcting_hearing(self, incident: Id, days: Days) -> Problem? {
  claim (result is none) == @allows_days(:hearing(incident, days))

  // The limits that a refusal names are what petitions restored, and the most that overdraws
  // nothing.
  claim if result is some(:hearing_too_low(_, lowest)) {
    lowest == restored_against(@history, incident)
  }

  claim if result is some(:hearing_too_high(_, highest)) {
    every other: Days {
      (other <= highest) == @stays_covered(:hearing(incident, other))
    }
  }

  some(:hearing(hearing)) = @history.first_where(event => event.is_hearing_on(incident))
    else return :incident_not_heard(incident)
  :imposed(_, forfeited) = hearing.outcome else return :incident_dismissed(incident)
  if days == forfeited { return :nothing_changed }
  if days < forfeited {
    lowest = forfeited - @restorable(incident)
    return if days < lowest { :hearing_too_low(incident, lowest) } else { none }
  }

  if not @sentence.covers(hearing.date) {
    return :forfeiture_outside_sentence(incident, hearing.date)
  }

  highest = forfeited + @forfeitable_on(hearing.date)
  if days > highest { return :hearing_too_high(incident, highest) }
  none
}

fn Account.problem_correcting_sentence(self, sentence: Sentence) -> Problem? {
  if sentence == @sentence { return :nothing_changed }
  for event in @history.sorted_by(event => event.sort_key()) {
    match event {
      :month(PostedMonth { month, days }) if days > 0 and not sentence.covers_month(month) => {
        return :month_outside_sentence(month)
      }
      :hearing(hearing) if hearing.forfeited() > 0 and not sentence.covers(hearing.date) => {
        return :forfeiture_outside_sentence(hearing.incident, hearing.date)
      }
      else => {}
    }
  }

  if @earned > sentence.days() { return :credit_exceeds_sentence }
  none
}

internal fn Account.correct(edit self, correction: Correction) {
  proved require @allows_correction(correction)
  claim @history == (old @history).map(event => corrected(event, correction.figure))
  claim @sentence == if correction.figure is :sentence(right) { right } else { old @sentence }
  claim @vesting_months == old @vesting_months
  claim @originals() == (old self).originals()

  // No entry is moved to another date.
  claim every at, was in old @history { @history[at].date() == was.date() }

  // A hearing changes only if it's the one named. Then it stays imposed, and forfeits the new days.
  claim every at, was in old @history {
    if was is :hearing(before) {
      if correction.figure is :hearing(incident, days) and incident == before.incident {
        before.outcome is :imposed(ordered, _)
          and @history[at] == :hearing(Hearing { ..before, outcome: :imposed(ordered, days) })
      } else {
        @history[at] == was
      }
    }
  }

  // The figure that it replaces is kept, and so is every earlier one.
  claim @revisions.last() is some(made)
    and @revisions == old @revisions + [made]
    and made.correction == correction
    and match made.replaced {
      :sentence(was) => correction.figure is :sentence(_) and was == old @sentence
      else => any event in old @history {
        is_subject(event, correction.figure)
          and is_subject(event, made.replaced)
          and corrected(event, made.replaced) == event
      }
    }

  figure = correction.figure
  replaced: Figure = match figure {
    :month(month, _) => :month(month, @replace_days(figure).earned())
    :petition(incident, petition, _) => {
      :petition(incident, petition, @replace_days(figure).restored())
    }
    :hearing(incident, _) => :hearing(incident, @replace_days(figure).forfeited())
    :sentence(sentence) => :sentence(replace(edit @sentence, sentence))
  }

  @revisions.push(Revision { correction, replaced })
}

// Returns the event as it stood before.
fn Account.replace_days(edit self, figure: Figure) -> Event {
  proved require @allows_days(figure)
  claim (old @history).has(result) and is_subject(result, figure)
  claim @history == (old @history).map(event => corrected(event, figure))
  claim @sentence == old @sentence and @vesting_months == old @vesting_months
  claim @revisions == old @revisions

  at = @history.find_where(event => figure.is_of(event)) else panic("a correction has a subject")
  wrong = @history[at]
  right = figure.put_in(wrong)
  @earned += right.earned() - wrong.earned()
  @forfeited += right.forfeited() - wrong.forfeited()
  @restored += right.restored() - wrong.restored()
  @history[at] = right
  wrong
}
