// What an account allows, as the claims state it. None of this is built. It's kept apart from the
// code in adding.stet and correcting.stet, which is proved to agree with it.
part of accounts

internal spec fn Account.allows(self, event: Event) -> Bool {
  is_new = every earlier in @history { not duplicates(earlier, event) }
  is_new and match event {
    :month(posted) => {
      @sentence.covers_month(posted.month) and @earned + posted.days <= @sentence.days()
    }
    :hearing(hearing) => @sentence.covers(hearing.date) and match hearing.outcome {
      :imposed(ordered, days) => days <= ordered and @stays_vested(days, hearing.date)
      :dismissed => true
    }
    :petition(Petition { incident, date, days, .. }) => {
      was_heard = any earlier in @history {
        earlier is :hearing(hearing) and hearing.incident == incident and hearing.date < date
      }

      was_heard and restored_against(@history, incident) + days <= forfeited_by(@history, incident)
    }
  }
}

// Whether this many days are vested on `date`, and on every date after it.
internal spec fn Account.stays_vested(self, days: Int, date: Date) -> Bool {
  every later: Date {
    if later >= date { days <= vested_credit(@history, later, @vesting_months) }
  }
}

internal spec fn Account.allows_correction(self, correction: Correction) -> Bool {
  is_new = every earlier in @revisions { earlier.correction.id != correction.id }
  if correction.figure is :sentence(sentence) {
    has_room = every event in @history { not falls_outside(event, sentence) }
    return is_new and sentence != @sentence and has_room and @earned <= sentence.days()
  }

  is_new and @allows_days(correction.figure)
}

spec fn Account.allows_days(self, figure: Figure) -> Bool {
  any event in @history {
    is_subject(event, figure) and @allows_instead(event, corrected(event, figure))
  }
}

// Whether `right` may take the place of `wrong`, which differs from it only in its days. A figure
// has one rule for being raised and one for being lowered, and a correction has to do one or the
// other.
spec fn Account.allows_instead(self, wrong: Event, right: Event) -> Bool {
  match wrong {
    :month(was) => {
      more = days_earned(right) - was.days
      may_raise = @sentence.covers_month(was.month) and @earned + more <= @sentence.days()
      may_lower = @is_never_overdrawn_with(wrong, right)
      (more > 0 and may_raise) or (more < 0 and may_lower)
    }
    :hearing(was) => {
      more = days_forfeited(right) - days_forfeited(wrong)
      may_raise = @sentence.covers(was.date) and @is_never_overdrawn_with(wrong, right)
      may_lower =
        restored_against(@history, was.incident) <= forfeited_by(@history, was.incident) + more
      (more > 0 and may_raise) or (more < 0 and may_lower)
    }
    :petition(was) => {
      more = days_restored(right) - was.days
      may_raise =
        restored_against(@history, was.incident) + more <= forfeited_by(@history, was.incident)
      may_lower = @is_never_overdrawn_with(wrong, right)
      (more > 0 and may_raise) or (more < 0 and may_lower)
    }
  }
}

spec fn Account.is_never_overdrawn_with(self, wrong: Event, right: Event) -> Bool {
  every date: Date {
    vested_credit(@history, date, @vesting_months) + vested_part(right, date, @vesting_months)
      >= vested_part(wrong, date, @vesting_months)
  }
}

// Whether vested credit would never be overdrawn if this figure stood.
spec fn Account.stays_covered(self, figure: Figure) -> Bool {
  every event in @history {
    if is_subject(event, figure) { @is_never_overdrawn_with(event, corrected(event, figure)) }
  }
}

// The history with each event's figure as it was first recorded.
internal spec fn Account.originals(self) -> [Event] {
  @history.map(event => uncorrected(event, @revisions))
}
