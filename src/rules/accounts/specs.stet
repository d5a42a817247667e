// What an account allows, as the claims state it. None of this is built. It's kept apart from the
// code in adding.stet and correcting.stet, which is proved to agree with it.
part of accounts

internal spec fn Account.allows(self, event: Event) -> Bool {
  is_new = every earlier in @history { not repeats(earlier, event) }
  is_new and match event {
    :accrual(accrual) => {
      @sentence.covers_month(accrual.month) and @earned + accrual.days <= @sentence.days()
    }
    :ruling(ruling) => @sentence.covers(ruling.date) and match ruling.outcome {
      :imposed(ordered, days) => days <= ordered and @stays_vested(days, ruling.date)
      :dismissed => true
    }
    :restoration(Restoration { incident, date, days, .. }) => {
      was_heard = any earlier in @history {
        earlier is :ruling(ruling) and ruling.incident == incident and ruling.date < date
      }

      was_heard and restored_against(@history, incident) + days <= forfeited_by(@history, incident)
    }
  }
}

// Whether this many days are vested on `date`, and on every date after it.
internal spec fn Account.stays_vested(self, days: Int, date: Date) -> Bool {
  every later: Date {
    if later >= date { days <= vested_credit(@history, later, @vesting_months) }
  }
}

internal spec fn Account.allows_correction(self, correction: Correction) -> Bool {
  is_new = every earlier in @revisions { earlier.correction.id != correction.id }
  if correction.figure is :sentence(sentence) {
    has_room = every event in @history { not falls_outside(event, sentence) }
    return is_new and sentence != @sentence and has_room and @earned <= sentence.days()
  }

  is_new and @allows_days(correction.figure)
}

spec fn Account.allows_days(self, figure: Figure) -> Bool {
  any event in @history {
    is_subject(event, figure) and @allows_instead(event, corrected(event, figure))
  }
}

// Whether `right` may take the place of `wrong`, which differs from it only in its days.
spec fn Account.allows_instead(self, wrong: Event, right: Event) -> Bool {
  match (wrong, right) {
    (:accrual(was), :accrual(now)) if now.days > was.days => {
      @sentence.covers_month(now.month) and @earned - was.days + now.days <= @sentence.days()
    }
    (:restoration(was), :restoration(now)) if now.days > was.days => {
      restored_against(@history, now.incident) - was.days + now.days
        <= forfeited_by(@history, now.incident)
    }
    (:ruling(was), :ruling(_)) if days_forfeited(right) < days_forfeited(wrong) => {
      restored_against(@history, was.incident)
        <= forfeited_by(@history, was.incident) - days_forfeited(wrong) + days_forfeited(right)
    }
    (:ruling(was), :ruling(_)) if not @sentence.covers(was.date) => false
    else => right != wrong and @is_never_overdrawn_with(wrong, right)
  }
}

spec fn Account.is_never_overdrawn_with(self, wrong: Event, right: Event) -> Bool {
  every date: Date {
    vested_credit(@history, date, @vesting_months) + vested_part(right, date, @vesting_months)
      >= vested_part(wrong, date, @vesting_months)
  }
}

spec fn Account.stays_covered(self, figure: Figure) -> Bool {
  every event in @history {
    if is_subject(event, figure) { @is_never_overdrawn_with(event, corrected(event, figure)) }
  }
}

internal spec fn Account.originals(self) -> [Event] {
  @history.map(event => uncorrected(event, @revisions))
}
