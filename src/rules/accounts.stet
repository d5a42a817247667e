// One prisoner's credit, and the rules about what may be added to their history.
pub module

import time { Date, YearMonth }
import ./corrections { Correction, Figure, Revision }
import ./events { Accrual, Days, Event, Restoration, Ruling, Sentence, VestingMonths }
import ./ids { Id }
import ./terms {
  asks_same, balance_of, balance_through, corrected, days_earned, days_forfeited, days_restored,
  falls_outside, forfeited_by, is_subject, repeats, restored_against, sentence_in, uncorrected,
  vested_credit, vested_part,
}

// The history holds the figures that now stand. Those that they replaced are in `revisions`.
pub type Account {
  pub readonly sentence: Sentence,
  pub readonly vesting_months: VestingMonths,
  pub readonly history: List<Event> = [],       // in the order recorded, which needn't be by date
  pub readonly revisions: List<Revision> = [],  // oldest first
  pub readonly earned: Int = 0,
  pub readonly forfeited: Int = 0,
  pub readonly restored: Int = 0,
  latest_month: YearMonth,
}
  // The totals are those of the history.
  claim @earned == @history.sum(event => days_earned(event))
  claim @forfeited == @history.sum(event => days_forfeited(event))
  claim @restored == @history.sum(event => days_restored(event))

  // The credit earned is no longer than the sentence.
  claim @earned <= time.epoch_day(@sentence.end) - time.epoch_day(@sentence.start)

  // No hearing forfeits days on a date outside the sentence, and no month outside it earns any.
  claim every event in @history { not falls_outside(event, @sentence) }

  // Unvested credit is never touched: on no date have forfeitures overdrawn the vested credit.
  claim every date: Date { vested_credit(@history, date, @vesting_months) >= 0 }

  // No more is restored against an incident than it forfeited.
  claim every incident: Id {
    restored_against(@history, incident) <= forfeited_by(@history, incident)
  }

  // No month is credited twice, no incident has two outcomes and no petition is granted twice.
  claim every later in 0..@history.size {
    every earlier in 0..later { not repeats(@history[earlier], @history[later]) }
  }

  // No correction is applied twice.
  claim every later in 0..@revisions.size {
    every earlier in 0..later {
      @revisions[earlier].correction.id != @revisions[later].correction.id
    }
  }

  // Each correction is of the sentence, or of something in the history.
  claim every revision in @revisions {
    revision.replaced is :sentence(_)
      or any event in @history { is_subject(event, revision.replaced) }
  }

  // `has_posted` relies on this.
  claim every event in @history {
    if event is :accrual(accrual) { accrual.month <= @latest_month }
  }

// Why an event or a correction can't be added to an account.
pub type Problem =
  | month_outside_sentence(YearMonth)
  | month_already_posted(YearMonth)
  | credit_exceeds_sentence
  | month_after_release(month: YearMonth, earnable: Int)
  | hearing_outside_sentence(Date)
  | incident_already_heard(Id)
  | forfeiture_too_large
  | incident_not_heard(Id)
  | petition_not_after_hearing(hearing: Date)
  | petition_already_granted(Id)
  | restoration_too_large(incident: Id, restorable: Int)
  | correction_already_recorded(Id)
  | month_not_posted(YearMonth)
  | petition_not_granted(incident: Id, petition: Id)
  | nothing_changed
  | month_too_low(month: YearMonth, lowest: Int)
  | petition_too_low(petition: Id, lowest: Int)
  | incident_dismissed(Id)
  | hearing_too_low(incident: Id, lowest: Int)
  | hearing_too_high(incident: Id, highest: Int)
  | hearing_left_out(incident: Id, date: Date)

pub fn Account.new(sentence: Sentence, vesting_months: VestingMonths) -> Account {
  Account { sentence, vesting_months, latest_month: sentence.start.year_month() }
}

pub fn Account.balance(self) -> Int {
  claim result == balance_of(@history)

  // Credit never makes a sentence longer, and petitions never leave more than was earned.
  claim 0 <= result <= @earned
  claim never panics

  proof terms.balance_is_at_most_earned(@history)
  prove balance_of(@history)
    >= vested_credit(@history, Date { year: 9999, month: 12, day: 31 }, @vesting_months)
  @earned - @forfeited + @restored
}

pub fn Account.vested_on(self, date: Date) -> Int {
  claim result == vested_credit(@history, date, @vesting_months)

  @history.sum(event => event.vested_change(date, @vesting_months))
}

// How the balance divides on `date`.
pub data Standing { date: Date, vested: Int, unvested: Int }

pub fn Account.standing(self, today: Date) -> Standing {
  // The two parts make up the balance, and neither is negative.
  claim result.vested == vested_credit(@history, result.date, @vesting_months)
  claim result.vested + result.unvested == balance_of(@history)
  claim result.vested >= 0 and result.unvested >= 0

  // It's as of today, unless an entry is dated later. The clock may have been set back since.
  claim result.date >= today
  claim result.date == today or any event in @history { event.date() == result.date }

  var date = today
  for at, event in @history {
    invariant date >= today and every seen in @history[..at] { seen.date() <= date }
    invariant date == today or any seen in @history { seen.date() == date }

    date = max(date, event.date())
  }

  vested = @vested_on(date)
  Standing { date, vested, unvested: @balance() - vested }
}

// The most that a hearing on `date` may take. If a later hearing was entered first, it has to leave
// the days that one took.
pub fn Account.forfeitable_on(self, date: Date) -> Int {
  claim result >= 0 and @stays_vested(result, date) and not @stays_vested(result + 1, date)

  var days = @vested_on(date)
  for at, event in @history {
    invariant days <= vested_credit(@history, date, @vesting_months)
    invariant any later: Date {
      later >= date and days == vested_credit(@history, later, @vesting_months)
    }

    invariant every seen in @history[..at] {
      if seen is :ruling(ruling) and ruling.date > date {
        days <= vested_credit(@history, ruling.date, @vesting_months)
      }
    }

    if event is :ruling(ruling) and ruling.date > date { days = min(days, @vested_on(ruling.date)) }
  }

  prove every later: Date {
    if later >= date { days <= vested_credit(@history, later, @vesting_months) }
  } by {
    terms.only_hearings_lower(@history, date, later, @vesting_months, days)
  }

  days
}

// The days that the incident forfeited and no petition has restored.
pub fn Account.restorable(self, incident: Id) -> Int {
  claim result == forfeited_by(@history, incident) - restored_against(@history, incident)

  @history.sum(event => event.loss_change(incident))
}

pub fn Account.release_date(self) -> Date {
  // It's the sentence's end, less a day for each day of the balance.
  claim time.epoch_day(result) == time.epoch_day(@sentence.end) - balance_of(@history)

  // Nobody is held past the end of their sentence, or released before it began.
  claim @sentence.start <= result <= @sentence.end
  claim never panics

  proof time.epoch_day_round_trip(@sentence.start)
  proof time.epoch_day_round_trip(@sentence.end)
  proof time.date_round_trip_from_day(time.epoch_day(@sentence.end) - @balance())
  @sentence.end.plus_days(-@balance()) else panic("a balance is never longer than its sentence")
}

// An event of the history, with the figure that it had before any correction.
pub fn Account.as_first_recorded(self, event: Event) -> Event {
  claim result == uncorrected(event, @revisions)

  first = @revisions.first_where(revision => revision.replaced.is_of(event)) else return event
  first.replaced.put_in(event)
}

internal fn Account.first_sentence(self) -> Sentence {
  claim result
    == (@revisions.filter_map(revision => sentence_in(revision.replaced)).first() else @sentence)

  for at, revision in @revisions {
    invariant @revisions[..at].filter_map(seen => sentence_in(seen.replaced)).is_empty()

    if revision.replaced is :sentence(sentence) { return sentence }
  }

  @sentence
}

internal spec fn Account.originals(self) -> [Event] {
  @history.map(event => uncorrected(event, @revisions))
}

// Whether this event was recorded with just these values, whatever has been corrected since.
internal fn Account.has_recorded(self, asked: Event) -> Bool {
  claim result == any event in @originals() { asks_same(event, asked) }

  @history.any(event => @as_first_recorded(event).is_same_request(asked))
}

internal fn Account.has_recorded_correction(self, asked: Correction) -> Bool {
  @revisions.any(made => made.correction.id == asked.id and made.correction.figure == asked.figure)
}

// The most that `month` can earn without putting the release date, as of its end, before it began.
// The new days would take the place of the `posted` ones that it has now.
internal fn Account.earnable_in(self, month: YearMonth, posted: Days = 0) -> Int {
  spec release = time.epoch_day(@sentence.end) - (balance_through(@history, month) - posted)
  claim result == max(release - time.epoch_day(month.first_day()), 0)

  balance = @history.sum(event => if event.date() <= month.last_day() { event.change() } else { 0 })
  max(time.days_between(month.first_day(), @sentence.end) - (balance - posted), 0)
}

internal spec fn Account.allows(self, event: Event) -> Bool {
  is_new = every earlier in @history { not repeats(earlier, event) }
  is_new and match event {
    :accrual(accrual) => {
      @sentence.covers_month(accrual.month) and @earned + accrual.days <= @sentence.days()
    }
    :ruling(ruling) => @sentence.covers(ruling.date) and match ruling.outcome {
      :imposed(ordered, days) => days <= ordered and @stays_vested(days, ruling.date)
      :dismissed => true
    }
    :restoration(Restoration { incident, date, days, .. }) => {
      was_heard = any earlier in @history {
        earlier is :ruling(ruling) and ruling.incident == incident and ruling.date < date
      }

      was_heard and restored_against(@history, incident) + days <= forfeited_by(@history, incident)
    }
  }
}

// Whether this many days are vested on `date`, and on every date after it.
internal spec fn Account.stays_vested(self, days: Int, date: Date) -> Bool {
  every later: Date {
    if later >= date { days <= vested_credit(@history, later, @vesting_months) }
  }
}

pub fn Account.problem_with(self, event: Event) -> Problem? {
  claim (result is none) == @allows(event)

  match event {
    :accrual(accrual) => @problem_with_accrual(accrual)
    :ruling(ruling) => @problem_with_ruling(ruling)
    :restoration(restoration) => @problem_with_restoration(restoration)
  }
}

fn Account.problem_with_accrual(self, accrual: Accrual) -> Problem? {
  month = accrual.month

  // A repeat is still called one after a corrected sentence has left its month outside.
  if not @sentence.covers_month(month) and not @has_recorded(:accrual(accrual)) {
    return :month_outside_sentence(month)
  }

  if @has_posted(month) { return :month_already_posted(month) }
  if @earned + accrual.days > @sentence.days() { return :credit_exceeds_sentence }
  none
}

// Months nearly always come in order. Without the shortcut, this search is most of a replay's time.
fn Account.has_posted(self, month: YearMonth) -> Bool {
  month <= @latest_month and @history.any(event => event.is_accrual_for(month))
}

internal fn Account.problem_with_hearing(self, incident: Id, date: Date) -> Problem? {
  heard_on = @history.first_where(event => event.is_ruling_on(incident))?.date()

  // It's still been heard after a corrected sentence has left its date outside.
  if not @sentence.covers(date) and heard_on != date { return :hearing_outside_sentence(date) }
  if heard_on is not none { return :incident_already_heard(incident) }
  none
}

fn Account.problem_with_ruling(self, ruling: Ruling) -> Problem? {
  if @problem_with_hearing(ruling.incident, ruling.date) is some(problem) { return problem }
  :imposed(ordered, forfeited) = ruling.outcome else return none
  if forfeited > min(ordered, @forfeitable_on(ruling.date)) { return :forfeiture_too_large }
  none
}

fn Account.problem_with_restoration(self, restoration: Restoration) -> Problem? {
  Restoration { incident, petition, date, days } = restoration
  hearing = @history.first_where(event => event.is_ruling_on(incident))
    else return :incident_not_heard(incident)
  if date <= hearing.date() { return :petition_not_after_hearing(hearing.date()) }
  if @history.any(event => event.grants(incident, petition)) {
    return :petition_already_granted(petition)
  }

  restorable = @restorable(incident)
  if days > restorable { return :restoration_too_large(incident, restorable) }
  none
}

internal fn Account.add(edit self, event: Event) {
  proved require @allows(event)
  claim @history == old @history + [event]
  claim @sentence == old @sentence and @vesting_months == old @vesting_months
  claim @revisions == old @revisions
  claim @originals() == (old self).originals() + [event]

  // A new hearing is within the sentence, even if it takes nothing.
  claim if event is :ruling(ruling) { @sentence.start <= ruling.date <= @sentence.end }

  // A forfeiture takes no more than is vested on the hearing date.
  claim if event is :ruling(ruling) {
    days_forfeited(event) <= vested_credit(old @history, ruling.date, @vesting_months)
  }

  @earned += event.earned()
  @forfeited += event.forfeited()
  @restored += event.restored()
  if event is :accrual(accrual) and accrual.month > @latest_month { @latest_month = accrual.month }
  @history.push(event)
}

internal spec fn Account.allows_correction(self, correction: Correction) -> Bool {
  is_new = every earlier in @revisions { earlier.correction.id != correction.id }
  if correction.figure is :sentence(sentence) {
    has_room = every event in @history { not falls_outside(event, sentence) }
    return is_new and sentence != @sentence and has_room and @earned <= sentence.days()
  }

  is_new and @allows_days(correction.figure)
}

spec fn Account.allows_days(self, figure: Figure) -> Bool {
  any event in @history {
    is_subject(event, figure) and @allows_instead(event, corrected(event, figure))
  }
}

// Whether `right` may take the place of `wrong`, which differs from it only in its days.
spec fn Account.allows_instead(self, wrong: Event, right: Event) -> Bool {
  match (wrong, right) {
    (:accrual(was), :accrual(now)) if now.days > was.days => {
      @sentence.covers_month(now.month) and @earned - was.days + now.days <= @sentence.days()
    }
    (:restoration(was), :restoration(now)) if now.days > was.days => {
      restored_against(@history, now.incident) - was.days + now.days
        <= forfeited_by(@history, now.incident)
    }
    (:ruling(was), :ruling(_)) if days_forfeited(right) < days_forfeited(wrong) => {
      restored_against(@history, was.incident)
        <= forfeited_by(@history, was.incident) - days_forfeited(wrong) + days_forfeited(right)
    }
    (:ruling(was), :ruling(_)) if not @sentence.covers(was.date) => false
    else => right != wrong and @is_never_overdrawn_with(wrong, right)
  }
}

spec fn Account.is_never_overdrawn_with(self, wrong: Event, right: Event) -> Bool {
  every date: Date {
    vested_credit(@history, date, @vesting_months) + vested_part(right, date, @vesting_months)
      >= vested_part(wrong, date, @vesting_months)
  }
}

spec fn Account.stays_covered(self, figure: Figure) -> Bool {
  every event in @history {
    if is_subject(event, figure) { @is_never_overdrawn_with(event, corrected(event, figure)) }
  }
}

pub fn Account.problem_with_correction(self, correction: Correction) -> Problem? {
  claim (result is none) == @allows_correction(correction)

  // Nobody is kept to a wrong sentence by entries that neither give nor take a day.
  claim if correction.figure is :sentence(_) and result is some(problem) {
    problem is :correction_already_recorded(_) | :nothing_changed | :credit_exceeds_sentence
      or any event in @history { days_earned(event) > 0 or days_forfeited(event) > 0 }
  }

  if @revisions.any(revision => revision.correction.id == correction.id) {
    return :correction_already_recorded(correction.id)
  }

  match correction.figure {
    :month(month, days) => @problem_with_month(month, days)
    :petition(incident, petition, days) => @problem_with_petition(incident, petition, days)
    :hearing(incident, days) => @problem_with_forfeiture(incident, days)
    :sentence(sentence) => @problem_with_sentence(sentence)
  }
}

internal fn Account.accrual_for(self, month: YearMonth) -> Accrual? {
  :accrual(accrual) =
    try @history.first_where(event => event.is_accrual_for(month)) else return none
  accrual
}

fn Account.problem_with_month(self, month: YearMonth, days: Days) -> Problem? {
  claim (result is none) == @allows_days(:month(month, days))

  // The figure that a refusal names is the lowest that overdraws nothing.
  claim if result is some(:month_too_low(_, lowest)) {
    every other: Days { (other >= lowest) == @stays_covered(:month(month, other)) }
  }

  posted = @accrual_for(month) else return :month_not_posted(month)
  if days == posted.days { return :nothing_changed }
  if days < posted.days {
    // No hearing can have taken days that never vest.
    lowest = posted.days - @forfeitable_on(try posted.vesting_date(@vesting_months))
    return if days < lowest { :month_too_low(month, lowest) } else { none }
  }

  if not @sentence.covers_month(month) { return :month_outside_sentence(month) }
  if @earned - posted.days + days > @sentence.days() { return :credit_exceeds_sentence }
  none
}

fn Account.problem_with_petition(self, incident: Id, petition: Id, days: Days) -> Problem? {
  claim (result is none) == @allows_days(:petition(incident, petition, days))
  claim if result is some(:petition_too_low(_, lowest)) {
    every other: Days {
      (other >= lowest) == @stays_covered(:petition(incident, petition, other))
    }
  }

  granted = @history.first_where(event => event.grants(incident, petition))
    else return :petition_not_granted(incident, petition)
  if days == granted.restored() { return :nothing_changed }
  if days < granted.restored() {
    lowest = granted.restored() - @forfeitable_on(granted.date())
    return if days < lowest { :petition_too_low(petition, lowest) } else { none }
  }

  restorable = @restorable(incident) + granted.restored()
  if days > restorable { return :restoration_too_large(incident, restorable) }
  none
}

fn Account.problem_with_forfeiture(self, incident: Id, days: Days) -> Problem? {
  claim (result is none) == @allows_days(:hearing(incident, days))

  // The limits that a refusal names are what petitions restored, and the most that overdraws
  // nothing.
  claim if result is some(:hearing_too_low(_, lowest)) {
    lowest == restored_against(@history, incident)
  }

  claim if result is some(:hearing_too_high(_, highest)) {
    every other: Days {
      (other <= highest) == @stays_covered(:hearing(incident, other))
    }
  }

  some(:ruling(ruling)) = @history.first_where(event => event.is_ruling_on(incident))
    else return :incident_not_heard(incident)
  :imposed(_, forfeited) = ruling.outcome else return :incident_dismissed(incident)
  if days == forfeited { return :nothing_changed }
  if days < forfeited {
    lowest = forfeited - @restorable(incident)
    return if days < lowest { :hearing_too_low(incident, lowest) } else { none }
  }

  if not @sentence.covers(ruling.date) { return :hearing_left_out(incident, ruling.date) }
  highest = forfeited + @forfeitable_on(ruling.date)
  if days > highest { return :hearing_too_high(incident, highest) }
  none
}

fn Account.problem_with_sentence(self, sentence: Sentence) -> Problem? {
  if sentence == @sentence { return :nothing_changed }
  for event in @history.sorted_by(event => event.sort_key()) {
    match event {
      :accrual(Accrual { month, days }) if days > 0 and not sentence.covers_month(month) => {
        return :month_outside_sentence(month)
      }
      :ruling(ruling) if ruling.forfeited() > 0 and not sentence.covers(ruling.date) => {
        return :hearing_left_out(ruling.incident, ruling.date)
      }
      else => {}
    }
  }

  if @earned > sentence.days() { return :credit_exceeds_sentence }
  none
}

internal fn Account.correct(edit self, correction: Correction) {
  proved require @allows_correction(correction)
  claim @history == (old @history).map(event => corrected(event, correction.figure))
  claim @sentence == if correction.figure is :sentence(right) { right } else { old @sentence }
  claim @vesting_months == old @vesting_months
  claim @originals() == (old self).originals()

  // No entry is moved to another date.
  claim every at, was in old @history { @history[at].date() == was.date() }

  // A hearing changes only if it's the one named. Then it stays imposed, and forfeits the new days.
  claim every at, was in old @history {
    if was is :ruling(before) {
      if correction.figure is :hearing(incident, days) and incident == before.incident {
        before.outcome is :imposed(ordered, _)
          and @history[at] == :ruling(Ruling { ..before, outcome: :imposed(ordered, days) })
      } else {
        @history[at] == was
      }
    }
  }

  // The figure that it replaces is kept, and so is every earlier one.
  claim @revisions.last() is some(made)
    and @revisions == old @revisions + [made]
    and made.correction == correction
    and match made.replaced {
      :sentence(was) => correction.figure is :sentence(_) and was == old @sentence
      else => any event in old @history {
        is_subject(event, correction.figure)
          and is_subject(event, made.replaced)
          and corrected(event, made.replaced) == event
      }
    }

  figure = correction.figure
  replaced: Figure = match figure {
    :month(month, _) => :month(month, @replace_days(figure).earned())
    :petition(incident, petition, _) => {
      :petition(incident, petition, @replace_days(figure).restored())
    }
    :hearing(incident, _) => :hearing(incident, @replace_days(figure).forfeited())
    :sentence(sentence) => :sentence(replace(edit @sentence, sentence))
  }

  @revisions.push(Revision { correction, replaced })
}

// Returns the event as it stood before.
fn Account.replace_days(edit self, figure: Figure) -> Event {
  proved require @allows_days(figure)
  claim (old @history).has(result) and is_subject(result, figure)
  claim @history == (old @history).map(event => corrected(event, figure))
  claim @sentence == old @sentence and @vesting_months == old @vesting_months
  claim @revisions == old @revisions

  at = @history.find_where(event => figure.is_of(event)) else panic("a correction has a subject")
  wrong = @history[at]
  right = figure.put_in(wrong)
  @earned += right.earned() - wrong.earned()
  @forfeited += right.forfeited() - wrong.forfeited()
  @restored += right.restored() - wrong.restored()
  @history[at] = right
  wrong
}
