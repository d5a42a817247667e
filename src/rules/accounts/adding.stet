// The rules for adding a month, a hearing or a petition to an account's history.
part of accounts

pub fn Account.problem_adding(self, event: Event) -> Problem? {
  claim (result is none) == @allows(event)

  match event {
    :month(posted) => @problem_adding_month(posted)
    :hearing(hearing) => @problem_adding_hearing(hearing)
    :petition(granted) => @problem_adding_petition(granted)
  }
}

fn Account.problem_adding_month(self, posted: PostedMonth) -> Problem? {
  month = posted.month
  if not @sentence.covers_month(month) { return :month_outside_sentence(month) }
  if @has_posted(month) { return :month_already_posted(month) }
  if @earned + posted.days > @sentence.days() { return :credit_exceeds_sentence }
  none
}

// Months nearly always come in order. Without the shortcut, this search is most of a replay's time.
fn Account.has_posted(self, month: YearMonth) -> Bool {
  month <= @latest_month and @history.any(event => event.is_month(month))
}

internal fn Account.problem_opening_hearing(self, incident: Id, date: Date) -> Problem? {
  if not @sentence.covers(date) { return :new_hearing_outside_sentence(date) }
  if @history.any(event => event.is_hearing_on(incident)) {
    return :incident_already_heard(incident)
  }

  none
}

fn Account.problem_adding_hearing(self, hearing: Hearing) -> Problem? {
  if @problem_opening_hearing(hearing.incident, hearing.date) is some(problem) { return problem }
  :imposed(ordered, forfeited) = hearing.outcome else return none
  if forfeited > min(ordered, @forfeitable_on(hearing.date)) { return :forfeiture_too_large }
  none
}

fn Account.problem_adding_petition(self, granted: Petition) -> Problem? {
  Petition { incident, petition, date, days } = granted
  hearing = @history.first_where(event => event.is_hearing_on(incident))
    else return :incident_not_heard(incident)
  if date <= hearing.date() { return :petition_not_after_hearing(hearing.date()) }
  if @history.any(event => event.is_petition_for(incident, petition)) {
    return :petition_already_granted(petition)
  }

  restorable = @restorable(incident)
  if days > restorable { return :petition_too_large(incident, restorable) }
  none
}

internal fn Account.add(edit self, event: Event) {
  proved require @allows(event)
  claim @history == old @history + [event]
  claim @sentence == old @sentence and @vesting_months == old @vesting_months
  claim @revisions == old @revisions
  claim @originals() == (old self).originals() + [event]

  // A new hearing is within the sentence, even if it takes nothing.
  claim if event is :hearing(hearing) { @sentence.start <= hearing.date <= @sentence.end }

  // A forfeiture takes no more than is vested on the hearing date.
  claim if event is :hearing(hearing) {
    days_forfeited(event) <= vested_credit(old @history, hearing.date, @vesting_months)
  }

  @earned += event.earned()
  @forfeited += event.forfeited()
  @restored += event.restored()
  if event is :month(posted) and posted.month > @latest_month { @latest_month = posted.month }
  @history.push(event)
}
