// Runs generated commands through the real program and through a model of the spec, which shares no
// code with it. The model lives through one year a day at a time, and keeps a pool of vested days.
import random
import time { Date }
import command/commands
import server/scenarios { CommandResult, run_command }

// Few choices, so that commands often meet. The year is 2025, and a day is the 1st or the 28th.
type Prisoner = Int where 1 <= it <= 2
type Incident = Int where 1 <= it <= 6
type PetitionId = Int where 1 <= it <= 3
type Month = Int where 1 <= it <= 12
type Count = Int where 1 <= it <= 9
type CorrectionId = Int where 1 <= it <= 40
type RightDays = Int where 0 <= it <= 9
type Vesting = Int where 0 <= it <= 3
data Day { month: Month, is_late: Bool }

type Step =
  | post(Month, Count)
  | impose(Incident, Day, Count)
  | dismiss(Incident, Day)
  | restore(Incident, PetitionId, Day, Count)
  | correct(CorrectionId, Right)

// A sentence with no end runs to `far_end`.
type Right =
  | month(Month, RightDays)
  | petition(Incident, PetitionId, RightDays)
  | hearing(Incident, RightDays)
  | sentence(start: Day, end: Day?)

const far_end = Date { year: 2030, month: 1, day: 1 }

data Hearing { incident: Incident, day: Day, ordered: Int, taken: Int }
data Petition { incident: Incident, petition: PetitionId, day: Day, days: Int }

// A figure that was recorded, as the days that its line adds and the words that begin it.
data Line { days: Int, words: Text }

data Model {
  vesting: Vesting,
  start: Date = Date { year: 2025, month: 1, day: 1 },
  end: Date,
  months: Map<Int, Int> = Map(),
  hearings: List<Hearing> = [],
  petitions: List<Petition> = [],
  corrections: List<Int> = [],
  lines: Map<Text, List<Line>> = Map(),  // for each month, hearing and petition, oldest first
  under_heading: List<Text> = [],
}

fn Day.date(self) -> Date {
  Date { year: 2025, month: @month, day: if @is_late { 28 } else { 1 } }
}

fn Model.ever_overdraws(self) -> Bool {
  var pool = 0
  for month in 1..=12 {
    pool += @months.get(month - 1 - @vesting) else 0
    for is_late in [false, true] {
      day = Day { month, is_late }
      pool += @petitions.filter(granted => granted.day == day).sum(granted => granted.days)
      pool -= @hearings.filter(hearing => hearing.day == day).sum(hearing => hearing.taken)
      if pool < 0 { return true }
    }
  }

  false
}

// Takes the days ordered, and gives them back one by one until the pool is never overdrawn.
fn Model.hear(edit self, incident: Incident, day: Day, ordered: Int) -> Bool {
  if @hearings.any(hearing => hearing.incident == incident) { return false }
  if day.date() < @start or day.date() > @end { return false }
  @hearings.push(Hearing { incident, day, ordered, taken: ordered })
  while @ever_overdraws() { @hearings[@hearings.size - 1].taken -= 1 }
  held = @hearings[@hearings.size - 1]
  @add_line("I{incident}", -held.taken, "incident I{incident} {held.outcome()}")
  true
}

fn Model.grant(edit self, granted: Petition) -> Bool {
  hearing = @hearings.first_where(hearing => hearing.incident == granted.incident) else return false
  earlier = @petitions.filter(other => other.incident == granted.incident)
  if granted.day.date() <= hearing.day.date() { return false }
  if earlier.any(other => other.petition == granted.petition) { return false }
  if earlier.sum(other => other.days) + granted.days > hearing.taken { return false }
  @petitions.push(granted)
  true
}

// The release date, counting only this month's days and what happened up to its end.
fn Model.release_if_posted(self, month: Month, days: Int) -> Date {
  var balance = days
  for earlier in 1..=month {
    balance += @months.get(earlier) else 0
    balance += @petitions
      .filter(granted => granted.day.month == earlier)
      .sum(granted => granted.days)
    balance -= @hearings.filter(held => held.day.month == earlier).sum(held => held.taken)
  }

  @end.plus_days(-balance) else panic("out of range")
}

fn Model.covers(self, month: Int) -> Bool {
  @start.month <= month and Date { year: 2025, month, day: 1 } <= @end
}

fn Model.post(edit self, month: Month, days: Int) -> Bool {
  if @months.has(month) or not @covers(month) { return false }
  if @months.values().sum() + days > time.days_between(@start, @end) { return false }
  if @release_if_posted(month, days) < Date { year: 2025, month, day: 1 } { return false }
  @months[month] = days
  true
}

fn in_days(count: Int) -> Text {
  if count == 1 { "1 day" } else { "{count} days" }
}

fn Petition.words(self) -> Text {
  "petition P{@petition} restored {in_days(@days)} of incident I{@incident}"
}

fn Model.add_line(edit self, subject: Str, days: Int, words: Str) {
  @lines.get_or_insert(subject, []).push(Line { days, words })
}

// A month or a petition is raised by taking its entry out and making it again. This may leave the
// model changed when it refuses.
fn Model.correct(edit self, id: CorrectionId, right: Right) -> Bool {
  if @corrections.has(id) { return false }
  @corrections.push(id)
  name = "correction C{id}"
  match right {
    :month(month, days) => {
      was = @months.swap_remove(month) else return false
      if days == was or (days > was and not @post(month, days)) { return false }
      @months[month] = days
      words = "{name}, 2025-{month.zero_pad(2)} earned {in_days(days)}, not {was} (recorded"
      @add_line("{month}", days - was, words)
    }
    :petition(incident, petition, days) => {
      at = @petitions.find_where(
        granted => granted.incident == incident and granted.petition == petition
      ) else return false
      was = @petitions.remove(at)
      now = Petition { ..was, days }
      if days == was.days or (days > was.days and not @grant(now)) { return false }
      if days < was.days { @petitions.push(now) }
      words = "{name}, {now.words()}, not {was.days} (recorded"
      @add_line("{incident} {petition}", days - was.days, words)
    }
    :hearing(incident, days) => {
      at = @hearings.find_where(held => held.incident == incident) else return false
      was = @hearings[at].taken
      if @hearings[at].ordered == 0 or days == was { return false }
      @hearings[at].taken = days
      if @petitions.filter(granted => granted.incident == incident).sum(granted => granted.days)
          > days {
        return false
      }

      words = "{name}, incident I{incident} forfeited {in_days(days)}, not {was} (recorded"
      @add_line("I{incident}", was - days, words)
    }
    :sentence(start, end) => {
      was = "from {@start} to {@end}"
      @start = start.date()
      @end = end?.date() else far_end
      now = "from {@start} to {@end}"
      if now == was or @months.values().sum() > time.days_between(@start, @end) { return false }
      if @months.any((month, days) => days > 0 and not @covers(month)) { return false }
      @under_heading.push("{name}, sentenced {now}, not {was} (recorded 2027-03-01)")
    }
  }

  not @ever_overdraws()
    and @hearings.all(held => held.taken == 0 or @start <= held.day.date() <= @end)
}

fn Model.exit_code_of(edit self, step: Step) -> Int {
  if step is :correct(_, :sentence(start, some(end))) and end.date() < start.date() { return 2 }
  if @follow(step) { 0 } else { 1 }
}

// Returns whether the step is accepted.
fn Model.follow(edit self, step: Step) -> Bool {
  match step {
    :post(month, days) => {
      if not @post(month, days) { return false }
      @add_line("{month}", days, "earned in 2025-{month.zero_pad(2)}, vested from")
      true
    }
    :impose(incident, day, days) => @hear(incident, day, days)
    :dismiss(incident, day) => @hear(incident, day, 0)
    :restore(incident, petition, day, days) => {
      granted = Petition { incident, petition, day, days }
      if not @grant(granted) { return false }
      @add_line("{incident} {petition}", days, granted.words())
      true
    }
    :correct(id, right) => {
      var trial = copy self
      if not trial.correct(id, right) { return false }
      self = trial
      true
    }
  }
}

// Earned, forfeited, restored and the balance.
fn Model.totals(self) -> List<Int> {
  earned = @months.values().sum()
  forfeited = @hearings.sum(hearing => hearing.taken)
  restored = @petitions.sum(granted => granted.days)
  [earned, forfeited, restored, earned - forfeited + restored]
}

fn Right.operands(self) -> Text {
  match self {
    :month(month, days) => "month 2025-{month.zero_pad(2)} {days}"
    :petition(incident, petition, days) => "petition I{incident} P{petition} {days}"
    :hearing(incident, days) => "hearing I{incident} {days}"
    :sentence(start, end) => "sentence {start.date()} {end?.date() else far_end}"
  }
}

fn run_step(prisoner: Prisoner, step: Step) -> CommandResult {
  match step {
    :post(month, days) => run_command("books post 2025-{month.zero_pad(2)}", "A{prisoner} {days}")
    :impose(incident, day, days) => {
      run_command("books hearing A{prisoner} I{incident} {day.date()} impose {days}")
    }
    :dismiss(incident, day) =>
      run_command("books hearing A{prisoner} I{incident} {day.date()} dismiss")
    :restore(incident, petition, day, days) => {
      run_command(
        "books restore A{prisoner} I{incident} {day.date()} --petition P{petition} --days {days}"
      )
    }
    :correct(id, right) => run_command("books correct A{prisoner} C{id} {right.operands()}")
  }
}

// Whether an officer would take this for a command that had already been carried out.
fn reads_as_done(ran: CommandResult) -> Bool {
  ran.exit_code == 1 and ran.stderr.contains("already") and not ran.stderr.contains("differs")
}

fn number_in(line: Str, column: Int) -> Int {
  line.words().get(column)?.to_int() else panic("a number is missing")
}

// All that a line may say of a hearing is what was known when it was recorded.
fn Hearing.outcome(self) -> Text {
  if @ordered == 0 { return "dismissed" }
  forfeited = "imposed, {@taken} {if @taken == 1 { "day" } else { "days" }} forfeited"
  if @taken == @ordered { return forfeited }
  "{forfeited} of {@ordered} ordered (all that could be taken when it was recorded)"
}

// An entry's corrections come directly under it, and have its date.
fn check_lines(rows: [Str], lines: [Line]) {
  first = rows.find_where(row => row.contains("  {lines[0].words}")) else panic("a line is missing")
  for offset, line in lines {
    row = rows[first + offset]
    expect row.words().first() == rows[first].words().first()
    expect number_in(row, 1) == line.days and row.contains("  {line.words}")
  }
}

fn is_hearing_correction(row: Str) -> Bool {
  row.contains("  correction ") and row.contains(" forfeited ")
}

fn check_history(prisoner: Prisoner, model: Model) {
  printed = run_command("books history A{prisoner}").stdout
  [heading, events, summary] =
    printed.split_text("\n\n").list() else panic("a history has three parts")
  rows = events.lines().filter(line => not line.starts_with("Date"))
  totals = model.totals()

  expect heading.lines()[0] == "Prisoner A{prisoner}, sentenced from {model.start} to {model.end}"
  expect heading.lines()[1..].join("\n") == model.under_heading.join("\n")

  corrections = model.corrections.size - model.under_heading.size
  expect rows.size == model.months.size + model.hearings.size + model.petitions.size + corrections
  for _, lines in model.lines { check_lines(rows, lines) }
  expect rows.sum(row => number_in(row, 1)) == totals[3]

  // The balance can be negative only on a hearing's line that the next one corrects.
  for at, row in rows {
    expect number_in(row, 2) >= 0 or is_hearing_correction(rows[at + 1])
  }

  for hearing in model.hearings {
    expect rows.any(row => row.ends_with(model.lines["I{hearing.incident}"][0].words))
  }

  expect summary.lines()[..4].map(line => number_in(line, 1)) == totals
  release = model.end.plus_days(-totals[3]) else panic("out of range")
  expect summary.contains("Release date  {release} ")
}

fn check_against_model(vesting: Vesting, end: Date, steps: [(Prisoner, Step)]) {
  _ = run_command("books init --vesting-months {vesting}")
  for prisoner in 1..=2 {
    _ = run_command("books enroll A{prisoner} --start 2025-01-01 --end {end}")
  }

  var models = List.filled(2, Model { vesting, end }), accepted = List<(Prisoner, Step)>()
  for (prisoner, step) in steps {
    edit model = models[prisoner - 1]
    ran = run_step(prisoner, step)
    expect ran.exit_code == model.exit_code_of(step)
    expect reads_as_done(ran) == accepted.has((prisoner, step))
    if ran.exit_code == 0 { accepted.push((prisoner, step)) }
  }

  // Each is still a repeat, whatever has been corrected since.
  for (prisoner, step) in accepted { expect reads_as_done(run_step(prisoner, step)) }

  for prisoner in 1..=2 { check_history(prisoner, models[prisoner - 1]) }
}

test "the program agrees with the model" (vesting: Vesting, steps: List<(Prisoner, Step)>)
    with scenarios {
  scenarios.run(commands.run, autostart: false, () => check_against_model(vesting, far_end, steps))
}

fn random_step(edit rng: random.Rng) -> Step {
  incident = 1 + rng.below(6)
  day = Day { month: 1 + rng.below(12), is_late: rng.below(2) == 0 }
  match rng.below(12) {
    0..=3 => :post(day.month, 1 + rng.below(5))
    4..=6 => :impose(incident, day, 1 + rng.below(9))
    7 => :dismiss(incident, day)
    else => :restore(incident, 1 + rng.below(3), day, 1 + rng.below(3))
  }
}

// Generated lists are mostly too short for a petition to follow a forfeiture of vested credit.
test "the program agrees with the model over a busy year" with scenarios {
  var rng = random.new(each(0..60))
  var steps: List<(Prisoner, Step)> = [(1, :post(1, 6)), (1, :post(3, 4))]
  for _ in 0..40 { steps.push((1, random_step(edit rng))) }
  vesting = rng.below(4)
  scenarios.run(commands.run, autostart: false, () => check_against_model(vesting, far_end, steps))
}

// The sentence ends with the year, and a month earns enough to bring the release into the autumn.
test "the program agrees with the model around the release date" with scenarios {
  var rng = random.new(each(0..60))
  var steps = List<(Prisoner, Step)>()
  for month in 1..=8 {
    if rng.below(8) > 0 { steps.push((1, :post(month, 6 + rng.below(4)))) }
  }

  for _ in 0..40 {
    late_month = Step.post(10 + rng.below(3), 1 + rng.below(9))
    steps.push((1, if rng.below(3) == 0 { late_month } else { random_step(edit rng) }))
  }

  (vesting, end) = (rng.below(4), Date { year: 2025, month: 12, day: 28 + rng.below(4) })
  scenarios.run(commands.run, autostart: false, () => check_against_model(vesting, end, steps))
}

// It mostly names a month, a petition or a hearing that the model has.
fn random_correction(edit rng: random.Rng, model: Model) -> Step {
  days = rng.below(10)
  right: Right = match (rng.below(7), rng.choice(model.petitions), rng.choice(model.hearings)) {
    (0, _, _) => {
      start = Day { month: 1 + rng.below(3), is_late: rng.below(2) == 0 }
      end = Day { month: 3 + rng.below(10), is_late: rng.below(2) == 0 }
      :sentence(start, if rng.below(4) == 0 { none } else { end })
    }
    (1 | 2, some(granted), _) => :petition(granted.incident, granted.petition, days / 2)
    (3 | 4, _, some(held)) => :hearing(held.incident, days)
    else => :month(rng.choice(model.months.keys()) else 1, days)
  }

  :correct(1 + rng.below(40), right)
}

test "the program agrees with the model over a year of corrections" with scenarios {
  var rng = random.new(each(0..100))
  (vesting, end) = (rng.below(4), Date { year: 2025, month: 9 + rng.below(4), day: 28 })
  var model = Model { vesting, end }, steps = List<(Prisoner, Step)>()
  for _ in 0..110 {
    step = if rng.below(2) == 0 {
      random_correction(edit rng, model)
    } else {
      random_step(edit rng)
    }

    _ = model.exit_code_of(step)
    steps.push((1, step))
  }

  scenarios.run(commands.run, autostart: false, () => check_against_model(vesting, end, steps))
}
