// What the officers read.
import time { Date }
import unicode
import rules/accounts { Account, Standing }
import rules/corrections { Figure, Revision }
import rules/events { Event, Hearing, Petition, Sentence, VestingMonths }
import rules/ids { Id }
import rules/ledgers { Entry, Ledger }

internal fn days(count: Int) -> Text { count.with_noun("day", "days") }

// `ledger` already includes the entry.
internal fn confirmation(entry: Entry, ledger: Ledger) -> Text {
  match entry {
    :enrollment(prisoner, sentence) => "Enrolled {prisoner}, {sentence.start} to {sentence.end}.\n"
    :posting(month, earned) => {
      prisoners = earned.size.with_noun("prisoner", "prisoners")
      "Posted {month}: {days(earned.values().sum())} for {prisoners}.\n"
    }
    :hearing(prisoner, hearing) => with_effect(hearing_description(hearing), prisoner, ledger)
    :petition(prisoner, granted) => with_effect(petition_description(granted), prisoner, ledger)
    :correction(prisoner, _) => {
      revision = ledger.account(prisoner)?.revisions.last() else panic("the correction was applied")
      with_effect(revision_description(revision), prisoner, ledger)
    }
  }
}

fn with_effect(what: Str, prisoner: Id, ledger: Ledger) -> Text {
  account = ledger.account(prisoner) else panic("entries are recorded only for enrolled prisoners")
  effect = "Balance {days(account.balance())}, release date {account.release_date()}"
  "Recorded for {prisoner}: {what}.\n{effect}.\n"
}

internal fn history(prisoner: Id, account: Account, today: Date) -> Text {
  var heading = "Prisoner {prisoner}, sentenced {span(account.sentence)}\n"
  for revision in account.revisions {
    if revision.replaced is :sentence(_) { heading.add("{dated_description(revision)}\n") }
  }

  "{heading}\n{event_table(account)}\n{summary(account, today)}"
}

fn span(sentence: Sentence) -> Text { "from {sentence.start} to {sentence.end}" }

fn event_table(account: Account) -> Text {
  var rows: List<List<Text>> = [["Date", "Days", "Balance", "Entry"]], balance = 0

  for event in account.history.sorted_by(event => event.sort_key()) {
    for (change, words) in lines_about(event, account) {
      balance += change
      rows.push([
        "{event.date()}",
        if change > 0 { "+{change}" } else { "{change}" },
        "{balance}",
        words,
      ])
    }
  }

  unicode.format_table(rows, [:left, :right, :right])
}

// The event as it was first recorded, and then its corrections, each with the days that it adds.
fn lines_about(event: Event, account: Account) -> List<(Int, Text)> {
  revisions = account.revisions.filter(revision => revision.replaced.is_of(event))
  original = account.as_first_recorded(event)
  var lines: List<(Int, Text)> = [
    (original.change(), description(original, account.vesting_months)),
  ]
  for revision in revisions {
    (was, now) = (revision.replaced.put_in(event), revision.correction.figure.put_in(event))
    lines.push((now.change() - was.change(), dated_description(revision)))
  }

  lines
}

fn description(event: Event, vesting_months: VestingMonths) -> Text {
  match event {
    :month(posted) => match posted.vesting_date(vesting_months) {
      some(date) => "earned in {posted.month}, vested from {date}"
      none => "earned in {posted.month}, vested after the year 9999"
    }
    :hearing(hearing) => hearing_description(hearing)
    :petition(granted) => petition_description(granted)
  }
}

fn hearing_description(hearing: Hearing) -> Text {
  outcome = match hearing.outcome {
    :imposed(ordered, forfeited) if forfeited < ordered => {
      "imposed, {days(forfeited)} forfeited of {ordered.with_commas()} ordered (all that could be taken when it was recorded)"
    }
    :imposed(_, forfeited) => "imposed, {days(forfeited)} forfeited"
    :dismissed => "dismissed"
  }

  "incident {hearing.incident} {outcome}"
}

fn petition_description(granted: Petition) -> Text {
  petition_words(granted.incident, granted.petition, granted.days)
}

fn petition_words(incident: Id, petition: Id, restored: Int) -> Text {
  "petition {petition} restored {days(restored)} of incident {incident}"
}

fn revision_description(revision: Revision) -> Text {
  right = match revision.correction.figure {
    :month(month, count) => "{month} earned {days(count)}"
    :petition(incident, petition, count) => petition_words(incident, petition, count)
    :hearing(incident, count) => "incident {incident} forfeited {days(count)}"
    :sentence(sentence) => "sentenced {span(sentence)}"
  }

  wrong = match revision.replaced {
    :month(_, count) | :petition(_, _, count) | :hearing(_, count) => count.with_commas()
    :sentence(sentence) => span(sentence)
  }

  "correction {revision.correction.id}, {right}, not {wrong}"
}

fn dated_description(revision: Revision) -> Text {
  "{revision_description(revision)} (recorded {revision.correction.recorded})"
}

fn summary(account: Account, today: Date) -> Text {
  balance = account.balance()
  Standing { date, vested, unvested } = account.standing(today)
  split = "{vested.with_commas()} vested and {unvested.with_commas()} unvested"
  unicode.format_table(
    [
      ["Earned", days(account.earned)],
      ["Forfeited", days(account.forfeited)],
      ["Restored", days(account.restored)],
      ["Balance", "{days(balance)} ({split} on {date})"],
      ["Release date", "{account.release_date()} ({days(balance)} early)"],
    ],
    [],
  )
}
