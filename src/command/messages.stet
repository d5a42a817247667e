// Why a command didn't do what it was asked, in the officers' words.
import rules/ledgers { Refusal }
import rules/problems { Problem }
import storage/failures { Failure }
import ./reports
import ./rosters { BadRoster }

const command_differs = "This command differs from the record, and wasn't carried out"

internal fn refusal(reason: Refusal) -> Text {
  match reason {
    :already_enrolled(prisoner) => "prisoner {prisoner} is already enrolled"
    :not_enrolled(prisoner) => "prisoner {prisoner} isn't enrolled"
    :against_rules(prisoner, problem) => "prisoner {prisoner}: {broken_rule(problem)}"
    :command_differs(already) => "{refusal(already)}. {command_differs}"
    :roster_differs(already, prisoner) => {
      "{refusal(already)}. This roster differs from the record for {prisoner}, and none of it was posted"
    }
  }
}

fn broken_rule(problem: Problem) -> Text {
  match problem {
    :month_outside_sentence(month) => "{month} is outside the sentence"
    :month_already_posted(month) => "{month} is already posted"
    :credit_exceeds_sentence => "the credit earned would be longer than the sentence"
    :month_after_release(month, earnable) => {
      most = reports.days(earnable)
      "{month} can earn at most {most}, or the release date would be before it began"
    }
    :new_hearing_outside_sentence(date) => "{date} is outside the sentence"
    :incident_already_heard(incident) => "incident {incident} has already been heard"
    :forfeiture_too_large => "a forfeiture can't exceed the days ordered or the vested credit"
    :incident_not_heard(incident) => "incident {incident} has had no hearing"
    :petition_not_after_hearing(date) => "the petition must be dated after the hearing on {date}"
    :petition_already_granted(petition) => "petition {petition} has already been granted"
    :petition_too_large(incident, restorable) => {
      "incident {incident} has {reports.days(restorable)} left to restore"
    }
    :correction_already_recorded(id) => "correction {id} is already recorded"
    :month_not_posted(month) => "{month} isn't posted"
    :petition_not_granted(incident, petition) => {
      "petition {petition} wasn't granted for incident {incident}"
    }
    :nothing_changed => "the correction changes nothing"
    :month_too_low(month, lowest) => too_low("{month}", lowest)
    :petition_too_low(petition, lowest) => too_low("petition {petition}", lowest)
    :incident_dismissed(incident) => "incident {incident} was dismissed"
    :hearing_too_low(incident, lowest) => {
      "incident {incident} can't go below {reports.days(lowest)}, since a petition restored them"
    }
    :hearing_too_high(incident, highest) => {
      most = reports.days(highest)
      "incident {incident} can't go above {most}, or vested credit would be overdrawn"
    }
    :forfeiture_outside_sentence(incident, date) => {
      "the hearing of incident {incident} on {date} is outside the sentence"
    }
  }
}

fn too_low(what: Str, lowest: Int) -> Text {
  "{what} can't go below {reports.days(lowest)}, since a hearing took them"
}

internal fn bad_roster(mistake: BadRoster) -> Text {
  match mistake {
    :bad_line(number) => "line {number} of the roster isn't a prisoner and a number of days"
    :listed_twice(number, prisoner) => "line {number} of the roster lists {prisoner} again"
    :empty => "the roster lists nobody"
  }
}

internal fn store_failure(failure: Failure) -> Text {
  match failure {
    :no_ledger => "that folder has no ledger. Create one with init"
    :ledger_exists => "that folder already has a ledger"
    :ledger_differs => "that folder already has a ledger. {command_differs}"
    :folder_not_private =>
      "other users can write to that folder. Name a new one, or make it private"
    :file_lost => "one of the ledger's files is missing. Restore the folder from a backup"
    :emptied => "the ledger's files are empty. Restore the folder from a backup"
    :not_repaired => "the disk has no room to repair the ledger. Free some, and try again"
    :not_saved(reason) => "nothing was recorded, because the disk refused it: {reason}"
    :unconfirmed => "the disk didn't confirm the entry. Run the same command again to be sure of it"
  }
}
