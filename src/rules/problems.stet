// The rules that an event or a correction can break.
pub module

import time { Date, YearMonth }
import ./ids { Id }

pub type Problem =
  // Only a new event can have these.
  | month_already_posted(YearMonth)
  | new_hearing_outside_sentence(Date)  // whatever its outcome would be
  | incident_already_heard(Id)
  | forfeiture_too_large
  | petition_not_after_hearing(hearing: Date)
  | petition_already_granted(Id)

  // A new event or a correction can have these.
  | month_outside_sentence(YearMonth)
  | credit_exceeds_sentence
  | month_after_release(month: YearMonth, earnable: Int)
  | incident_not_heard(Id)
  | petition_too_large(incident: Id, restorable: Int)

  // Only a correction can have these.
  | correction_already_recorded(Id)
  | month_not_posted(YearMonth)
  | petition_not_granted(incident: Id, petition: Id)
  | incident_dismissed(Id)
  | nothing_changed
  | month_too_low(month: YearMonth, lowest: Int)
  | petition_too_low(petition: Id, lowest: Int)
  | hearing_too_low(incident: Id, lowest: Int)
  | hearing_too_high(incident: Id, highest: Int)

  // The correction would leave a recorded hearing taking days on a date outside the sentence.
  | forfeiture_outside_sentence(incident: Id, date: Date)
