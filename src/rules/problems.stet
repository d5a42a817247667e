// The rules that an event or a correction can break.
pub module

import time { Date, YearMonth }
import ./ids { Id }

// Why an event or a correction can't be added to an account.
pub type Problem =
  | month_outside_sentence(YearMonth)
  | month_already_posted(YearMonth)
  | credit_exceeds_sentence
  | month_after_release(month: YearMonth, earnable: Int)
  | hearing_outside_sentence(Date)
  | incident_already_heard(Id)
  | forfeiture_too_large
  | incident_not_heard(Id)
  | petition_not_after_hearing(hearing: Date)
  | petition_already_granted(Id)
  | restoration_too_large(incident: Id, restorable: Int)
  | correction_already_recorded(Id)
  | month_not_posted(YearMonth)
  | petition_not_granted(incident: Id, petition: Id)
  | nothing_changed
  | month_too_low(month: YearMonth, lowest: Int)
  | petition_too_low(petition: Id, lowest: Int)
  | incident_dismissed(Id)
  | hearing_too_low(incident: Id, lowest: Int)
  | hearing_too_high(incident: Id, highest: Int)
  | hearing_left_out(incident: Id, date: Date)
