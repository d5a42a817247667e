// Corrections, which put a figure right and leave the mistake on the record.
pub module

import time { Date, YearMonth }
import ./events { Days, Event, Hearing, Petition, PostedMonth, Sentence }
import ./ids { Id }

// Something that can be corrected, with its value.
pub type Figure =
  | month(month: YearMonth, days: Days)
  | petition(incident: Id, petition: Id, days: Days)
  | hearing(incident: Id, days: Days)
  | sentence(Sentence)

// What an officer gives, and the log stores. `recorded` is the day that it was entered. The figure
// counts from its original entry's dates.
pub data Correction { id: Id, recorded: Date, figure: Figure }

// A correction as an account keeps it, with the figure that stood just before it. It isn't stored,
// since replaying the log works it out again.
pub data Revision { correction: Correction, replaced: Figure }

pub fn Figure.is_of(self, event: Event) -> Bool {
  match self {
    :month(month, _) => event.is_month(month)
    :petition(incident, petition, _) => event.is_petition_for(incident, petition)
    :hearing(incident, _) => {
      event is :hearing(hearing)
        and hearing.incident == incident
        and hearing.outcome is not :dismissed
    }
    :sentence(_) => false
  }
}

// The event with this figure in place of its own. Any other event is left as it is.
pub fn Figure.put_in(self, event: Event) -> Event {
  match (self, event) {
    (:month(month, days), :month(_)) if @is_of(event) => :month(PostedMonth { month, days })
    (:petition(_, _, days), :petition(granted)) if @is_of(event) => {
      :petition(Petition { ..granted, days })
    }
    (:hearing(_, days), :hearing(hearing))
        if @is_of(event) and hearing.outcome is :imposed(ordered, _) => {
      :hearing(Hearing { ..hearing, outcome: :imposed(ordered, days) })
    }
    else => event
  }
}
