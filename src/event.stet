// What an artwork's history records. The team is shown all of each event.
import json { Json }
import ./step { Scope }

pub type Event =
  | artwork_registered
  | member_appointed(Appointment)
  | member_dismissed(Dismissal)
  | region_added(NewRegion)
  | step_proposed(Proposal)

pub Event is Json { tag = :member("type") }

pub data Appointment { name: Text, conservator: Bool, reviewer: Bool }
pub data Dismissal { name: Text }
pub data NewRegion { name: Text }
pub data Proposal { step: Text, revision: Int, scope: Scope }

pub data Entry { at: Moment, by: Text, event: Event }
