// What an artwork's history records. The team is shown all of each event.
import json { Json }

pub type Event =
  | artwork_registered
  | member_appointed(Appointment)
  | member_dismissed(Dismissal)
  | region_added(NewRegion)

pub Event is Json { tag = :member("type") }

pub data Appointment { name: Text, conservator: Bool, reviewer: Bool }
pub data Dismissal { name: Text }
pub data NewRegion { name: Text }

pub data Entry { at: Moment, by: Text, event: Event }
