// What an artwork's history records. The team is shown all of each event.
import json { Json }
import ./noes { No }
import ./step { Scope, Version }

pub type Event =
  | artwork_registered
  | member_appointed(Appointment)
  | member_dismissed(Dismissal)
  | region_added(NewRegion)
  | step_proposed(Proposal)
  | step_revised(Proposal)
  | step_handed_over(Handover)
  | step_canceled(Version)
  | consent_given(Version)
  | consent_declined(Version)
  | consent_withdrawn(Version)
  | approval_given(Version)
  | approval_refused(Version)
  | found_compatible(Pair)
  | found_incompatible(Pair)
  | work_begun(Version)
  | work_completed(Outcome)
  | work_stopped(Outcome)

pub Event is Json { tag = :member("type") }

pub data Appointment { name: Text, conservator: Bool, reviewer: Bool }
pub data Dismissal { name: Text }
pub data NewRegion { name: Text }
pub data Proposal { step: Text, revision: Int, scope: Scope }
pub data Handover { step: Text, revision: Int, from: Text, to: Text }
pub data Pair { first: Version, second: Version }
pub data Outcome { step: Text, revision: Int, note: Text }

// The kind of no that this records, if it's one.
pub fn Event.as_no(self) -> No? {
  match self {
    :consent_withdrawn(_) => :withdrawal
    :member_dismissed(_) => :dismissal
    :consent_declined(_) => :decline
    :approval_refused(_) => :refusal
    :found_incompatible(_) => :objection
    :step_canceled(_) => :cancellation
    :artwork_registered
      | :member_appointed(_)
      | :region_added(_)
      | :step_proposed(_)
      | :step_revised(_)
      | :step_handed_over(_)
      | :consent_given(_)
      | :approval_given(_)
      | :found_compatible(_)
      | :work_begun(_)
      | :work_completed(_)
      | :work_stopped(_) => none
  }
}

// The revisions that this is a decision about. It's void once any of them has been replaced.
pub fn Event.decides_on(self) -> List<Version> {
  match self {
    :consent_given(seen)
      | :consent_declined(seen)
      | :consent_withdrawn(seen)
      | :approval_given(seen)
      | :approval_refused(seen) => [seen]
    :found_compatible(pair) | :found_incompatible(pair) => [pair.first, pair.second]
    :artwork_registered
      | :member_appointed(_)
      | :member_dismissed(_)
      | :region_added(_)
      | :step_proposed(_)
      | :step_revised(_)
      | :step_handed_over(_)
      | :step_canceled(_)
      | :work_begun(_)
      | :work_completed(_)
      | :work_stopped(_) => []
  }
}

// `other_bytes` is the size of any text that the change saved, and that its event leaves out.
pub data Entry { at: Moment, by: Text, event: Event, other_bytes: Size = 0 }

const row_overhead = 200
const item_overhead = 100  // for each material or region of a scope, however short it is

// About how many bytes the change takes to store.
pub fn Entry.size(self) -> Size {
  items = match @event {
    :step_proposed(said) | :step_revised(said) =>
      said.scope.materials.size + said.scope.regions.size
    else => 0
  }

  json.encode(@event).size + @other_bytes + row_overhead + items * item_overhead
}
