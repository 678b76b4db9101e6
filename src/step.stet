// A treatment step, and what has been decided about it.
import json { Json }
import ./verdicts { Verdicts }
import ./words { Description, Name }

pub type Method = Description where not it.is_blank(), "can't be blank"
pub type Materials = List<Name> where it.size <= 50, "must have at most 50 materials"
pub type Regions = Set<Name> where 1 <= it.size <= 100, "must have 1 to 100 regions"

// All that a conservator says about a step, and so all that anyone agrees to. No field has a
// default, since a step mustn't pass for reversible because a client left that out.
pub data Scope { method: Method, materials: Materials, regions: Regions, is_reversible: Bool }
pub Scope is Json { is_reversible as "reversible" }

pub fn Scope.overlaps(self, other: Scope) -> Bool { @regions.has_any(other.regions) }

// One revision of one step, which is what a decision is about.
pub data Version is Json { step: Text, revision: Int }
pub Version is Ordered

pub type Consent = pending | given | declined | withdrawn

// What was done, in the words of whoever ended the work.
pub type Note = Description where not it.is_blank(), "can't be blank"

pub data Work { begun_by: Text, begun_at: Moment, ending: Ending? = none }
pub data Ending { by: Text, at: Moment, entry: Int, is_completed: Bool, note: Note }

// `proposal_entry` and an ending's `entry` are numbers in the artwork's history, which unlike the
// clock never goes back. A step that was saved before work was recorded has 0, which is rightly
// before every ending.
//
// `proposer` is whoever has the step now, and `is_inherited` says that they haven't revised it
// since it was handed to them. `earlier_authors` has everyone who wrote a revision before a
// handover.
pub data Step {
  proposer: Text,
  scope: Scope,
  revision: Int = 1,
  consent: Consent = :pending,
  approvals: Verdicts = Verdicts {},
  is_canceled: Bool = false,
  was_revised_over_refusal: Bool = false,
  proposal_entry: Int = 0,
  work: Work? = none,
  is_inherited: Bool = false,
  earlier_authors: Set<Text> = Set(),
}

pub fn Step.handed_to(self, successor: Str) -> Step {
  var step = Step { ..self, proposer: successor, is_inherited: true }
  if not @is_inherited { step.earlier_authors.add(@proposer) }
  step
}

pub fn Step.has_begun(self) -> Bool { @work is not none }
pub fn Step.has_ended(self) -> Bool { @work?.ending is not none }
pub fn Step.is_open(self) -> Bool { not @is_canceled and not @has_ended() }

pub fn Step.ended_before_proposal_of(self, other: Step) -> Bool {
  @work?.ending is some(ending) and ending.entry < other.proposal_entry
}

pub type Stage = proposed | canceled | under_way | completed | stopped

pub fn Step.stage(self) -> Stage {
  if @is_canceled { return :canceled }

  work = @work else return :proposed
  ending = work.ending else return :under_way
  if ending.is_completed { :completed } else { :stopped }
}

// Its proposer says whether a step is reversible, so that mustn't get round a reviewer's refusal.
pub fn Step.needs_approval(self) -> Bool { not @scope.is_reversible or @was_revised_over_refusal }

// Someone who approved a step and was then handed it isn't a second opinion while they have it.
pub fn Step.awaits_approval(self) -> Bool {
  @needs_approval() and (@approvals.have_a_no() or not @approvals.have_a_yes_besides(@proposer))
}
