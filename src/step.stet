// A treatment step, and what has been decided about it.
import json { Json }
import ./verdicts { Verdicts }
import ./words { Description, Name }

pub type Method = Description where not it.is_blank(), "can't be blank"
pub type Materials = List<Name> where it.size <= 50, "must have at most 50 materials"
pub type Regions = Set<Name> where 1 <= it.size <= 100, "must have 1 to 100 regions"

// All that a conservator says about a step, and so all that anyone agrees to. No field has a
// default, since a step mustn't pass for reversible because a client left that out.
pub data Scope { method: Method, materials: Materials, regions: Regions, is_reversible: Bool }
pub Scope is Json { is_reversible as "reversible" }

pub fn Scope.overlaps(self, other: Scope) -> Bool { @regions.has_any(other.regions) }

// One revision of one step, which is what a decision is about.
pub data Version is Json { step: Text, revision: Int }
pub Version is Ordered

pub type Consent = pending | given | declined | withdrawn

// What was done, in the words of whoever ended the work.
pub type Note = Description where not it.is_blank(), "can't be blank"

pub data Work { begun_by: Text, begun_at: Moment, ending: Ending? = none }
pub data Ending { by: Text, at: Moment, entry: Int, is_completed: Bool, note: Note }

// `proposal_entry` and an ending's `entry` are numbers in the artwork's history, which unlike the
// clock never goes back. A step that was saved before work was recorded has 0, which is rightly
// before every ending.
//
// `proposer` is whoever has the step now, who may have written none of it. To ask who wrote it, use
// `was_written_by` and not the last two fields.
pub data Step {
  proposer: Text,
  scope: Scope,
  revision: Int = 1,
  consent: Consent = :pending,
  approvals: Verdicts = Verdicts {},
  is_canceled: Bool = false,
  was_revised_over_refusal: Bool = false,
  proposal_entry: Int = 0,
  work: Work? = none,
  is_inherited: Bool = false,  // Its proposer hasn't revised it since it was handed to them.
  earlier_authors: Set<Text> = Set(),  // those who wrote a revision before the last handover
}

// ## Who wrote it
// Only its proposer can revise a step, so it just has to note each author as they hand it on.

// Whether this person proposed the step, or wrote any revision of it.
pub fn Step.was_written_by(self, person: Str) -> Bool {
  @earlier_authors.has(person) or (person == @proposer and not @is_inherited)
}

// Whether this person can give a second opinion on the step, provided that they aren't its owner.
pub fn Step.is_independent_of(self, person: Str) -> Bool {
  person != @proposer and not @was_written_by(person)
}

pub fn Step.handed_to(self, successor: Str) -> Step {
  var step = Step { ..self, proposer: successor, is_inherited: true }
  if @was_written_by(@proposer) { step.earlier_authors.add(@proposer) }
  step
}

// The next revision, which its proposer has written and nobody has decided on.
pub fn Step.revised_to(self, scope: Scope) -> Step {
  Step {
    proposer: @proposer,
    scope,
    revision: @revision + 1,
    was_revised_over_refusal: @was_revised_over_refusal or @approvals.have_a_no(),
    proposal_entry: @proposal_entry,
    work: none,
    is_inherited: false,
    earlier_authors: @earlier_authors,
  }
}

// ## How far it has got

pub fn Step.has_begun(self) -> Bool { @work is not none }
pub fn Step.has_ended(self) -> Bool { @work?.ending is not none }
pub fn Step.is_open(self) -> Bool { not @is_canceled and not @has_ended() }

pub fn Step.ended_before_proposal_of(self, other: Step) -> Bool {
  @work?.ending is some(ending) and ending.entry < other.proposal_entry
}

pub type Stage = proposed | canceled | under_way | completed | stopped

pub fn Step.stage(self) -> Stage {
  if @is_canceled { return :canceled }

  work = @work else return :proposed
  ending = work.ending else return :under_way
  if ending.is_completed { :completed } else { :stopped }
}

// ## Approval

// Its proposer says whether a step is reversible, so that mustn't get round a reviewer's refusal.
pub fn Step.needs_approval(self) -> Bool { not @scope.is_reversible or @was_revised_over_refusal }

// Someone who approved a step and was then handed it isn't a second opinion while they have it.
pub fn Step.awaits_approval(self) -> Bool {
  @needs_approval() and (@approvals.have_a_no() or not @approvals.have_a_yes_besides(@proposer))
}
