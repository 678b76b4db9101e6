// What the service says about a step.
import json { Json }
import ./state { is_under_way, lacks_approval, Needs, State, Viewer }
import ./step { Consent, Scope, Stage, Step, Version, Work }
import ./verdicts { Verdicts }

pub type Status =
  | cleared
  | waiting
  | declined
  | canceled
  | in_progress
  | halted
  | completed
  | stopped

// Another step that shares a region. `reviews` says who has found the two compatible, and who
// hasn't.
pub data Overlap { step: Text, revision: Int, reviews: Map<Text, Bool> }

pub data WaitingFor {
  owner_consent: Bool,
  reviewer_approval: Bool,
  compatibility_with: List<Overlap>,
}

spec fn WaitingFor.names_overlap(self, other: Version) -> Bool {
  any overlap in @compatibility_with {
    overlap.step == other.step and overlap.revision == other.revision
  }
}

// The last three are left out until the work has ended.
pub data WorkReport {
  begun_by: Text,
  begun_at: Moment,
  ended_by: Text?,
  ended_at: Moment?,
  note: Text?,
}

pub data StepReport is Json {
  id: Text,
  revision: Int,
  proposed_by: Text,
  scope: Scope,
  consent: Consent,
  approvals: Map<Text, Bool>,  // by the reviewer's name
  status: Status,
  waiting_for: WaitingFor?,  // left out for a canceled or ended step
  work: WorkReport?,         // left out until it has begun
}

pub fn StepReport.new(state: State, viewer: Viewer, id: Str) -> StepReport {
  claim succeeds == (state.saved_step(viewer, id) is not none)
  claim if succeeds { (result.status == :cleared) == state.may_begin(viewer, id) }
  claim if succeeds {
    (result.status == :in_progress) == state.may_go_on(viewer, id)
  }

  // The scope that someone is shown is that of the revision which they'll name in their decision.
  claim if succeeds and state.saved_step(viewer, id) is some(saved) {
    result.id == id
      and result.revision == saved.revision
      and result.proposed_by == state.name_of(saved.proposer)
      and result.scope == saved.scope
      and result.consent == saved.consent
      and (result.status == :canceled) == saved.is_canceled
      and (result.status == :declined)
        == (not saved.is_canceled and saved.work is none and saved.consent is :declined)
      and (result.status == :halted) == (is_under_way(saved) and not state.may_go_on(viewer, id))
      and (result.status == :completed)
        == (not saved.is_canceled and saved.work?.ending?.is_completed == true)
      and (result.status == :stopped)
        == (not saved.is_canceled and saved.work?.ending?.is_completed == false)
      and (result.waiting_for is none) == (saved.is_canceled or saved.work?.ending is not none)
  }

  // The work is shown as it was saved.
  claim if succeeds and state.saved_step(viewer, id) is some(saved) {
    result.work?.begun_at == saved.work?.begun_at
      and result.work?.ended_at == saved.work?.ending?.at
      and result.work?.note == saved.work?.ending?.note
  }

  // The quick test that a list uses agrees with the report.
  claim if succeeds and state.saved_step(viewer, id) is some(saved) {
    every wanted: Status {
      has_status(state, viewer, id, saved, wanted) == (result.status == wanted)
    }
  }

  // It lists all that the step lacks, and nothing else.
  claim if succeeds
      and state.saved_step(viewer, id) is some(saved)
      and result.waiting_for is some(listed) {
    listed.owner_consent == (saved.consent is not :given)
      and listed.reviewer_approval == lacks_approval(saved)
      and every other: Version {
        listed.names_overlap(other) == state.holds_up(viewer, other, id, saved)
      }
  }

  // Nobody is left waiting without being told what for, or told to wait for a cleared step.
  claim if succeeds and result.waiting_for is some(listed) {
    (result.status is :cleared | :in_progress)
      == (not listed.owner_consent
        and not listed.reviewer_approval
        and listed.compatibility_with.is_empty())
  }

  step = state.step(viewer, id)
  needs: Needs? = if step.is_open() { state.needs(viewer, id, step) } else { none }
  StepReport {
    id,
    revision: step.revision,
    proposed_by: state.name_of(step.proposer),
    scope: step.scope,
    consent: step.consent,
    approvals: by_name(state, step.approvals),
    status: status(step.stage(), step.consent, needs is some(found) and found.are_met()),
    waiting_for: needs.map(found => {
      waiting_for(state, viewer, Version { step: id, revision: step.revision }, found)
    }),
    work: step.work.map(work => work_report(state, work)),
  }
}

table status(stage: Stage, consent: Consent, has_all_it_needs: Bool) -> Status {
  :canceled  | _         | _     => :canceled
  :proposed  | :declined | _     => :declined
  :proposed  | _         | true  => :cleared
  :proposed  | _         | false => :waiting
  :under_way | _         | true  => :in_progress
  :under_way | _         | false => :halted
  :completed | _         | _     => :completed
  :stopped   | _         | _     => :stopped
}

// Much quicker than making the step's report. It only asks what the step lacks if that matters.
pub fn has_status(state: State, viewer: Viewer, id: Str, step: Step, wanted: Status) -> Bool {
  fits_with_all = status(step.stage(), step.consent, true) == wanted
  fits_without = status(step.stage(), step.consent, false) == wanted
  if fits_with_all == fits_without { return fits_with_all }

  if state.has_all_it_needs(viewer, id, step) { fits_with_all } else { fits_without }
}

fn work_report(state: State, work: Work) -> WorkReport {
  WorkReport {
    begun_by: state.name_of(work.begun_by),
    begun_at: work.begun_at,
    ended_by: work.ending.map(ending => state.name_of(ending.by)),
    ended_at: work.ending?.at,
    note: work.ending?.note,
  }
}

fn waiting_for(state: State, viewer: Viewer, own: Version, needs: Needs) -> WaitingFor {
  overlaps = needs.compatibility.map(other => {
    reviews = by_name(state, state.compatibility_of(viewer, own, other))
    Overlap { step: other.step, revision: other.revision, reviews }
  })

  WaitingFor {
    owner_consent: needs.consent,
    reviewer_approval: needs.approval,
    compatibility_with: overlaps,
  }
}

fn by_name(state: State, verdicts: Verdicts) -> Map<Text, Bool> {
  Map.of_pairs(verdicts.answers.map((reviewer, is_yes) => (state.name_of(reviewer), is_yes)))
}
