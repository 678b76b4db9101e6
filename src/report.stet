// What the service says about a step.
import json { Json }
import ./state { State, Viewer }
import ./step { Consent, Scope }

pub type Status = cleared | waiting | declined

pub data WaitingFor { owner_consent: Bool }

pub data StepReport is Json {
  id: Text,
  revision: Int,
  proposed_by: Text,
  scope: Scope,
  consent: Consent,
  status: Status,
  waiting_for: WaitingFor,
}

pub fn StepReport.new(state: State, viewer: Viewer, id: Str) -> StepReport {
  claim if succeeds { (result.status == :cleared) == state.may_begin(viewer, id) }

  step = state.step(viewer, id)
  needs = state.needs(viewer, id, step)
  StepReport {
    id,
    revision: step.revision,
    proposed_by: state.name_of(step.proposer),
    scope: step.scope,
    consent: step.consent,
    status: if needs.are_met() {
      :cleared
    } else if step.consent == :declined {
      :declined
    } else {
      :waiting
    },
    waiting_for: WaitingFor { owner_consent: needs.consent },
  }
}
