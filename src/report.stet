// What the service says about a step.
import json { Json }
import ./state { State, Viewer }
import ./step { Scope }

pub data StepReport is Json { id: Text, revision: Int, proposed_by: Text, scope: Scope }

pub fn StepReport.new(state: State, viewer: Viewer, id: Str) -> StepReport {
  step = state.step(viewer, id)
  StepReport {
    id,
    revision: step.revision,
    proposed_by: state.name_of(step.proposer),
    scope: step.scope,
  }
}
