// Whether a step may begin. That's worked out on each request and never stored, so it can't be
// stale.
part of state

// What a step still needs.
pub data Needs { consent: Bool, approval: Bool }

pub fn Needs.are_met(self) -> Bool { not @consent and not @approval }

pub fn State.needs(self, _viewer: Viewer, _id: Str, step: Step) -> Needs {
  Needs {
    consent: step.consent != :given,
    approval: not step.scope.is_reversible and not step.approvals.are_in_favor(),
  }
}

// ## The same in the spec's words
// Only claims use these. They share nothing with the code above, so that one slip can't change
// both.

pub spec fn State.may_begin(self, viewer: Viewer, id: Str) -> Bool {
  @steps.row((viewer.artwork, id)) is some(step)
    and step.consent is :given
    and (step.scope.is_reversible or has_yes_and_no_objection(step.approvals))
}

spec fn has_yes_and_no_objection(verdicts: Verdicts) -> Bool {
  (any _, answer in verdicts.answers { answer })
    and not (any _, answer in verdicts.answers { not answer })
}
