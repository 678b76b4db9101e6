// The decisions that people make about a step. Like the other changes, each refuses a caller who
// may not make it, and is recorded unless it was already so.
part of state

// Returns the step that someone is deciding about, provided that they saw it as it is now.
fn State.step_as_seen(self, viewer: Viewer, seen: Version) -> Step {
  step = @open_step(viewer, seen.step)
  if step.revision != seen.revision {
    fail error.conflict(
      "That isn't the step's current revision. Read it again.",
      code: "wrong_revision",
    )
  }

  step
}

spec fn State.is_as_seen(self, viewer: Viewer, seen: Version) -> Bool {
  @steps.row((viewer.artwork, seen.step)) is some(step) and step.revision == seen.revision
}

// ## The owner's consent

pub fn State.decide_consent(edit self, edit tx: Tx, viewer: Viewer, seen: Version, consents: Bool) {
  claim if succeeds { (old self).is_as_seen(viewer, seen) }
  claim if succeeds {
    @steps.row((viewer.artwork, seen.step)) is some(now) and (now.consent is :given) == consents
  }

  viewer.check_is_owner()
  step = @step_as_seen(viewer, seen)
  consent: Consent = if consents { :given } else { :declined }
  if step.consent == consent { return }

  @steps.put((viewer.artwork, seen.step), Step { ..step, consent })
  @record(
    edit tx,
    viewer.artwork,
    if consents { :consent_given(seen) } else { :consent_declined(seen) },
  )
}

// This takes no revision, so that nothing which happens to the step can get in the owner's way.
pub fn State.withdraw_consent(edit self, edit tx: Tx, viewer: Viewer, id: Str) {
  claim succeeds == (viewer.is_owner and (old @steps).has((viewer.artwork, id)))
  claim if succeeds {
    @steps.row((viewer.artwork, id)) is some(now) and now.consent != :given
  }

  viewer.check_is_owner()
  step = @step(viewer, id)
  if step.consent != :given { return }

  @steps.put((viewer.artwork, id), Step { ..step, consent: :withdrawn })
  @record(edit tx, viewer.artwork, :consent_withdrawn(Version {
    step: id,
    revision: step.revision,
  }))
}

// ## Reviews

pub fn State.decide_approval(
  edit self,
  edit tx: Tx,
  viewer: Viewer,
  seen: Version,
  approves: Bool,
) {
  claim if succeeds { (old self).is_as_seen(viewer, seen) }

  viewer.check_is_reviewer()
  var step = @step_as_seen(viewer, seen)
  if viewer.is_owner or viewer.person == step.proposer {
    fail error.forbidden(
      "The reviewer can't be the artwork's owner or the step's proposer.",
      code: "not_independent",
    )
  }

  if step.scope.is_reversible {
    fail error.conflict("A reversible step needs no approval.", code: "reversible")
  }

  if step.approvals.answers.get(viewer.person) == approves { return }

  step.approvals.answers[viewer.person] = approves
  @steps.put((viewer.artwork, seen.step), step)
  @record(
    edit tx,
    viewer.artwork,
    if approves { :approval_given(seen) } else { :approval_refused(seen) },
  )
}

pub fn State.decide_compatibility(
  edit self,
  edit tx: Tx,
  viewer: Viewer,
  seen: Pair,
  are_compatible: Bool,
) {
  claim if succeeds {
    (old self).is_as_seen(viewer, seen.first) and (old self).is_as_seen(viewer, seen.second)
  }

  viewer.check_is_reviewer()
  (first, second) = (@step_as_seen(viewer, seen.first), @step_as_seen(viewer, seen.second))
  if seen.first.step == seen.second.step or not first.scope.overlaps(second.scope) {
    fail error.conflict("Those aren't two steps that share a region.", code: "no_overlap")
  }

  var verdicts = @compatibility_of(viewer, seen.first, seen.second)
  if verdicts.answers.get(viewer.person) == are_compatible { return }

  verdicts.answers[viewer.person] = are_compatible
  @compatibility.put(pair_key(viewer.artwork, seen.first, seen.second), verdicts)
  @record(
    edit tx,
    viewer.artwork,
    if are_compatible { :found_compatible(seen) } else { :found_incompatible(seen) },
  )
}
