// The decisions that people make about a step.
part of state

// ## The owner's consent

pub fn State.decide_consent(edit self, edit tx: Tx, viewer: Viewer, seen: Version, consents: Bool) {
  claim if succeeds { (old self).may_consent(viewer, seen) }
  claim if (old self).may_consent(viewer, seen)
      and (not consents or (old self).is_within_quota(tx.user_id)) {
    succeeds
  }

  // The answer that's saved is the one that was sent, and nothing else is decided.
  claim if succeeds {
    (old @steps).row((viewer.artwork, seen.step)) is some(was)
      and @steps.row((viewer.artwork, seen.step))
        == Step { ..was, consent: if consents { :given } else { :declined } }
      and @changes_only_step(old self, viewer, seen.step)
  }

  // Only a no that stops something gets the room that a nearly full store keeps back.
  claim if succeeds {
    (saved_state.Tx.allow_when_full called)
      == (not consents and (old self).consent_to(viewer.artwork, seen.step) == :given)
  }

  viewer.check_is_owner()
  step = @open_step_as_seen(viewer, seen)
  consent: Consent = if consents { :given } else { :declined }
  if step.consent == consent { return }

  @steps.put((viewer.artwork, seen.step), Step { ..step, consent })
  @record(
    edit tx,
    viewer.artwork,
    if consents { :consent_given(seen) } else { :consent_declined(seen) },
    is_against_a_yes: not consents and step.consent == :given,
  )
}

// This takes no revision, so that nothing which happens to the step can get in the owner's way.
pub fn State.withdraw_consent(edit self, edit tx: Tx, viewer: Viewer, id: Str) {
  claim succeeds == (viewer.is_owner and (old @steps).has((viewer.artwork, id)))
  claim if succeeds {
    (old @steps).row((viewer.artwork, id)) is some(was)
      and @steps.row((viewer.artwork, id))
        == Step { ..was, consent: if was.consent is :given { :withdrawn } else { was.consent } }
      and @changes_only_step(old self, viewer, id)
  }

  // A store that's nearly full refuses any change that doesn't ask for its reserve.
  claim if succeeds {
    (saved_state.Tx.allow_when_full called) == ((old self).consent_to(viewer.artwork, id) == :given)
  }

  viewer.check_is_owner()
  step = @step(viewer, id)
  if step.consent != :given { return }

  @steps.put((viewer.artwork, id), Step { ..step, consent: :withdrawn })
  withdrawn = Event.consent_withdrawn(Version { step: id, revision: step.revision })
  @record(edit tx, viewer.artwork, withdrawn)
}

// ## Reviews

pub fn State.decide_approval(
  edit self,
  edit tx: Tx,
  viewer: Viewer,
  seen: Version,
  approves: Bool,
) {
  claim if succeeds { (old self).may_approve(viewer, seen) }
  claim if (old self).may_approve(viewer, seen)
      and (not approves or (old self).is_within_quota(tx.user_id)) {
    succeeds
  }

  // The answer that's saved is the one that was sent, and nothing else is decided.
  claim if succeeds {
    (old @steps).row((viewer.artwork, seen.step)) is some(was)
      and @steps.row((viewer.artwork, seen.step)) is some(now)
      and now == Step { ..was, approvals: now.approvals }
      and takes_answer(was.approvals, now.approvals, viewer.person, approves)
      and @changes_only_step(old self, viewer, seen.step)
  }

  // Only a no that stops something gets the room that a nearly full store keeps back.
  claim if succeeds and (old @steps).row((viewer.artwork, seen.step)) is some(was) {
    (saved_state.Tx.allow_when_full called) == opposes_a_yes(was.approvals, viewer.person, approves)
  }

  viewer.check_is_reviewer()
  var step = @open_step_as_seen(viewer, seen)
  viewer.check_is_independent(step)
  if not step.needs_approval() {
    fail error.conflict("A reversible step needs no approval.", code: "reversible")
  }

  if step.approvals.answers.get(viewer.person) == approves { return }

  is_against_a_yes = not approves and step.approvals.have_a_yes()
  step.approvals.answers[viewer.person] = approves
  @steps.put((viewer.artwork, seen.step), step)
  @record(
    edit tx,
    viewer.artwork,
    if approves { :approval_given(seen) } else { :approval_refused(seen) },
    is_against_a_yes: is_against_a_yes,
  )
}

pub fn State.decide_compatibility(
  edit self,
  edit tx: Tx,
  viewer: Viewer,
  seen: Pair,
  are_compatible: Bool,
) {
  claim succeeds
    == ((old self).may_compare(viewer, seen)
      and ((old self).is_within_quota(tx.user_id)
        or (old self).reviews_of(viewer, seen).answers.get(viewer.person) == are_compatible
        or opposes_a_yes((old self).reviews_of(viewer, seen), viewer.person, are_compatible)))

  // The answer that's saved is the one that was sent, and nothing else is decided.
  claim if succeeds {
    key = review_key(viewer.artwork, seen)
    was = (old self).reviews_of(viewer, seen)
    @compatibility.row(key) is some(now)
      and takes_answer(was, now, viewer.person, are_compatible)
      and identical(@steps, old @steps)
      and every other: PairKey {
        if other != key {
          identical(@compatibility.row(other), (old @compatibility).row(other))
        }
      }
  }

  // Only a no that stops something gets the room that a nearly full store keeps back.
  claim if succeeds {
    (saved_state.Tx.allow_when_full called)
      == opposes_a_yes((old self).reviews_of(viewer, seen), viewer.person, are_compatible)
  }

  viewer.check_is_reviewer()
  (first, second) = (@step_as_seen(viewer, seen.first), @step_as_seen(viewer, seen.second))
  if seen.first.step == seen.second.step or not first.scope.overlaps(second.scope) {
    fail error.conflict("Those aren't two steps that share a region.", code: "no_overlap")
  }

  if first.has_ended() and second.has_ended() {
    fail error.conflict("Work on both steps has ended.", code: "ended")
  }

  if first.ended_before_proposal_of(second) or second.ended_before_proposal_of(first) {
    fail error.conflict("One step ended before the other was proposed.", code: "ended")
  }

  var verdicts = @compatibility_of(viewer, seen.first, seen.second)
  if verdicts.answers.get(viewer.person) == are_compatible { return }

  is_against_a_yes = not are_compatible and verdicts.have_a_yes()
  verdicts.answers[viewer.person] = are_compatible
  @compatibility.put(pair_key(viewer.artwork, seen.first, seen.second), verdicts)
  @record(
    edit tx,
    viewer.artwork,
    if are_compatible { :found_compatible(seen) } else { :found_incompatible(seen) },
    is_against_a_yes: is_against_a_yes,
  )
}

// ## Terms for the claims above

// Whether `seen` is the current revision of a step that hasn't been canceled.
spec fn State.is_as_seen(self, viewer: Viewer, seen: Version) -> Bool {
  @steps.row((viewer.artwork, seen.step)) is some(step)
    and step.revision == seen.revision
    and not step.is_canceled
}

spec fn State.may_consent(self, viewer: Viewer, seen: Version) -> Bool {
  viewer.is_owner
    and @is_as_seen(viewer, seen)
    and @steps.row((viewer.artwork, seen.step))?.work?.ending is none
}

spec fn State.may_approve(self, viewer: Viewer, seen: Version) -> Bool {
  viewer.seat.is_reviewer
    and not viewer.is_owner
    and @is_as_seen(viewer, seen)
    and @steps.row((viewer.artwork, seen.step)) is some(step)
    and step.proposer != viewer.person
    and not step.earlier_authors.has(viewer.person)
    and step.work?.ending is none
    and is_under_review(step)
}

spec fn State.may_compare(self, viewer: Viewer, seen: Pair) -> Bool {
  viewer.seat.is_reviewer
    and @is_as_seen(viewer, seen.first)
    and @is_as_seen(viewer, seen.second)
    and seen.first.step != seen.second.step
    and @steps.row((viewer.artwork, seen.first.step)) is some(first)
    and @steps.row((viewer.artwork, seen.second.step)) is some(second)
    and (first.work?.ending is none or second.work?.ending is none)
    and not came_after(first, second)
    and not came_after(second, first)
    and any region in first.scope.regions { second.scope.regions.has(region) }
}

// Whether `now` is `was` with this reviewer's answer, and everyone else's as it was.
spec fn takes_answer(was: Verdicts, now: Verdicts, reviewer: Str, answer: Bool) -> Bool {
  now.answers.get(reviewer) == answer and every other: Text {
    if other != reviewer { now.answers.get(other) == was.answers.get(other) }
  }
}

// Whether this is a new no, on a question where someone's yes is in force.
spec fn opposes_a_yes(was: Verdicts, reviewer: Str, answer: Bool) -> Bool {
  not answer and was.answers.get(reviewer) != false and any _, is_yes in was.answers { is_yes }
}

spec fn State.reviews_of(self, viewer: Viewer, pair: Pair) -> Verdicts {
  @compatibility.row(review_key(viewer.artwork, pair)) else Verdicts {}
}

// Where `holds_up` looks for the reviews of two steps.
spec fn review_key(artwork: Str, pair: Pair) -> PairKey {
  Pair { first, second } = pair
  if first.step < second.step { (artwork, first, second) } else { (artwork, second, first) }
}
