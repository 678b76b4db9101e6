// Proposing a step, and what can happen to the proposal until work begins.
part of state

// A step's report looks at each of the other open ones.
const max_open_steps = 1_000

// Returns the new step's id.
pub fn State.propose(edit self, edit tx: Tx, viewer: Viewer, sent: Scope) -> Text {
  claim succeeds
    == (viewer.seat.is_conservator
      and (old self).knows_regions(viewer, sent)
      and (old @steps).count_by(it => it.open, viewer.artwork) < 1_000
      and (old self).is_within_quota(tx.user_id))

  // A new step has the scope that was sent, and nothing has been decided about it.
  claim if succeeds {
    @steps.row((viewer.artwork, result)) is some(now)
      and now == Step {
        proposer: viewer.person,
        scope: now.scope,
        proposal_entry: (old self).next_number(viewer.artwork),
      }
      and @is_as_sent(viewer, now.scope, sent)
      and @changes_only_step(old self, viewer, result)
  }

  // No step that has already ended holds it up.
  claim if succeeds
      and (old self).has_no_early_entries()
      and @steps.row((viewer.artwork, result)) is some(now) {
    every other: Version {
      if (old @steps).row((viewer.artwork, other.step))?.work?.ending is not none {
        not @holds_up(viewer, other, result, now)
      }
    }
  }

  claim saved_state.Tx.allow_when_full never called

  viewer.check_is_conservator()
  if @steps.count_by(it => it.open, viewer.artwork) >= max_open_steps {
    fail error.conflict(
      "The artwork has too many steps. Cancel or end one first.",
      code: "too_many_steps",
    )
  }

  step = Step {
    proposer: viewer.person,
    scope: @with_known_regions(viewer, sent),
    proposal_entry: @next_entry(viewer.artwork),
  }

  id = tx.new_id()
  @steps.insert((viewer.artwork, id), step)
  @record(edit tx, viewer.artwork, :step_proposed(Proposal {
    step: id,
    revision: 1,
    scope: step.scope,
  }))

  id
}

// Only the proposer may revise a step, so a handover knows who has shaped it and mustn't approve
// it. Going back to an earlier scope makes a new revision too, so a void decision never counts
// again.
pub fn State.revise(edit self, edit tx: Tx, viewer: Viewer, id: Str, sent: Scope) {
  // Its proposer can revise an open step that hasn't begun, and it then has the scope that was
  // sent.
  claim if succeeds { (old self).may_revise(viewer, id, sent) }
  claim if (old self).may_revise(viewer, id, sent) and (old self).is_within_quota(tx.user_id) {
    succeeds
  }

  claim if succeeds {
    @steps.row((viewer.artwork, id)) is some(now)
      and @is_as_sent(viewer, now.scope, sent)
      and @changes_only_step(old self, viewer, id)
  }

  // A step that has been revised isn't cleared, and no compatibility review counts for it.
  claim if succeeds
      and (old @steps).row((viewer.artwork, id)) is some(was)
      and @steps.row((viewer.artwork, id)) is some(now)
      and now.scope != was.scope {
    not @may_begin(viewer, id)
      and if (old self).has_no_early_reviews() { @is_unreviewed(viewer.artwork, id, now.revision) }
  }

  claim saved_state.Tx.allow_when_full never called

  viewer.check_is_conservator()
  step = @uncanceled_step(viewer, id)
  if step.proposer != viewer.person {
    fail error.forbidden("Only the step's proposer can revise it.", code: "not_proposer")
  }

  check_has_not_begun(step)
  scope = @with_known_regions(viewer, sent)
  if scope == step.scope { return }

  revised = step.revised_to(scope)
  proposal = Proposal { step: id, revision: revised.revision, scope }
  @steps.put((viewer.artwork, id), revised)
  @record(edit tx, viewer.artwork, :step_revised(proposal))
}

// Puts a conservator in the proposer's place. `person` is none for a name that has no account.
pub fn State.hand_over(edit self, edit tx: Tx, viewer: Viewer, id: Str, person: Text?) {
  claim succeeds
    == (viewer.is_owner
      and (old @steps).row((viewer.artwork, id)) is some(was)
      and not was.is_canceled
      and was.work is none
      and person is some(named)
      and (old @seats).row((viewer.artwork, named))?.is_conservator == true
      and (named == was.proposer or (old self).is_within_quota(tx.user_id)))

  // The person who was named has the step, and nothing that was decided about it changes.
  claim if succeeds {
    (old @steps).row((viewer.artwork, id)) is some(was)
      and @steps.row((viewer.artwork, id)) is some(now)
      and person == now.proposer
      and now == Step {
        ..was,
        proposer: now.proposer,
        is_inherited: now.is_inherited,
        earlier_authors: now.earlier_authors,
      }
      and @changes_only_step(old self, viewer, id)
  }

  // No step loses its clearance, unless it's this one and its new proposer had approved it.
  claim if succeeds and person is some(named) {
    every any_id: Text {
      if (old self).may_begin(viewer, any_id) and not @may_begin(viewer, any_id) {
        any_id == id
          and @steps.row((viewer.artwork, id)) is some(now)
          and now.approvals.answers.get(named) == true
      }
    }
  }

  claim saved_state.Tx.allow_when_full never called

  viewer.check_is_owner()
  step = @uncanceled_step(viewer, id)
  check_has_not_begun(step)
  if person is not some(successor) or not @has_conservator(viewer, successor) {
    fail error.conflict("No conservator on the team has that name.", code: "no_such_conservator")
  }

  if successor == step.proposer { return }

  @steps.put((viewer.artwork, id), step.handed_to(successor))
  @record(edit tx, viewer.artwork, :step_handed_over(Handover {
    step: id,
    revision: step.revision,
    from: @name_of(step.proposer),
    to: @name_of(successor),
  }))
}

// Drops a proposal for good, so that it no longer holds up the steps that it overlaps.
pub fn State.cancel(edit self, edit tx: Tx, viewer: Viewer, id: Str) {
  claim succeeds
    == ((old @steps).row((viewer.artwork, id)) is some(was)
      and was.work is none
      and (viewer.is_owner or was.proposer == viewer.person))
  claim if succeeds {
    (old @steps).row((viewer.artwork, id)) is some(was)
      and @steps.row((viewer.artwork, id)) == Step { ..was, is_canceled: true }
      and @changes_only_step(old self, viewer, id)
  }

  // Only a no that stops something gets the room that a nearly full store keeps back.
  claim if succeeds and (old @steps).row((viewer.artwork, id)) is some(was) {
    (saved_state.Tx.allow_when_full called) == (was.consent is :given and not was.is_canceled)
  }

  step = @step(viewer, id)
  if not viewer.is_owner and step.proposer != viewer.person {
    fail error.forbidden(
      "Only the owner or the step's proposer can cancel it.",
      code: "not_proposer",
    )
  }

  check_has_not_begun(step)
  if step.is_canceled { return }

  @steps.put((viewer.artwork, id), Step { ..step, is_canceled: true })
  canceled = Event.step_canceled(Version { step: id, revision: step.revision })
  @record(edit tx, viewer.artwork, canceled, is_against_a_yes: step.consent == :given)
}

// ## Terms for the claims above

spec fn State.may_revise(self, viewer: Viewer, id: Str, sent: Scope) -> Bool {
  viewer.seat.is_conservator
    and @steps.row((viewer.artwork, id)) is some(step)
    and step.proposer == viewer.person
    and not step.is_canceled
    and step.work is none
    and @knows_regions(viewer, sent)
}

spec fn State.is_unreviewed(self, artwork: Str, step: Str, revision: Int) -> Bool {
  own = Version { step, revision }
  every other: Version {
    @compatibility.row((artwork, own, other)) is none
      and @compatibility.row((artwork, other, own)) is none
  }
}
