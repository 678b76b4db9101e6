// No revision gets round a refusal that's in the history. A new server starts out that way, and
// every change keeps it so (see the end of `State.rules`). None of this runs.
part of state

// If a reviewer's last word on any revision of a step was no, then work on it is never cleared or
// in progress until someone independent has approved it as it is now.
pub proof fn no_way_round_a_refusal(
  state: State,
  viewer: Viewer,
  reviewer: Text,
  refused: Version,
  step: Step,
) {
  require state.is_backed_by_history(), state.heeds_each_refusal()
  require state.last_said(viewer.artwork, reviewer, :approval(refused), false)
  require identical(state.steps.row((viewer.artwork, refused.step)), some(step))

  spec own = Version { step: refused.step, revision: step.revision }
  claim if state.may_begin(viewer, refused.step) or state.may_go_on(viewer, refused.step) {
    any second: Text {
      state.is_independent(viewer.artwork, refused.step, second)
        and state.last_said(viewer.artwork, second, :approval(own), true)
    }
  }

  if is_approved(step) {
    approval_is_independent(state, viewer.artwork, refused.step, step)
  }
}

spec fn State.heeds_each_refusal(self) -> Bool {
  every artwork: Text, reviewer: Text, seen: Version {
    if @last_said(artwork, reviewer, :approval(seen), false) { @heeds(artwork, reviewer, seen) }
  }
}

// Whether this reviewer's refusal of `seen` holds the step up, or it's marked as revised over one.
spec fn State.heeds(self, artwork: Str, reviewer: Str, seen: Version) -> Bool {
  step = @steps.row((artwork, seen.step)) else return false
  step.was_revised_over_refusal
    or (is_under_review(step) and @answer_in_force(artwork, reviewer, :approval(seen)) == false)
}

pub proof fn new_state_heeds_each_refusal() { claim State {}.heeds_each_refusal() }

// A change heeds the refusal that it records, and each earlier one that its author doesn't take
// back.
spec fn carries_refusals(before: State, after: State) -> Bool {
  every artwork: Text, reviewer: Text, seen: Version {
    said = after.answer_at(artwork, before.next_number(artwork), reviewer, :approval(seen))
    if said == false or (said is none and before.heeds(artwork, reviewer, seen)) {
      after.heeds(artwork, reviewer, seen)
    }
  }
}

pub proof fn still_heeds_each_refusal(before: State, after: State) {
  require before.is_numbered(), before.heeds_each_refusal()
  require adds_at_end(before, after), carries_refusals(before, after)

  claim after.heeds_each_refusal()
}
