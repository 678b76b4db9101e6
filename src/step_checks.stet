// Refuses a change that a step has gone past, or that's about a revision which it no longer has.
part of state

fn State.uncanceled_step(self, viewer: Viewer, id: Str) -> Step {
  step = @step(viewer, id)
  if step.is_canceled {
    fail error.conflict("The step has been canceled.", code: "canceled")
  }

  step
}

// Returns the step that someone is deciding about, provided that they saw it as it is now.
fn State.step_as_seen(self, viewer: Viewer, seen: Version) -> Step {
  step = @uncanceled_step(viewer, seen.step)
  check_is_current(step, seen)
  step
}

// The same for a consent or an approval, which comes too late once the work has ended.
fn State.open_step_as_seen(self, viewer: Viewer, seen: Version) -> Step {
  step = @uncanceled_step(viewer, seen.step)
  check_has_not_ended(step)
  check_is_current(step, seen)
  step
}

fn check_is_current(step: Step, seen: Version) {
  if step.revision != seen.revision {
    fail error.conflict(
      "That isn't the step's current revision. Read it again.",
      code: "wrong_revision",
    )
  }
}

fn check_has_not_begun(step: Step) {
  if step.has_begun() {
    fail error.conflict("Work on the step has begun.", code: "begun")
  }
}

fn check_has_not_ended(step: Step) {
  if step.has_ended() {
    fail error.conflict("Work on the step has ended.", code: "ended")
  }
}
