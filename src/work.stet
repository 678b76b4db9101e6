// The record of the work itself. Like the other changes, each refuses a caller who may not make it,
// and is recorded unless it was already so.
part of state

pub fn State.begin(edit self, edit tx: Tx, viewer: Viewer, seen: Version) {
  claim succeeds
    == (viewer.seat.is_conservator
      and (old @steps).row((viewer.artwork, seen.step))?.revision == seen.revision
      and ((old self).may_go_on(viewer, seen.step)
        or ((old self).may_begin(viewer, seen.step) and (old self).is_within_quota(tx.user_id))))

  // Whoever began it first stays on record, and nothing else changes.
  claim if succeeds {
    (old @steps).row((viewer.artwork, seen.step)) is some(was)
      and @steps.row((viewer.artwork, seen.step))
        == Step { ..was, work: was.work else Work { begun_by: viewer.person, begun_at: tx.now } }
      and @changes_only_step(old self, viewer, seen.step)
  }

  claim saved_state.Tx.allow_when_full never called

  viewer.check_is_conservator()
  step = @step(viewer, seen.step)
  check_is_current(step, seen)
  if step.is_canceled or not @needs(viewer, seen.step, step).are_met() {
    fail error.conflict("The step isn't cleared.", code: "not_cleared")
  }

  if step.has_begun() { return }

  work = Work { begun_by: viewer.person, begun_at: tx.now }
  @steps.put((viewer.artwork, seen.step), Step { ..step, work })
  @record(edit tx, viewer.artwork, :work_begun(seen))
}
