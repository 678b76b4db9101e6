// The record of the work itself. Like the other changes, each refuses a caller who may not make it,
// and is recorded unless it was already so.
part of state

pub fn State.begin(edit self, edit tx: Tx, viewer: Viewer, seen: Version) {
  claim succeeds
    == (viewer.seat.is_conservator
      and (old @steps).row((viewer.artwork, seen.step))?.revision == seen.revision
      and ((old self).may_go_on(viewer, seen.step)
        or ((old self).may_begin(viewer, seen.step) and (old self).is_within_quota(tx.user_id))))

  // Whoever began it first stays on record, and nothing else changes.
  claim if succeeds {
    (old @steps).row((viewer.artwork, seen.step)) is some(was)
      and @steps.row((viewer.artwork, seen.step))
        == Step { ..was, work: was.work else Work { begun_by: viewer.person, begun_at: tx.now } }
      and @changes_only_step(old self, viewer, seen.step)
  }

  claim saved_state.Tx.allow_when_full never called

  viewer.check_is_conservator()
  step = @step(viewer, seen.step)
  check_is_current(step, seen)
  if not @has_all_it_needs(viewer, seen.step, step) {
    fail error.conflict("The step isn't cleared.", code: "not_cleared")
  }

  if step.has_begun() { return }

  work = Work { begun_by: viewer.person, begun_at: tx.now }
  @steps.put((viewer.artwork, seen.step), Step { ..step, work })
  @record(edit tx, viewer.artwork, :work_begun(seen))
}

// The same ending again changes nothing, whoever sends it.
pub fn State.end(edit self, edit tx: Tx, viewer: Viewer, id: Str, is_completed: Bool, note: Note) {
  claim succeeds
    == ((viewer.seat.is_conservator or (viewer.is_owner and not is_completed))
      and (old @steps).row((viewer.artwork, id))?.work is some(was)
      and if was.ending is some(saved) {
        saved.is_completed == is_completed and saved.note == note
      } else {
        (not is_completed or (old self).lacks_nothing(viewer, id))
          and (old self).is_within_quota(tx.user_id)
      })

  // The ending that's saved is the one that was sent, and nothing else changes.
  claim if succeeds {
    (old @steps).row((viewer.artwork, id)) is some(was)
      and @steps.row((viewer.artwork, id)) is some(now)
      and now == Step { ..was, work: now.work }
      and now.work?.ending is some(saved)
      and saved.is_completed == is_completed
      and saved.note == note
      and @changes_only_step(old self, viewer, id)
  }

  claim saved_state.Tx.allow_when_full never called

  if is_completed or not viewer.is_owner { viewer.check_is_conservator() }
  step = @step(viewer, id)
  work = step.work else fail error.conflict("Work on the step hasn't begun.", code: "not_begun")
  if work.ending is some(saved) and saved.is_completed == is_completed and saved.note == note {
    return
  }

  check_has_not_ended(step)
  if is_completed and not @has_all_it_needs(viewer, id, step) {
    fail error.conflict("The work is halted, so it can only be stopped.", code: "halted")
  }

  ending = Ending {
    by: viewer.person,
    at: tx.now,
    entry: @next_entry(viewer.artwork),
    is_completed,
    note,
  }

  @steps.put((viewer.artwork, id), Step { ..step, work: Work { ..work, ending } })
  outcome = Outcome { step: id, revision: step.revision, note }
  @record(
    edit tx,
    viewer.artwork,
    if is_completed { :work_completed(outcome) } else { :work_stopped(outcome) },
  )
}

fn check_has_not_ended(step: Step) {
  if step.has_ended() {
    fail error.conflict("Work on the step has ended.", code: "ended")
  }
}
