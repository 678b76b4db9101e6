// The record of the work itself.
part of state

pub fn State.begin(edit self, edit tx: Tx, viewer: Viewer, seen: Version) {
  claim succeeds
    == (viewer.seat.is_conservator
      and (old @steps).row((viewer.artwork, seen.step))?.revision == seen.revision
      and ((old self).may_go_on(viewer, seen.step)
        or ((old self).may_begin(viewer, seen.step) and (old self).is_within_quota(tx.user_id))))

  // Whoever began it first stays on record, and nothing else changes.
  claim if succeeds {
    (old @steps).row((viewer.artwork, seen.step)) is some(was)
      and @steps.row((viewer.artwork, seen.step))
        == Step { ..was, work: was.work else Work { begun_by: viewer.person, begun_at: tx.now } }
      and @changes_only_step(old self, viewer, seen.step)
  }

  // No work is halted by it, since it was cleared against all that's under way.
  claim if succeeds {
    every anyone: Viewer, id: Text {
      if (old self).lacks_nothing(anyone, id)
          and @steps.row((anyone.artwork, id))?.work?.ending is none {
        @lacks_nothing(anyone, id)
      }
    }
  }

  claim saved_state.Tx.allow_when_full never called

  viewer.check_is_conservator()
  step = @step(viewer, seen.step)
  check_is_current(step, seen)
  if not @has_all_it_needs(viewer, seen.step, step) {
    fail error.conflict("The step isn't cleared.", code: "not_cleared")
  }

  if step.has_begun() { return }

  work = Work { begun_by: viewer.person, begun_at: tx.now }
  @steps.put((viewer.artwork, seen.step), Step { ..step, work })
  @record(edit tx, viewer.artwork, :work_begun(seen))
}

// The same ending again changes nothing, whoever sends it.
pub fn State.end(edit self, edit tx: Tx, viewer: Viewer, id: Str, is_completed: Bool, note: Note) {
  claim succeeds
    == ((viewer.seat.is_conservator or (viewer.is_owner and not is_completed))
      and (old @steps).row((viewer.artwork, id))?.work is some(was)
      and if was.ending is some(saved) {
        saved.is_completed == is_completed and saved.note == note
      } else {
        (not is_completed or (old self).lacks_nothing(viewer, id))
          and (old self).is_within_quota(tx.user_id)
      })

  // The ending that's saved is the one that was sent, and nothing else changes.
  claim if succeeds {
    (old @steps).row((viewer.artwork, id)) is some(was)
      and @steps.row((viewer.artwork, id)) is some(now)
      and now == Step { ..was, work: now.work }
      and now.work?.ending is some(saved)
      and saved.is_completed == is_completed
      and saved.note == note
      and @changes_only_step(old self, viewer, id)
  }

  // Finishing first gets round no review: each other step is held up by just what it was before.
  claim if succeeds and (old self).has_no_early_entries() {
    every other_id: Text, neighbor: Version {
      if other_id != id and @steps.row((viewer.artwork, other_id)) is some(other) {
        @holds_up(viewer, neighbor, other_id, other)
          == (old self).holds_up(viewer, neighbor, other_id, other)
      }
    }
  }

  claim saved_state.Tx.allow_when_full never called

  if is_completed or not viewer.is_owner { viewer.check_is_conservator() }
  step = @step(viewer, id)
  work = step.work else fail error.conflict("Work on the step hasn't begun.", code: "not_begun")
  if work.ending is some(saved) and saved.is_completed == is_completed and saved.note == note {
    return
  }

  check_has_not_ended(step)
  if is_completed and not @has_all_it_needs(viewer, id, step) {
    fail error.conflict("The work is halted, so it can only be stopped.", code: "halted")
  }

  ending = Ending {
    by: viewer.person,
    at: tx.now,
    entry: @next_entry(viewer.artwork),
    is_completed,
    note,
  }

  @steps.put((viewer.artwork, id), Step { ..step, work: Work { ..work, ending } })
  outcome = Outcome { step: id, revision: step.revision, note }
  @record(
    edit tx,
    viewer.artwork,
    if is_completed { :work_completed(outcome) } else { :work_stopped(outcome) },
  )
}

// ## Harm that must never happen
// Every change keeps this true (see the end of `State.rules`). None of this runs.

// Work that lacked nothing is halted by no change but one whose entry is someone's no.
spec fn only_a_no_halts(before: State, after: State) -> Bool {
  every viewer: Viewer, id: Text {
    if before.lacks_nothing(viewer, id)
        and after.steps.row((viewer.artwork, id)) is some(step)
        and is_under_way(step)
        and not after.lacks_nothing(viewer, id) {
      after.history.row((viewer.artwork, before.next_number(viewer.artwork))) is some(entry)
        and entry.event is :consent_withdrawn(_)
          | :consent_declined(_)
          | :approval_refused(_)
          | :found_incompatible(_)
    }
  }
}
