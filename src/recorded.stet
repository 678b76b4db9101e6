// What it takes for the history to tell the truth. `State.rules` asks this of every change. It
// reads each event for itself, and shares nothing with the code that writes one.
part of state

// Whether each row that `user` has changed is just as the artwork's new entry says.
fn is_all_recorded(before: State, after: State, user: Str) -> Bool {
  after.artworks.all_changes(before.artworks, (id, _, _) => {
    new_event(before, after, id) is some(:artwork_registered)
  })
    and after.seats.all_changes(before.seats, ((id, person), _, now) => {
      match new_event(before, after, id) else return false {
        :artwork_registered => not before.artworks.has(id) and person == user and now == Seat {}
        :member_appointed(Appointment { name, conservator, reviewer }) => after.names.get(person)
            == name
          and now == Seat { is_conservator: conservator, is_reviewer: reviewer }
        :member_dismissed(Dismissal { name }) => after.names.get(person) == name and now is none
        else => false
      }
    })
    and after.regions.all_changes(before.regions, ((id, _), _, now) => {
      new_event(before, after, id) is some(:region_added(added)) and now?.name == added.name
    })
    and after.steps.all_changes(before.steps, ((id, step_id), was, now) => {
      (some(event), some(step)) = (new_event(before, after, id), now) else return false
      after.tells_of_step(event, user, step_id, was, step)
    })
    and after.compatibility.all_changes(before.compatibility, ((id, first, second), _, now) => {
      (pair, answer) = match new_event(before, after, id) {
        some(:found_compatible(pair)) => (pair, true)
        some(:found_incompatible(pair)) => (pair, false)
        else => return false
      }

      (pair == Pair { first, second } or pair == Pair { first: second, second: first })
        and now is some(verdicts)
        and verdicts.answers.get(user) == answer
    })
}

fn new_event(before: State, after: State, artwork: Str) -> Event? {
  key = (artwork, before.history.count_under(artwork) + 1)
  if before.history.has(key) { none } else { after.history.get(key)?.event }
}

// Whether `event` is all that has happened to the step `id`.
fn State.tells_of_step(self, event: Event, user: Str, id: Str, was: Step?, now: Step) -> Bool {
  proposal = Proposal { step: id, revision: now.revision, scope: now.scope }
  fresh = Step {
    proposer: user,
    scope: now.scope,
    revision: now.revision,
    was_revised_over_refusal: now.was_revised_over_refusal,  // This has a rule of its own.
    proposal_entry: now.proposal_entry,                      // So has this.
    earlier_authors: now.earlier_authors,                    // And this.
    is_inherited: false,
    work: none,
  }

  earlier = was else return event == :step_proposed(proposal) and now == fresh
  if now.revision != earlier.revision { return event == :step_revised(proposal) and now == fresh }

  own = Version { step: id, revision: now.revision }
  if now.proposer != earlier.proposer {
    return differ_only_in_authorship(earlier, now)
      and event is :step_handed_over(Handover { step, revision, from, to })
      and own == Version { step, revision }
      and @names.get(earlier.proposer) == from
      and @names.get(now.proposer) == to
  }

  if now == Step { ..earlier, is_canceled: true } { return event == :step_canceled(own) }

  if now == Step { ..earlier, work: now.work } {
    ending = now.work?.ending else return event == :work_begun(own)
    outcome = Outcome { step: id, revision: now.revision, note: ending.note }
    return event
      == if ending.is_completed { :work_completed(outcome) } else { :work_stopped(outcome) }
  }

  if now == Step { ..earlier, consent: now.consent } {
    return match now.consent {
      :pending => false
      :given => event == :consent_given(own)
      :declined => event == :consent_declined(own)
      :withdrawn => event == :consent_withdrawn(own)
    }
  }

  now == Step { ..earlier, approvals: now.approvals }
    and now.approvals.answers.get(user) is some(approves)
    and event == if approves { :approval_given(own) } else { :approval_refused(own) }
}

fn has_changed(before: State, after: State, artwork: Str) -> Bool {
  not (after.artworks.all_changes(before.artworks, (id, _, _) => id != artwork)
    and after.seats.all_changes(before.seats, ((id, _), _, _) => id != artwork)
    and after.regions.all_changes(before.regions, ((id, _), _, _) => id != artwork)
    and after.steps.all_changes(before.steps, ((id, _), _, _) => id != artwork)
    and after.compatibility.all_changes(before.compatibility, ((id, _, _), _, _) => id != artwork))
}
