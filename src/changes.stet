// The changes that people can make. Each refuses a caller who may not make it, and adds to
// the history. Asking for what is already so changes nothing, and isn't recorded.
part of state

const max_bytes_per_person = 100_000_000

// A step's report looks at each of the other open ones.
const max_open_steps = 1_000

// `stops_something` is for a no that ends a consent, opposes a yes or dismisses someone. The little
// room that a nearly full store keeps back is for those alone, or other noes would use it up.
fn State.record(
  edit self,
  edit tx: Tx,
  artwork: Str,
  event: Event,
  other_bytes: Size = 0,
  stops_something: Bool = false,
) {
  if stops_something {
    tx.allow_when_full()
  } else if not event.is_allowed_past_quota()
      and @history.sum_by(it => it.bytes, tx.user_id) >= max_bytes_per_person {
    fail error.conflict("You have stored as much as one person may.", code: "over_quota")
  }

  entry = Entry { at: tx.now, by: tx.user_id, event, other_bytes }
  @history.insert((artwork, @next_entry(artwork)), entry)
}

fn State.next_entry(self, artwork: Str) -> Int { @history.count_under(artwork) + 1 }

fn State.keep_name(edit self, person: Str, name: Str) {
  if not @names.has(person) { @names.insert(person, name) }
}

// Saves an artwork that the caller owns, and returns its id.
pub fn State.register_artwork(
  edit self,
  edit tx: Tx,
  title: Name,
  description: Description,
) -> Text {
  claim saved_state.Tx.allow_when_full never called

  owner = tx.members.get(tx.user_id) else panic("the caller has an account")
  id = tx.new_id()
  @artworks.insert(id, Artwork { owner: tx.user_id, title, description })
  @seats.insert((id, tx.user_id), Seat {})
  @keep_name(tx.user_id, owner.name)
  @record(edit tx, id, :artwork_registered, other_bytes: title.size + description.size)
  id
}

// ## The team

// Adds someone to the team, or changes their roles.
pub fn State.appoint(edit self, edit tx: Tx, viewer: Viewer, member: members.Member, seat: Seat) {
  claim saved_state.Tx.allow_when_full never called

  viewer.check_is_owner()
  if @seats.get((viewer.artwork, member.id)) == seat { return }

  @seats.put((viewer.artwork, member.id), seat)
  @keep_name(member.id, member.name)
  appointment = Appointment {
    name: @name_of(member.id),
    conservator: seat.is_conservator,
    reviewer: seat.is_reviewer,
  }

  @record(edit tx, viewer.artwork, :member_appointed(appointment))
}

pub fn State.dismiss(edit self, edit tx: Tx, viewer: Viewer, person: Str) {
  // The owner can dismiss anyone else who is or was on the team, and they're then off it.
  claim succeeds
    == (viewer.is_owner
      and person != viewer.person
      and ((old self).is_on_team(person, viewer.artwork)
        or (old self).shows_dismissal(viewer.artwork, person)))
  claim if succeeds { not @is_on_team(person, viewer.artwork) }

  // Only a no that stops something gets the room that a nearly full store keeps back.
  claim if succeeds {
    (saved_state.Tx.allow_when_full called) == (old self).is_on_team(person, viewer.artwork)
  }

  viewer.check_is_owner()
  if person == viewer.person {
    fail error.conflict("The owner can't leave the team.", code: "is_owner")
  }

  if not @seats.has((viewer.artwork, person)) {
    if @has_dismissed(viewer.artwork, person) { return }
    fail error.not_found()
  }

  @seats.remove((viewer.artwork, person))
  @record(
    edit tx,
    viewer.artwork,
    :member_dismissed(Dismissal { name: @name_of(person) }),
    stops_something: true,
  )
  tx.withhold_stored_responses(person)
}

fn State.has_dismissed(self, artwork: Str, person: Str) -> Bool {
  name = @names.get(person) else return false
  @history.count_by(it => it.dismissed, (artwork, name)) > 0
}

// ## Regions

// "Sky" and "sky" are one region, or two steps on it wouldn't be seen to overlap.
pub fn State.add_region(edit self, edit tx: Tx, viewer: Viewer, region: Region) {
  claim saved_state.Tx.allow_when_full never called

  if not (viewer.is_owner or viewer.seat.is_conservator) {
    fail error.forbidden("Only the owner or a conservator can do that.", code: "not_conservator")
  }

  if @region_named(viewer, region.name) is not none {
    fail error.conflict("The artwork already has a region of that name.", code: "region_exists")
  }

  @regions.insert((viewer.artwork, unicode.name_key(region.name)), region)
  added = NewRegion { name: region.name }
  @record(edit tx, viewer.artwork, :region_added(added), other_bytes: region.description.size)
}

// The region that's spelled this way, or else one whose name reads the same. If saved data has
// several of those, a stray space doesn't turn the name of one into another's.
fn State.region_named(self, viewer: Viewer, name: Str) -> Region? {
  claim (result is not none) == any key: Text { @region_at(viewer, key, name) is not none }
  claim if result is not none {
    any key: Text { @region_at(viewer, key, name) == result }
  }

  key = unicode.name_key(name)
  if @regions.get((viewer.artwork, key)) is some(region) { return region }

  alike = @regions.all_with_key(it => it.reading, (viewer.artwork, as_read(key))).keys()
  spelling = as_spelled(key)
  @regions.get(try (alike.first_where(it => as_spelled(it.1) == spelling) else alike.first()))
}

// How the artwork spells a region, which is also how each scope that has it does.
pub fn State.spelling_of(self, viewer: Viewer, name: Str) -> Name {
  region = @region_named(viewer, name)
    else fail error.bad_request("Add each region to the artwork first.", code: "unknown_region")
  region.name
}

// ## Steps

// Returns the new step's id.
pub fn State.propose(edit self, edit tx: Tx, viewer: Viewer, sent: Scope) -> Text {
  claim succeeds
    == (viewer.seat.is_conservator
      and (old self).knows_regions(viewer, sent)
      and (old @steps).count_by(it => it.open, viewer.artwork) < 1_000
      and (old self).is_within_quota(tx.user_id))

  // A new step has the scope that was sent, and nothing has been decided about it.
  claim if succeeds {
    @steps.row((viewer.artwork, result)) is some(now)
      and now == Step {
        proposer: viewer.person,
        scope: now.scope,
        proposal_entry: (old self).next_number(viewer.artwork),
      }
      and @is_as_sent(viewer, now.scope, sent)
      and @changes_only_step(old self, viewer, result)
  }

  // No step that has already ended holds it up.
  claim if succeeds
      and (old self).has_no_early_entries()
      and @steps.row((viewer.artwork, result)) is some(now) {
    every other: Version {
      if (old @steps).row((viewer.artwork, other.step))?.work?.ending is not none {
        not @holds_up(viewer, other, result, now)
      }
    }
  }

  claim saved_state.Tx.allow_when_full never called

  viewer.check_is_conservator()
  if @steps.count_by(it => it.open, viewer.artwork) >= max_open_steps {
    fail error.conflict(
      "The artwork has too many steps. Cancel or end one first.",
      code: "too_many_steps",
    )
  }

  step = Step {
    proposer: viewer.person,
    scope: @with_known_regions(viewer, sent),
    proposal_entry: @next_entry(viewer.artwork),
  }

  id = tx.new_id()
  @steps.insert((viewer.artwork, id), step)
  @record(edit tx, viewer.artwork, :step_proposed(Proposal {
    step: id,
    revision: 1,
    scope: step.scope,
  }))

  id
}

// Only the proposer may revise a step, so a handover knows who has shaped it and mustn't approve
// it. Going back to an earlier scope makes a new revision too, so a void decision never counts
// again.
pub fn State.revise(edit self, edit tx: Tx, viewer: Viewer, id: Str, sent: Scope) {
  // Its proposer can revise an open step that hasn't begun, and it then has the scope that was
  // sent.
  claim if succeeds { (old self).may_revise(viewer, id, sent) }
  claim if (old self).may_revise(viewer, id, sent) and (old self).is_within_quota(tx.user_id) {
    succeeds
  }

  claim if succeeds {
    @steps.row((viewer.artwork, id)) is some(now)
      and @is_as_sent(viewer, now.scope, sent)
      and @changes_only_step(old self, viewer, id)
  }

  // A step that has been revised isn't cleared, and no compatibility review counts for it.
  claim if succeeds
      and (old @steps).row((viewer.artwork, id)) is some(was)
      and @steps.row((viewer.artwork, id)) is some(now)
      and now.scope != was.scope {
    not @may_begin(viewer, id)
      and if (old self).has_no_early_reviews() { @is_unreviewed(viewer.artwork, id, now.revision) }
  }

  claim saved_state.Tx.allow_when_full never called

  viewer.check_is_conservator()
  step = @uncanceled_step(viewer, id)
  if step.proposer != viewer.person {
    fail error.forbidden("Only the step's proposer can revise it.", code: "not_proposer")
  }

  check_has_not_begun(step)
  scope = @with_known_regions(viewer, sent)
  if scope == step.scope { return }

  revision = step.revision + 1
  @steps.put((viewer.artwork, id), Step {
    proposer: step.proposer,
    scope,
    revision,
    was_revised_over_refusal: step.was_revised_over_refusal or step.approvals.have_a_no(),
    proposal_entry: step.proposal_entry,
    work: none,
    is_inherited: false,
    earlier_authors: step.earlier_authors,
  })

  @record(edit tx, viewer.artwork, :step_revised(Proposal { step: id, revision, scope }))
}

// Puts a conservator in the proposer's place. `person` is none for a name that has no account.
pub fn State.hand_over(edit self, edit tx: Tx, viewer: Viewer, id: Str, person: Text?) {
  claim succeeds
    == (viewer.is_owner
      and (old @steps).row((viewer.artwork, id)) is some(was)
      and not was.is_canceled
      and was.work is none
      and person is some(named)
      and (old @seats).row((viewer.artwork, named))?.is_conservator == true
      and (named == was.proposer or (old self).is_within_quota(tx.user_id)))

  // The person who was named has the step, and nothing that was decided about it changes.
  claim if succeeds {
    (old @steps).row((viewer.artwork, id)) is some(was)
      and @steps.row((viewer.artwork, id)) is some(now)
      and person == now.proposer
      and now == Step {
        ..was,
        proposer: now.proposer,
        is_inherited: now.is_inherited,
        earlier_authors: now.earlier_authors,
      }
      and @changes_only_step(old self, viewer, id)
  }

  // No step loses its clearance, unless it's this one and its new proposer had approved it.
  claim if succeeds and person is some(named) {
    every any_id: Text {
      if (old self).may_begin(viewer, any_id) and not @may_begin(viewer, any_id) {
        any_id == id
          and @steps.row((viewer.artwork, id)) is some(now)
          and now.approvals.answers.get(named) == true
      }
    }
  }

  claim saved_state.Tx.allow_when_full never called

  viewer.check_is_owner()
  step = @uncanceled_step(viewer, id)
  check_has_not_begun(step)
  if person is not some(successor) or not @is_conservator(viewer.artwork, successor) {
    fail error.conflict("No conservator on the team has that name.", code: "no_such_conservator")
  }

  if successor == step.proposer { return }

  @steps.put((viewer.artwork, id), step.handed_to(successor))
  @record(edit tx, viewer.artwork, :step_handed_over(Handover {
    step: id,
    revision: step.revision,
    from: @name_of(step.proposer),
    to: @name_of(successor),
  }))
}

// Drops a proposal for good, so that it no longer holds up the steps that it overlaps.
pub fn State.cancel(edit self, edit tx: Tx, viewer: Viewer, id: Str) {
  claim succeeds
    == ((old @steps).row((viewer.artwork, id)) is some(was)
      and was.work is none
      and (viewer.is_owner or was.proposer == viewer.person))
  claim if succeeds {
    (old @steps).row((viewer.artwork, id)) is some(was)
      and @steps.row((viewer.artwork, id)) == Step { ..was, is_canceled: true }
      and @changes_only_step(old self, viewer, id)
  }

  // Only a no that stops something gets the room that a nearly full store keeps back.
  claim if succeeds and (old @steps).row((viewer.artwork, id)) is some(was) {
    (saved_state.Tx.allow_when_full called) == (was.consent is :given and not was.is_canceled)
  }

  step = @step(viewer, id)
  if not viewer.is_owner and step.proposer != viewer.person {
    fail error.forbidden(
      "Only the owner or the step's proposer can cancel it.",
      code: "not_proposer",
    )
  }

  check_has_not_begun(step)
  if step.is_canceled { return }

  @steps.put((viewer.artwork, id), Step { ..step, is_canceled: true })
  canceled = Event.step_canceled(Version { step: id, revision: step.revision })
  @record(edit tx, viewer.artwork, canceled, stops_something: step.consent == :given)
}

fn State.uncanceled_step(self, viewer: Viewer, id: Str) -> Step {
  step = @step(viewer, id)
  if step.is_canceled {
    fail error.conflict("The step has been canceled.", code: "canceled")
  }

  step
}

fn check_has_not_begun(step: Step) {
  if step.has_begun() {
    fail error.conflict("Work on the step has begun.", code: "begun")
  }
}

// Spells each region as the artwork does, so that steps which share one have the same text for it.
fn State.with_known_regions(self, viewer: Viewer, sent: Scope) -> Scope {
  claim succeeds == @knows_regions(viewer, sent)
  claim if succeeds { @is_as_sent(viewer, result, sent) }

  names = sent.regions.map(name => @spelling_of(viewer, name))

  Scope { ..sent, regions: Set.of(names) }
}

// ## Terms for the claims above

spec fn State.shows_dismissal(self, artwork: Str, person: Str) -> Bool {
  @names.row(person) is some(name) and any number: Int {
    @history.row((artwork, number))?.event == :member_dismissed(Dismissal { name })
  }
}

spec fn State.may_revise(self, viewer: Viewer, id: Str, sent: Scope) -> Bool {
  viewer.seat.is_conservator
    and @steps.row((viewer.artwork, id)) is some(step)
    and step.proposer == viewer.person
    and not step.is_canceled
    and step.work is none
    and @knows_regions(viewer, sent)
}

// The artwork's region that's saved under `key`, provided that `name` may stand for it. A name
// stands for the region that it spells, and only if there's none, for one that reads the same.
spec fn State.region_at(self, viewer: Viewer, key: Str, name: Str) -> Region? {
  spelled = unicode.name_key(name)
  is_meant = key == spelled
    or (@regions.row((viewer.artwork, spelled)) is none and as_read(key) == as_read(spelled))
  if is_meant { @regions.row((viewer.artwork, key)) } else { none }
}

spec fn State.knows_regions(self, viewer: Viewer, sent: Scope) -> Bool {
  every name in sent.regions {
    any key: Text { @region_at(viewer, key, name) is not none }
  }
}

// Whether `saved` is `sent`, with each region spelled as the artwork spells it.
spec fn State.is_as_sent(self, viewer: Viewer, saved: Scope, sent: Scope) -> Bool {
  saved.method == sent.method
    and saved.materials == sent.materials
    and saved.is_reversible == sent.is_reversible
    and (every name in sent.regions {
      any key: Text {
        @region_at(viewer, key, name) is some(region) and saved.regions.has(region.name)
      }
    })
    and every spelling in saved.regions {
      any name in sent.regions {
        any key: Text { @region_at(viewer, key, name)?.name == spelling }
      }
    }
}
