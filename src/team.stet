// Registering an artwork, and changing who is on its team.
part of state

// Saves an artwork that the caller owns, and returns its id.
pub fn State.register_artwork(
  edit self,
  edit tx: Tx,
  title: Name,
  description: Description,
) -> Text {
  claim saved_state.Tx.allow_when_full never called

  owner = tx.members.get(tx.user_id) else panic("the caller has an account")
  id = tx.new_id()
  @artworks.insert(id, Artwork { owner: tx.user_id, title, description })
  @seats.insert((id, tx.user_id), Seat {})
  @keep_name(tx.user_id, owner.name)
  @record(edit tx, id, :artwork_registered, other_bytes: title.size + description.size)
  id
}

// Adds someone to the team, or changes their roles.
pub fn State.appoint(edit self, edit tx: Tx, viewer: Viewer, member: members.Member, seat: Seat) {
  claim saved_state.Tx.allow_when_full never called

  viewer.check_is_owner()
  if @seats.get((viewer.artwork, member.id)) == seat { return }

  @seats.put((viewer.artwork, member.id), seat)
  @keep_name(member.id, member.name)
  appointment = Appointment {
    name: @name_of(member.id),
    conservator: seat.is_conservator,
    reviewer: seat.is_reviewer,
  }

  @record(edit tx, viewer.artwork, :member_appointed(appointment))
}

pub fn State.dismiss(edit self, edit tx: Tx, viewer: Viewer, person: Str) {
  // The owner can dismiss anyone else who is or was on the team, and they're then off it.
  claim succeeds
    == (viewer.is_owner
      and person != viewer.person
      and ((old self).is_on_team(person, viewer.artwork)
        or (old self).shows_dismissal(viewer.artwork, person)))
  claim if succeeds { not @is_on_team(person, viewer.artwork) }

  // Only a no that stops something gets the room that a nearly full store keeps back.
  claim if succeeds {
    (saved_state.Tx.allow_when_full called) == (old self).is_on_team(person, viewer.artwork)
  }

  viewer.check_is_owner()
  if person == viewer.person {
    fail error.conflict("The owner can't leave the team.", code: "is_owner")
  }

  if not @seats.has((viewer.artwork, person)) {
    if @has_dismissed(viewer.artwork, person) { return }
    fail error.not_found()
  }

  @seats.remove((viewer.artwork, person))
  @record(edit tx, viewer.artwork, :member_dismissed(Dismissal { name: @name_of(person) }))
  tx.withhold_stored_responses(person)
}

fn State.has_dismissed(self, artwork: Str, person: Str) -> Bool {
  name = @names.get(person) else return false
  @history.count_by(it => it.dismissed, (artwork, name)) > 0
}

fn State.has_conservator(self, viewer: Viewer, person: Str) -> Bool {
  @seats.get((viewer.artwork, person))?.is_conservator == true
}

fn State.keep_name(edit self, person: Str, name: Str) {
  if not @names.has(person) { @names.insert(person, name) }
}

// ## Terms for the claims above

spec fn State.shows_dismissal(self, artwork: Str, person: Str) -> Bool {
  @names.row(person) is some(name) and any number: Int {
    @history.row((artwork, number))?.event == :member_dismissed(Dismissal { name })
  }
}
