// The sample data that rules.tests, regions.tests and entries.tests start from.

fn artwork_of(owner: Str) -> Artwork { Artwork { owner, title: "Harbor", description: "" } }

fn region_named(name: Name) -> Region { Region { name, description: "" } }

fn step_by(proposer: Str, region: Name = "Sky") -> Step {
  scope = Scope {
    method: "Remove varnish",
    materials: [],
    regions: Set.of([region]),
    is_reversible: false,
  }

  Step { proposer, scope, proposal_entry: 2 }  // That's the sample's next entry.
}

fn version(step: Str, revision: Int = 1) -> Version { Version { step, revision } }

fn pair(first: Version, second: Version) -> Pair { Pair { first, second } }

fn work_by(person: Str) -> Work { Work { begun_by: person, begun_at: Moment.epoch() } }

fn tx_of(user: Str) -> Tx { saved_state.fake_tx(user, Moment.epoch()) }

// ## Sample states

// Olga owns the artwork "a". Cora is its conservator, and has proposed the irreversible steps "1"
// and "2" for its sky, and canceled the step "0". Both of them are reviewers, as Remy is, but Ivan
// can only read. Dora proposed the step "9", and has since left the team.
fn sample_state() -> State {
  var state = State {}
  state.artworks.put("a", artwork_of("olga"))
  state.seats.put(("a", "olga"), Seat { is_reviewer: true })
  state.seats.put(("a", "cora"), Seat { is_conservator: true, is_reviewer: true })
  state.seats.put(("a", "ivan"), Seat {})
  state.seats.put(("a", "remy"), Seat { is_reviewer: true })
  for person in ["olga", "cora", "ivan", "remy"] { state.names.put(person, person) }
  state.regions.put(("a", "sky"), region_named("Sky"))
  for id in ["1", "2"] { state.steps.put(("a", id), step_by("cora")) }
  state.steps.put(("a", "9"), step_by("dora"))
  state.steps.put(("a", "0"), Step { ..step_by("cora"), is_canceled: true })
  add_entry(edit state, "a", "olga")
  state
}

// The sample, with Carl as a second conservator.
fn state_with_carl() -> State {
  var state = sample_state()
  state.seats.put(("a", "carl"), Seat { is_conservator: true })
  state.names.put("carl", "carl")
  state
}

// The sample, with the step "1" cleared and alone on the sky.
fn cleared_state() -> State {
  var state = sample_state()
  for id in ["2", "9"] { state.steps.remove(("a", id)) }
  set_consent(edit state, :given)
  approve_as(edit state, "remy")
  state
}

fn begun_state() -> State {
  var state = cleared_state()
  edit_step(edit state, step => step.work = work_by("cora"))
  state
}

// ## Editing and reading them

fn add_entry(edit state: State, artwork: Str, by: Str, at: Moment = Moment.epoch()) {
  number = state.history.count_under(artwork) + 1
  state.history.put((artwork, number), Entry { at, by, event: :artwork_registered })
}

fn edit_step(edit state: State, make_edit: fn(edit Step)) {
  expect state.steps.update(("a", "1"), make_edit)
}

fn set_consent(edit state: State, consent: Consent) {
  edit_step(edit state, step => step.consent = consent)
}

fn approve_as(edit state: State, reviewer: Str) {
  edit_step(edit state, step => step.approvals.answers[reviewer] = true)
}

fn holds_up(state: State, other: Str, id: Str) -> Bool {
  cora = state.writer(tx_of("cora"), "a")
  state.needs(cora, id, state.step(cora, id)).compatibility.has(version(other))
}
