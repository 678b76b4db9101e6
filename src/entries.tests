// The limit on an artwork's steps, and on how much one person may store.
import bytes

test "an artwork has at most 1,000 steps that haven't been canceled or ended" {
  var state = sample_state(), tx = tx_of("cora")
  (cora, scope) = (state.writer(tx, "a"), step_by("cora").scope)
  for _ in 3..1_000 { _ = state.propose(edit tx, cora, scope) }
  expect state.propose(edit tx, cora, scope) fails error.Error { code: "too_many_steps", .. }

  state.cancel(edit tx, cora, "1")
  state.add_region(edit tx, cora, region_named("Sea"))
  alone =
    state.propose(edit tx, cora, Scope { ..step_by("cora", "Sea").scope, is_reversible: true })

  var owner_tx = tx_of("olga")
  state.decide_consent(edit owner_tx, state.writer(owner_tx, "a"), version(alone), true)
  state.begin(edit tx, cora, version(alone))
  expect state.propose(edit tx, cora, scope) fails error.Error { code: "too_many_steps", .. }

  state.end(edit tx, cora, alone, false, "Left half cleaned")
  _ = state.propose(edit tx, cora, scope)
  expect state.propose(edit tx, cora, scope) fails error.Error { code: "too_many_steps", .. }
}

test "an owner who is over their quota can still say no" {
  var state = sample_state(), tx = tx_of("olga")
  (olga, seen) = (state.writer(tx, "a"), Version { step: "1", revision: 1 })
  state.decide_consent(edit tx, olga, seen, true)

  large = Event.region_added(NewRegion { name: "a".repeat(1_000_000) })
  for _ in 0..100 { state.record(edit tx, "a", large) }
  expect state.record(edit tx, "a", large) fails error.Error { code: "over_quota", .. }

  state.withdraw_consent(edit tx, olga, "1")
  expect state.step(olga, "1").consent == :withdrawn
  state.decide_consent(edit tx, olga, seen, false)
  state.cancel(edit tx, olga, "1")

  var other_tx = tx_of("cora")
  _ = state.propose(edit other_tx, state.writer(other_tx, "a"), step_by("cora").scope)
}

// Returns the transaction of someone who has now stored as much as they may.
fn past_quota(edit state: State, person: Str) -> Tx {
  var tx = tx_of(person)
  state.record(edit tx, "a", :artwork_registered, other_bytes: 100_000_000)
  tx
}

test "past their quota, a reviewer can object only to a pair that has a yes" {
  var state = sample_state()
  state.steps.remove(("a", "9"))
  for id in ["1", "2"] {
    expect state.steps.update(("a", id), step => {
      step.scope.is_reversible = true
      step.consent = :given
    })
  }

  state.seats.put(("a", "ruth"), Seat { is_reviewer: true })
  var tx = past_quota(edit state, "remy"), other_tx = tx_of("ruth")
  (remy, ruth) = (state.writer(tx, "a"), state.writer(other_tx, "a"))
  seen = pair(version("1"), version("2"))

  // The store would discard this copy, as it does the edits of any change that fails.
  var refused = copy state
  expect refused.decide_compatibility(edit tx, remy, seen, false) fails error.Error {
    status: 409,
    code: "over_quota",
    ..,
  }

  expect refused.history.count_under("a") == state.history.count_under("a")

  state.decide_compatibility(edit other_tx, ruth, seen, true)
  for id in ["1", "2"] { expect state.needs(ruth, id, state.step(ruth, id)).are_met() }
  state.decide_compatibility(edit tx, remy, seen, false)
  expect holds_up(state, "1", "2") and holds_up(state, "2", "1")

  // Asking for what is already so succeeds, even once the yes has gone.
  state.decide_compatibility(edit other_tx, ruth, seen, false)
  state.decide_compatibility(edit tx, remy, seen, false)
}

test "past their quota, nobody begins or ends work, except to ask for what is already so" {
  var state = cleared_state(), tx = tx_of("cora")
  state.seats.put(("a", "carl"), Seat { is_conservator: true })
  var full = past_quota(edit state, "carl")
  (cora, carl) = (state.writer(tx, "a"), state.writer(full, "a"))
  is_completed = each(false, true)

  var refused = copy state
  expect refused.begin(edit full, carl, version("1")) fails error.Error { code: "over_quota", .. }
  state.begin(edit tx, cora, version("1"))
  state.begin(edit full, carl, version("1"))

  refused = copy state
  expect refused.end(edit full, carl, "1", is_completed, "Done") fails error.Error {
    code: "over_quota",
    ..,
  }

  state.end(edit tx, cora, "1", is_completed, "Done")
  state.end(edit full, carl, "1", is_completed, "Done")
}

test "past their quota, an owner hands nothing over, except to whoever has it" {
  var state = state_with_carl()
  var tx = past_quota(edit state, "olga")
  olga = state.writer(tx, "a")
  state.hand_over(edit tx, olga, "1", "cora")
  expect state.hand_over(edit tx, olga, "1", "carl") fails error.Error { code: "over_quota", .. }
}

test "descriptions count toward their author's quota" {
  var state = sample_state(), tx = tx_of("cora")
  cora = state.writer(tx, "a")
  large = Event.region_added(NewRegion { name: "a".repeat(1_000_000) })
  for _ in 0..99 { state.record(edit tx, "a", large) }

  // Less than 1 MB is left, and each of these takes 16 KB.
  description: Description = "🎨".repeat(4_000)
  for i in 0..63 {
    state.add_region(edit tx, cora, Region {
      name: "{i}",
      description,
    }) catch error.Error { status: 409, .. } {}
  }

  expect state.add_region(edit tx, cora, region_named("Sea")) fails error.Error {
    code: "over_quota",
    ..,
  }
}

// The memory that all the rows hold. A new table won't compile until it's listed here.
fn memory_of(state: State) -> Int {
  State { names, artworks, seats, regions, steps, compatibility, history } = state
  memory_in(names.all().to_list())
    + memory_in(artworks.all().to_list())
    + memory_in(seats.all().to_list())
    + memory_in(regions.all().to_list())
    + memory_in(steps.all().to_list())
    + memory_in(compatibility.all().to_list())
    + memory_in(history.all().to_list())
}

// Each row is measured alone, since a list's own memory is rounded up in large steps.
fn memory_in<T: Owned>(rows: [T]) -> Int {
  rows.sum(row => bytes.memory_size(row) else panic("a row can be measured"))
}

// Checks what has been stored since `before`, and moves that up to `state`. A scope is stored
// twice, and an entry's size is only an estimate, so this allows a factor of three, and 500 bytes
// for the fixed parts of the rows.
fn expect_counted(edit before: State, state: State, person: Str) {
  counted =
    state.history.sum_by(it => it.bytes, person) - before.history.sum_by(it => it.bytes, person)
  expect memory_of(state) - memory_of(before) <= 3 * counted + 500
  before = copy state
}

type NameSize = Int where 1 <= it <= 190
type LongSize = Int where 1 <= it <= 4_000
type ListSize = Int where 1 <= it <= 50

test "whatever a person stores, their quota counts a fair share of it" (
  name_size: NameSize,
  long_size: LongSize,
  list_size: ListSize,
) {
  letter = each("a", "🎨")
  names: List<Name> = List.filled_by(list_size, i => letter.repeat(name_size) + "{i}")
  long = letter.repeat(long_size)

  var before = State {}, state = State {}, tx = tx_of("")
  olga = members.add_account(edit tx, "olga", members.no_password(), database).to_member()
  saved_state.act_as(edit tx, olga.id)
  artwork = state.register_artwork(edit tx, names[0], long)
  expect_counted(edit before, state, olga.id)

  every_role = Seat { is_conservator: true, is_reviewer: true }
  state.appoint(edit tx, state.writer(tx, artwork), olga, every_role)
  expect_counted(edit before, state, olga.id)

  viewer = state.writer(tx, artwork)
  for name in names {
    state.add_region(edit tx, viewer, Region { name, description: long })
    expect_counted(edit before, state, olga.id)
  }

  small = step_by(olga.id, names[0]).scope
  large = Scope { method: long, materials: names, regions: Set.of(names), is_reversible: true }
  first = state.propose(edit tx, viewer, small)
  expect_counted(edit before, state, olga.id)
  second = state.propose(edit tx, viewer, large)
  expect_counted(edit before, state, olga.id)
  state.revise(edit tx, viewer, first, large)
  expect_counted(edit before, state, olga.id)
  state.decide_compatibility(edit tx, viewer, pair(version(first, 2), version(second)), true)
  expect_counted(edit before, state, olga.id)
  carl = members.add_account(edit tx, "carl", members.no_password(), database).to_member()
  state.appoint(edit tx, viewer, carl, every_role)
  expect_counted(edit before, state, olga.id)
  state.hand_over(edit tx, viewer, second, carl.id)
  expect_counted(edit before, state, olga.id)
  state.decide_consent(edit tx, viewer, version(second), true)
  expect_counted(edit before, state, olga.id)
  state.begin(edit tx, viewer, version(second))
  expect_counted(edit before, state, olga.id)
  state.end(edit tx, viewer, second, true, long)
  expect_counted(edit before, state, olga.id)
}
