// These tests break each rule in `State.rules` on purpose. The routes never do, so nothing else
// would notice if a rule were weakened or removed.

import bytes
import ./region_names { alike }

fn artwork_of(owner: Str) -> Artwork { Artwork { owner, title: "Harbor", description: "" } }
fn region_named(name: Name) -> Region { Region { name, description: "" } }

fn step_by(proposer: Str, region: Name = "Sky") -> Step {
  scope = Scope {
    method: "Remove varnish",
    materials: [],
    regions: Set.of([region]),
    is_reversible: false,
  }

  Step { proposer, scope, proposal_entry: 2 }  // That's the sample's next entry.
}

// Olga owns the artwork "a". Cora is its conservator, and has proposed the irreversible steps "1"
// and "2" for its sky, and canceled the step "0". Both of them are reviewers, as Remy is, but Ivan
// can only read. Dora proposed the step "9", and has since left the team.
fn sample_state() -> State {
  var state = State {}
  state.artworks.put("a", artwork_of("olga"))
  state.seats.put(("a", "olga"), Seat { is_reviewer: true })
  state.seats.put(("a", "cora"), Seat { is_conservator: true, is_reviewer: true })
  state.seats.put(("a", "ivan"), Seat {})
  state.seats.put(("a", "remy"), Seat { is_reviewer: true })
  for person in ["olga", "cora", "ivan", "remy"] { state.names.put(person, person) }
  state.regions.put(("a", "sky"), region_named("Sky"))
  for id in ["1", "2"] { state.steps.put(("a", id), step_by("cora")) }
  state.steps.put(("a", "9"), step_by("dora"))
  state.steps.put(("a", "0"), Step { ..step_by("cora"), is_canceled: true })
  add_entry(edit state, "a", "olga")
  state
}

fn add_entry(edit state: State, artwork: Str, by: Str, at: Moment = Moment.epoch()) {
  number = state.history.count_under(artwork) + 1
  state.history.put((artwork, number), Entry { at, by, event: :artwork_registered })
}

// Returns the name of the first rule that `user` would break by this edit of the sample, or "".
fn broken_by(user: Str, make_edit: fn(edit State)) -> Text {
  broken_from(sample_state(), user, make_edit)
}

fn broken_from(before: State, user: Str, make_edit: fn(edit State)) -> Text {
  var after = copy before, tx = saved_state.fake_tx(user, Moment.epoch())
  make_edit(edit after)
  saved_state.run_rules(before, after, edit tx)
  if tx.broken_rule is some(rule) { "{rule.text()}" } else { "" }
}

// Like `broken_by`, for an edit that's recorded as `event`.
fn broken_with(user: Str, event: Event, make_edit: fn(edit State), artwork: Str = "a") -> Text {
  broken_by(user, state => {
    make_edit(edit state)
    number = state.history.count_under(artwork) + 1
    state.history.put((artwork, number), Entry { at: Moment.epoch(), by: user, event })
  })
}

fn version(step: Str, revision: Int = 1) -> Version { Version { step, revision } }
fn pair(first: Version, second: Version) -> Pair { Pair { first, second } }

fn proposal(id: Str, step: Step) -> Proposal {
  Proposal { step: id, revision: step.revision, scope: step.scope }
}

test "an artwork is registered by its owner, and never changes" {
  rule = "an artwork is registered by its owner, and never changes"
  expect broken_with(
    "cora",
    :artwork_registered,
    state => state.artworks.put("b", artwork_of("cora")),
    "b",
  ) == ""
  expect broken_by("cora", state => state.artworks.put("b", artwork_of("olga"))) == rule
  expect broken_by("cora", state => state.artworks.put("a", artwork_of("cora"))) == rule
  expect broken_by("olga", state => state.artworks.remove("a")) == rule
}

test "only the owner changes the team, and they stay on it" {
  rule = "only the owner changes the team, and they stay on it"
  dismissed = Event.member_dismissed(Dismissal { name: "cora" })
  expect broken_with("olga", dismissed, state => state.seats.remove(("a", "cora"))) == ""
  expect broken_by("olga", state => state.seats.remove(("a", "olga"))) == rule
  expect broken_by("remy", state => state.seats.remove(("a", "cora"))) == rule
  expect broken_by("sam", state => state.seats.put(("a", "sam"), Seat {})) == rule
}

fn add_sea(edit state: State) { state.regions.put(("a", "sea"), region_named("Sea")) }

test "a region never changes" {
  rule = "a region never changes"
  expect broken_with("cora", :region_added(NewRegion { name: "Sea" }), add_sea) == ""
  expect broken_by("olga", state => state.regions.put(("a", "sky"), region_named("Sea"))) == rule
  expect broken_by("olga", state => state.regions.remove(("a", "sky"))) == rule
}

test "only the owner or a conservator adds a region" {
  added = Event.region_added(NewRegion { name: "Sea" })
  expect broken_with(each("olga", "cora"), added, add_sea) == ""
  expect broken_with(each("remy", "sam"), added, add_sea)
    == "only the owner or a conservator adds a region"
}

test "a conservator proposes a step in their own name, and it's never removed" {
  rule = "a conservator proposes a step in their own name, and it's never removed"
  proposed = Event.step_proposed(proposal("3", step_by("cora")))
  expect broken_with("cora", proposed, state => state.steps.put(("a", "3"), step_by("cora"))) == ""
  expect broken_by("cora", state => state.steps.put(("a", "3"), step_by("remy"))) == rule
  expect broken_by("remy", state => state.steps.put(("a", "3"), step_by("remy"))) == rule
  expect broken_by("cora", state => state.steps.remove(("a", "1"))) == rule
}

test "a step names its regions exactly as its artwork does" {
  step = step_by("cora", each("sky", "Sea"))
  expect broken_by("cora", state => state.steps.put(("a", "3"), step))
    == "a step names its regions exactly as its artwork does"
}

fn edit_step(edit state: State, make_edit: fn(edit Step)) {
  expect state.steps.update(("a", "1"), make_edit)
}

test "a change of scope is its proposer's, and makes a new revision with no consent or approval" {
  rule = "a change of scope is its proposer's, and makes a new revision with no consent or approval"
  var revised = Step { ..step_by("cora"), revision: 2 }
  revised.scope.materials.push("acetone")
  event = Event.step_revised(proposal("1", revised))
  expect broken_with("cora", event, state => state.steps.put(("a", "1"), revised)) == ""
  expect broken_by("olga", state => edit_step(edit state, step => step = copy revised)) == rule

  by_dora = Step { ..revised, proposer: "dora" }
  expect broken_by("dora", state => state.steps.put(("a", "9"), by_dora)) == rule

  wrong = each(
    Step { ..revised, revision: 1 },
    Step { ..revised, consent: :given },
    Step { ..revised, approvals: Verdicts { answers: Map.of_pairs([("remy", true)]) } },
    Step { ..step_by("cora"), revision: 2 },
  )
  expect broken_by("cora", state => edit_step(edit state, step => step = wrong)) == rule
}

test "a step is marked when it's revised over a refusal, only then, and for good" {
  rule = "a step is marked when it's revised over a refusal, only then, and for good"
  (was_marked, approves, is_marked) = (each(false, true), each(false, true), each(false, true))
  var before = sample_state()
  edit_step(edit before, step => {
    step.was_revised_over_refusal = was_marked
    step.approvals.answers["remy"] = approves
  })

  var revised = Step { ..step_by("cora"), revision: 2, was_revised_over_refusal: is_marked }
  revised.scope.is_reversible = true
  entry = Entry { at: Moment.epoch(), by: "cora", event: :step_revised(proposal("1", revised)) }
  expect broken_from(before, "cora", state => {
    state.steps.put(("a", "1"), revised)
    state.history.put(("a", 2), entry)
  }) == if is_marked == (was_marked or not approves) { "" } else { rule }

  expect broken_from(before, "cora", state => {
    edit_step(edit state, step => step.was_revised_over_refusal = not was_marked)
  }) == rule

  marked = Step { ..step_by("cora"), was_revised_over_refusal: true }
  expect broken_by("cora", state => state.steps.put(("a", "3"), marked)) == rule
}

fn cancel_step(edit state: State) { edit_step(edit state, step => step.is_canceled = true) }

test "only the owner or the proposer cancels a step, and that's final" {
  rule = "only the owner or the proposer cancels a step, and that's final"
  for user in ["olga", "cora", "remy"] {
    expect broken_with(user, :step_canceled(version("1")), cancel_step)
      == if user == "remy" { rule } else { "" }
    expect broken_by(user, state => state.steps.put(("a", "0"), step_by("cora"))) == rule
  }
}

fn set_consent(edit state: State, consent: Consent) {
  edit_step(edit state, step => step.consent = consent)
}

test "only the owner gives, declines or withdraws consent" {
  rule = "only the owner gives, declines or withdraws consent"
  (consent, event) = each(
    (Consent.given, Event.consent_given(version("1"))),
    (Consent.declined, Event.consent_declined(version("1"))),
    (Consent.withdrawn, Event.consent_withdrawn(version("1"))),
  )
  expect broken_with("olga", event, state => set_consent(edit state, consent)) == ""
  expect broken_by("cora", state => edit_step(edit state, step => step.consent = consent)) == rule
  expect broken_by("cora", state => state.steps.put(("a", "3"), Step {
    ..step_by("cora"),
    consent,
  })) == rule
}

fn approve_as(edit state: State, reviewer: Str) {
  edit_step(edit state, step => step.approvals.answers[reviewer] = true)
}

test "an approval is a reviewer's own, and never the owner's or the proposer's" {
  rule = "an approval is a reviewer's own, and never the owner's or the proposer's"
  approved = Event.approval_given(version("1"))
  expect broken_with("remy", approved, state => approve_as(edit state, "remy")) == ""
  for other in ["olga", "cora", "ivan"] {
    expect broken_by(other, state => approve_as(edit state, other)) == rule
    expect broken_by("remy", state => approve_as(edit state, other)) == rule
  }
}

fn find_compatible_as(edit state: State, reviewer: Str, revisions: (Int, Int) = (1, 1)) {
  (first, second) =
    (Version { step: "1", revision: revisions.0 }, Version { step: "2", revision: revisions.1 })
  state.compatibility.put(("a", first, second), Verdicts {
    answers: Map.of_pairs([(reviewer, true)]),
  })
}

test "a compatibility review is a reviewer's own, and is about the steps as they are now" {
  rule = "a compatibility review is a reviewer's own, and is about the steps as they are now"
  found = Event.found_compatible(pair(version("1"), version("2")))
  expect broken_with("remy", found, state => find_compatible_as(edit state, "remy")) == ""
  expect broken_by("ivan", state => find_compatible_as(edit state, "ivan")) == rule
  expect broken_by("cora", state => find_compatible_as(edit state, "remy")) == rule
  expect broken_by("remy", state => find_compatible_as(edit state, "remy", (2, 1))) == rule
  expect broken_by("remy", state => find_compatible_as(edit state, "remy", (1, 2))) == rule
}

// The sample, with the step "1" cleared and alone on the sky.
fn cleared_state() -> State {
  var state = sample_state()
  for id in ["2", "9"] { state.steps.remove(("a", id)) }
  set_consent(edit state, :given)
  approve_as(edit state, "remy")
  state
}

fn work_by(person: Str) -> Work { Work { begun_by: person, begun_at: Moment.epoch() } }

fn begun_state() -> State {
  var state = cleared_state()
  edit_step(edit state, step => step.work = work_by("cora"))
  state
}

// Like `broken_from`, for a change to the step "1" that's recorded as `event`.
fn broken_on_step(before: State, user: Str, event: Event, make_edit: fn(edit Step)) -> Text {
  broken_from(before, user, state => {
    edit_step(edit state, make_edit)
    state.history.put(("a", 2), Entry { at: Moment.epoch(), by: user, event })
  })
}

fn broken_by_beginning(before: State, user: Str, work: Work) -> Text {
  broken_on_step(before, user, :work_begun(version("1")), step => step.work = copy work)
}

test "a conservator begins a step in their own name, and only while it's cleared" {
  rule = "a conservator begins a step in their own name, and only while it's cleared"
  var before = cleared_state()
  own = work_by("cora")
  expect broken_by_beginning(before, "cora", own) == ""
  expect broken_by_beginning(before, "olga", work_by("olga")) == rule
  expect broken_by_beginning(before, "cora", work_by("olga")) == rule
  expect broken_by_beginning(before, "cora", Work { ..own, begun_at: own.begun_at - 1h }) == rule
  expect broken_on_step(before, "cora", :work_begun(version("1", 2)), step => step.work = copy own)
    == "every change is recorded as what it is"

  match each(0..4) {
    0 => set_consent(edit before, :withdrawn)
    1 => edit_step(edit before, step => step.approvals = Verdicts {})
    2 => before.steps.put(("a", "2"), step_by("cora"))
    else => cancel_step(edit before)
  }

  expect broken_by_beginning(before, "cora", own) == rule
}

test "a step that has begun keeps its scope and its beginning, and isn't canceled" {
  rule = "a step that has begun keeps its scope and its beginning, and isn't canceled"
  var revised = Step { ..step_by("cora"), revision: 2, work: work_by("cora") }
  revised.scope.materials.push("acetone")
  expect broken_from(begun_state(), "cora", state => state.steps.put(("a", "1"), revised)) == rule
  expect broken_from(begun_state(), "cora", cancel_step) == rule
  for work in [none, some(work_by("olga"))] {
    expect broken_from(begun_state(), "cora", state => {
      edit_step(edit state, step => step.work = copy work)
    }) == rule
  }
}

fn ending_by(person: Str, is_completed: Bool) -> Ending {
  Ending { by: person, at: Moment.epoch(), entry: 2, is_completed, note: "Done" }
}

fn ending_event(is_completed: Bool, note: Str = "Done") -> Event {
  outcome = Outcome { step: "1", revision: 1, note }
  if is_completed { :work_completed(outcome) } else { :work_stopped(outcome) }
}

fn end_with(edit step: Step, ending: Ending?) { step.work = Work { ..work_by("cora"), ending } }

fn broken_by_ending(before: State, user: Str, ending: Ending) -> Text {
  broken_on_step(
    before,
    user,
    ending_event(ending.is_completed),
    step => end_with(edit step, ending),
  )
}

test "a conservator completes work that lacks nothing, they or the owner stop it, and that's final" {
  rule =
    "a conservator completes work that lacks nothing, they or the owner stop it, and that's final"
  var before = begun_state(), halted = begun_state()
  set_consent(edit halted, :withdrawn)
  is_completed = each(false, true)
  own = ending_by("cora", is_completed)
  unless_stopped = if is_completed { rule } else { "" }
  expect broken_by_ending(before, "cora", own) == ""
  expect broken_by_ending(halted, "cora", own) == unless_stopped
  expect broken_by_ending(before, "olga", ending_by("olga", is_completed)) == unless_stopped
  expect broken_by_ending(before, "remy", ending_by("remy", is_completed)) == rule
  expect broken_by_ending(before, "cora", ending_by("olga", is_completed)) == rule
  expect broken_by_ending(before, "cora", Ending { ..own, at: own.at - 1h }) == rule

  for event in [ending_event(not is_completed), ending_event(is_completed, "Other")] {
    expect broken_on_step(before, "cora", event, step => end_with(edit step, own))
      == "every change is recorded as what it is"
  }

  edit_step(edit before, step => end_with(edit step, own))
  expect broken_by_ending(before, "cora", ending_by("cora", not is_completed)) == rule
  expect broken_by_ending(before, "cora", Ending { ..own, note: "Other" }) == rule
  expect broken_by_beginning(before, "cora", work_by("cora")) == rule
}

// The sample, with Carl as a second conservator.
fn state_with_carl() -> State {
  var state = sample_state()
  state.seats.put(("a", "carl"), Seat { is_conservator: true })
  state.names.put("carl", "carl")
  state
}

const cora_to_carl = Handover { step: "1", revision: 1, from: "cora", to: "carl" }

fn give_to(edit step: Step, person: Str) { step = step.handed_to(person) }

fn broken_by_handover(before: State, user: Str, said: Handover = cora_to_carl) -> Text {
  broken_on_step(before, user, :step_handed_over(said), step => give_to(edit step, "carl"))
}

test "only the owner hands a step over, as it is, to a conservator, and before work begins" {
  rule = "only the owner hands a step over, as it is, to a conservator, and before work begins"
  var before = state_with_carl()
  expect broken_by_handover(before, "olga") == ""
  for other in ["cora", "carl"] { expect broken_by_handover(before, other) == rule }
  for other in ["olga", "remy", "dora"] {
    expect broken_by("olga", state => state.steps.put(("a", "1"), step_by(other))) == rule
  }

  change = each(0..4)
  expect broken_on_step(before, "olga", :step_handed_over(cora_to_carl), step => {
    give_to(edit step, "carl")
    match change {
      0 => step.scope.materials.push("acetone")
      1 => step.revision = 2
      2 => step.consent = :given
      else => step.proposal_entry = 3
    }
  }) == rule

  match change {
    0 => cancel_step(edit before)
    1 => edit_step(edit before, step => step.work = work_by("cora"))
    2 => before.seats.put(("a", "carl"), Seat { is_reviewer: true })
    else => before.seats.remove(("a", "carl"))
  }

  expect broken_by_handover(before, "olga") == rule
}

test "a step remembers who has written it, and nobody else" {
  rule = "a step remembers who has written it, and nobody else"
  (is_inherited, authors) =
    (each(false, true), each(Set<Text>(), Set<Text>.of(["cora"]), Set<Text>.of(["cora", "carl"])))
  names_cora_alone = authors == Set.of(["cora"])
  var before = state_with_carl()

  proposed = Step { ..step_by("cora"), is_inherited, earlier_authors: authors }
  expect broken_with("cora", :step_proposed(proposal("3", proposed)), state => {
    state.steps.put(("a", "3"), proposed)
  }) == if not is_inherited and authors.is_empty() { "" } else { rule }

  // Cora wrote it, and Carl has only been handed it, so handing it back doesn't add him.
  for (from, to) in [("cora", "carl"), ("carl", "cora"), ("cora", "carl")] {
    handed = Step { ..proposed, proposer: to }
    said = Handover { ..cora_to_carl, from, to }
    expect broken_on_step(before, "olga", :step_handed_over(said), step => step = copy handed)
      == if is_inherited and names_cora_alone { "" } else { rule }
    edit_step(edit before, step => give_to(edit step, to))
  }

  var revised = Step { ..proposed, proposer: "carl", revision: 2 }
  revised.scope.materials.push("acetone")
  expect broken_on_step(before, "carl", :step_revised(proposal("1", revised)), step => {
    step = copy revised
  }) == if not is_inherited and names_cora_alone { "" } else { rule }
}

test "nobody approves a step that they wrote before it was handed over" {
  var before = state_with_carl()
  edit_step(edit before, step => give_to(edit step, "carl"))
  user = each("cora", "remy")
  expect broken_on_step(before, user, :approval_given(version("1")), step => {
    step.approvals.answers[user] = true
  })
    == if user == "remy" {
      ""
    } else {
      "an approval is a reviewer's own, and never the owner's or the proposer's"
    }
}

test "an entry that misstates a handover doesn't record it" {
  said = each(
    Handover { ..cora_to_carl, step: "2" },
    Handover { ..cora_to_carl, revision: 2 },
    Handover { ..cora_to_carl, from: "olga" },
    Handover { ..cora_to_carl, to: "remy" },
  )
  expect broken_by_handover(state_with_carl(), "olga", said)
    == "every change is recorded as what it is"
}

test "a step's proposal and ending keep their true places in the history" {
  rule = "a step's proposal and ending keep their true places in the history"
  wrong = each(1, 3)
  misplaced = Step { ..step_by("cora"), proposal_entry: wrong }
  expect broken_by("cora", state => state.steps.put(("a", "3"), misplaced)) == rule

  var revised = Step { ..misplaced, revision: 2 }
  revised.scope.materials.push("acetone")
  expect broken_by("cora", state => state.steps.put(("a", "1"), revised)) == rule

  ending = Ending { ..ending_by("cora", true), entry: wrong }
  expect broken_by_ending(begun_state(), "cora", ending) == rule
}

test "the history only grows, and says truly who acted and when" {
  rule = "the history only grows, and says truly who acted and when"
  rewritten = Entry { at: Moment.epoch(), by: "cora", event: :artwork_registered }
  expect broken_with("cora", :region_added(NewRegion { name: "Sea" }), add_sea) == ""
  expect broken_by("cora", state => add_entry(edit state, "a", "olga")) == rule
  expect broken_by("cora", state => add_entry(edit state, "a", "cora", Moment.epoch() - 1h)) == rule
  expect broken_by("cora", state => state.history.put(("a", 1), rewritten)) == rule
  expect broken_by("olga", state => state.history.remove(("a", 1))) == rule

  // A new entry can't be slipped in before the others, or leave a gap.
  expect broken_by("cora", state => state.history.put(("a", each(0, 3)), rewritten)) == rule
}

test "every change is recorded" {
  rule = "every change is recorded as what it is"
  expect broken_by("remy", state => find_compatible_as(edit state, "remy")) == rule
  expect broken_by("cora", state => state.steps.put(("a", "3"), step_by("cora"))) == rule
  expect broken_by("olga", state => state.artworks.put("b", artwork_of("olga"))) == rule
  expect broken_by("olga", state => state.seats.remove(("a", "cora"))) == rule
  expect broken_by("olga", state => state.regions.put(("a", "sea"), region_named("Sea"))) == rule
}

test "an entry that misstates a decision doesn't record it" {
  rule = "every change is recorded as what it is"
  (one, two) = (version("1"), version("2"))
  for event in [Event.consent_declined(one), :consent_given(two), :consent_given(version("1", 2))] {
    expect broken_with("olga", event, state => set_consent(edit state, :given)) == rule
  }

  for event in [Event.approval_refused(one), :approval_given(two), :consent_given(one)] {
    expect broken_with("remy", event, state => approve_as(edit state, "remy")) == rule
  }

  for event in [
    Event.found_incompatible(pair(one, two)),
    :found_compatible(pair(one, version("0"))),
  ] {
    expect broken_with("remy", event, state => find_compatible_as(edit state, "remy")) == rule
  }

  // Nor can a second change pass under the entry of the first.
  expect broken_with("olga", :step_canceled(one), state => {
    cancel_step(edit state)
    set_consent(edit state, :given)
  }) == rule
}

test "an entry that misstates a step, a region or a seat doesn't record it" {
  rule = "every change is recorded as what it is"
  (step, elsewhere) = (step_by("cora"), step_by("cora", "Sea"))
  for event in [Event.step_proposed(proposal("3", elsewhere)), :step_revised(proposal("3", step))] {
    expect broken_with("cora", event, state => state.steps.put(("a", "3"), step)) == rule
  }

  var revised = Step { ..step, revision: 2 }
  revised.scope.materials.push("acetone")
  as_before = Event.step_revised(Proposal { step: "1", revision: 2, scope: step.scope })
  expect broken_with("cora", as_before, state => state.steps.put(("a", "1"), revised)) == rule
  expect broken_with("cora", :step_canceled(version("2")), cancel_step) == rule
  expect broken_with("cora", :region_added(NewRegion { name: "Sky" }), add_sea) == rule

  reviewer = Appointment { name: "ivan", conservator: false, reviewer: true }
  for event in [
    Event.member_appointed(reviewer),
    :member_appointed(Appointment { ..reviewer, name: "remy" }),
    :member_appointed(Appointment { ..reviewer, conservator: true }),
    :member_dismissed(Dismissal { name: "ivan" }),
    :artwork_registered,
  ] {
    expect broken_with("olga", event, state => state.seats.put(("a", "ivan"), Seat {
      is_reviewer: true,
    })) == if event == :member_appointed(reviewer) { "" } else { rule }
  }
}

test "an entry tells of a change that was made" {
  expect broken_with("olga", :consent_withdrawn(version("1")), _ => {})
    == "an entry tells of a change that was made"
}

test "only the team changes an artwork's record" {
  canceled = Step { ..step_by("dora"), is_canceled: true }
  for user in ["olga", "dora"] {
    expect broken_with(
      user,
      :step_canceled(version("9")),
      state => state.steps.put(("a", "9"), canceled),
    ) == if user == "dora" { "only the team changes an artwork's record" } else { "" }
  }
}

test "a person's name never changes" {
  rule = "a person's name never changes"
  expect broken_by("olga", state => state.names.put("sam", "sam")) == ""
  expect broken_by("olga", state => state.names.put("olga", "remy")) == rule
  expect broken_by("olga", state => state.names.remove("remy")) == rule
}

fn tx_of(user: Str) -> Tx { saved_state.fake_tx(user, Moment.epoch()) }

// ## Which names are one region

type Word = sky | upper | cafe | rays | two | red | icon | marys | quoted | hyphenated

table spelling(word: Word, is_other_way: Bool) -> Str {
  :sky        | false => "sky"
  :sky        | true  => "SKY"
  :upper      | false => "upper"
  :upper      | true  => "Upper"
  :cafe       | false => "caf\u{e9}"
  :cafe       | true  => "CAFE\u{301}"
  :rays       | false => "\u{3b1}\u{3ba}\u{3c4}\u{3af}\u{3c2}"
  :rays       | true  => "\u{391}\u{39a}\u{3a4}\u{399}\u{301}\u{3a3}"
  :two        | _     => "2"
  :red        | false => "k\u{131}rm\u{131}z\u{131}"
  :red        | true  => "KIRMIZI"
  :icon       | false => "\u{ed}con"
  :icon       | true  => "I\u{301}CON"
  :marys      | _     => "Mary's"
  :quoted     | _     => `"sky"`
  :hyphenated | _     => "up-per"
}

fn one_like(char: Char, choice: u8) -> Char {
  choices = (alike.first_where(group => group.char_list().has(char)) else return char).char_list()
  choices[Int(choice) % choices.size]
}

// A character that has one of Unicode's properties. `range` and `offset` choose which.
data Pick { range: u8, offset: u8 }

fn Pick.char(self, property: Str) -> Char {
  bounds = unicode.property_ranges(property) else panic("Unicode has that property")
  at = Int(@range) % (bounds.size / 2) * 2
  code = bounds[at] + Int(@offset) % (bounds[at + 1] - bounds[at] + 1)
  Char.of(u32(code)) else panic("it isn't a surrogate")
}

// One way to type a word, with some whitespace before it, and something unseen after each of its
// characters. With no `space`, it's U+2800.
data Typing { is_other_way: Bool, choice: u8, space: Pick?, has_two_spaces: Bool, unseen: Unseen }
type Unseen = nothing | ignorable(Pick) | control(Pick) | format(Pick) | lost_picture

fn Typing.of(self, word: Word) -> Text {
  space = @space.map(pick => pick.char("White_Space")) else '\u{2800}'
  var typed = "{space}".repeat(if @has_two_spaces { 2 } else { 1 })
  for char in spelling(word, @is_other_way).chars {
    typed.push_char(one_like(char, @choice))
    match @unseen {
      :ignorable(pick) => typed.push_char(pick.char("Default_Ignorable_Code_Point"))
      :control(pick) if not pick.char("Cc").is_space() => typed.push_char(pick.char("Cc"))
      :format(pick) => typed.push_char(pick.char("Cf"))
      :lost_picture => typed.push_char('\u{fffc}')
      else => {}
    }
  }

  typed
}

// Cora adds a region, unless the artwork has it, and proposes a step for it. Returns the step's id.
fn propose_for(edit state: State, edit tx: Tx, name: Name) -> Text {
  cora = state.writer(tx, "a")
  state.add_region(edit tx, cora, region_named(name)) catch error.Error { status: 409, .. } {}
  state.propose(edit tx, cora, step_by("cora", name).scope)
}

fn holds_up(state: State, other: Str, id: Str) -> Bool {
  cora = state.writer(tx_of("cora"), "a")
  state.needs(cora, id, state.step(cora, id)).compatibility.has(version(other))
}

test "two steps hold each other up exactly when their regions read the same" (
  words: [Word; 2],
  other_word: Word,
  typings: [[Typing; 2]; 3],
) {
  var state = sample_state(), tx = tx_of("cora")
  phrases = [words, words, [words[0], other_word]]
  ids = List.filled_by(3, i => {
    name = typings[i][0].of(phrases[i][0]) + typings[i][1].of(phrases[i][1])
    propose_for(edit state, edit tx, name)
  })

  expect holds_up(state, ids[0], ids[1]) and holds_up(state, ids[1], ids[0])
  expect holds_up(state, ids[0], ids[2]) == (other_word == words[1])
}

test "saved regions that read the same can each still be named" {
  var state = sample_state(), tx = tx_of("cora")
  state.regions.put(("a", "sky\u{200b}"), region_named("Sky\u{200b}"))
  name: Name = each("Sky", "Sky\u{200b}")
  id = propose_for(edit state, edit tx, name)
  expect state.step(state.writer(tx, "a"), id).scope.regions == Set.of([name])
}

test "a step that's proposed for a saved look-alike, or revised to it, keeps that spelling" {
  var state = sample_state(), tx = tx_of("cora")
  cora = state.writer(tx, "a")
  names: List<Name> = ["upper sky", "upper  sky"]
  for name in names {
    state.regions.insert(("a", unicode.name_key(name)), region_named(name))
  }

  (first, second) = each((names[0], names[1]), (names[1], names[0]))
  id = state.propose(edit tx, cora, step_by("cora", first).scope)
  expect state.step(cora, id).scope.regions == Set.of([first])
  state.revise(edit tx, cora, id, step_by("cora", second).scope)
  expect state.step(cora, id).scope.regions == Set.of([second])
}

test "regions that were saved with different marks stay two, each found by its own spelling" {
  var state = sample_state(), tx = tx_of("cora"), owner_tx = tx_of("olga")
  (cora, olga) = (state.writer(tx, "a"), state.writer(owner_tx, "a"))
  names: List<Name> = each(
    ["Mary's robe", "Mary’s robe"],
    ["Kırmızı robe", "KIRMIZI robe"],
    ["upper sky", "upper sky\u{2800}"],
  )
  for name in names {
    state.regions.insert(("a", unicode.name_key(name)), region_named(name))
  }

  ids = names.map(name => {
    id = state.propose(edit tx, cora, Scope { ..step_by("cora", name).scope, is_reversible: true })
    state.decide_consent(edit owner_tx, olga, version(id), true)
    id
  })

  for i, name in names {
    step = state.step(cora, ids[i])
    expect step.scope.regions == Set.of([name]) and state.has_all_it_needs(cora, ids[i], step)
    for typed in [name, name.replace("robe", "ROBE"), name.replace(" ", "  "), "{name}\u{200b}"] {
      expect state.exact_region_name(cora, typed) == name
    }
  }
}

// ## Quotas

test "an artwork has at most 1,000 steps that haven't been canceled or ended" {
  var state = sample_state(), tx = tx_of("cora")
  (cora, scope) = (state.writer(tx, "a"), step_by("cora").scope)
  for _ in 3..1_000 { _ = state.propose(edit tx, cora, scope) }
  expect state.propose(edit tx, cora, scope) fails error.Error { code: "too_many_steps", .. }

  state.cancel(edit tx, cora, "1")
  state.add_region(edit tx, cora, region_named("Sea"))
  alone =
    state.propose(edit tx, cora, Scope { ..step_by("cora", "Sea").scope, is_reversible: true })

  var owner_tx = tx_of("olga")
  state.decide_consent(edit owner_tx, state.writer(owner_tx, "a"), version(alone), true)
  state.begin(edit tx, cora, version(alone))
  expect state.propose(edit tx, cora, scope) fails error.Error { code: "too_many_steps", .. }

  state.end(edit tx, cora, alone, false, "Left half cleaned")
  _ = state.propose(edit tx, cora, scope)
  expect state.propose(edit tx, cora, scope) fails error.Error { code: "too_many_steps", .. }
}

test "an owner who is over their quota can still say no" {
  var state = sample_state(), tx = tx_of("olga")
  (olga, seen) = (state.writer(tx, "a"), Version { step: "1", revision: 1 })
  state.decide_consent(edit tx, olga, seen, true)

  large = Event.region_added(NewRegion { name: "a".repeat(1_000_000) })
  for _ in 0..100 { state.record(edit tx, "a", large) }
  expect state.record(edit tx, "a", large) fails error.Error { code: "over_quota", .. }

  state.withdraw_consent(edit tx, olga, "1")
  expect state.step(olga, "1").consent == :withdrawn
  state.decide_consent(edit tx, olga, seen, false)
  state.cancel(edit tx, olga, "1")

  var other_tx = tx_of("cora")
  _ = state.propose(edit other_tx, state.writer(other_tx, "a"), step_by("cora").scope)
}

// Returns the transaction of someone who has now stored as much as they may.
fn past_quota(edit state: State, person: Str) -> Tx {
  var tx = tx_of(person)
  state.record(edit tx, "a", :artwork_registered, other_bytes: 100_000_000)
  tx
}

test "past their quota, a reviewer can object only to a pair that has a yes" {
  var state = sample_state()
  state.steps.remove(("a", "9"))
  for id in ["1", "2"] {
    expect state.steps.update(("a", id), step => {
      step.scope.is_reversible = true
      step.consent = :given
    })
  }

  state.seats.put(("a", "ruth"), Seat { is_reviewer: true })
  var tx = past_quota(edit state, "remy"), other_tx = tx_of("ruth")
  (remy, ruth) = (state.writer(tx, "a"), state.writer(other_tx, "a"))
  seen = pair(version("1"), version("2"))

  // The store would discard this copy, as it does the edits of any change that fails.
  var refused = copy state
  expect refused.decide_compatibility(edit tx, remy, seen, false) fails error.Error {
    status: 409,
    code: "over_quota",
    ..,
  }

  expect refused.history.count_under("a") == state.history.count_under("a")

  state.decide_compatibility(edit other_tx, ruth, seen, true)
  for id in ["1", "2"] { expect state.needs(ruth, id, state.step(ruth, id)).are_met() }
  state.decide_compatibility(edit tx, remy, seen, false)
  expect holds_up(state, "1", "2") and holds_up(state, "2", "1")

  // Asking for what is already so succeeds, even once the yes has gone.
  state.decide_compatibility(edit other_tx, ruth, seen, false)
  state.decide_compatibility(edit tx, remy, seen, false)
}

test "past their quota, nobody begins or ends work, except to ask for what is already so" {
  var state = cleared_state(), tx = tx_of("cora")
  state.seats.put(("a", "carl"), Seat { is_conservator: true })
  var full = past_quota(edit state, "carl")
  (cora, carl) = (state.writer(tx, "a"), state.writer(full, "a"))
  is_completed = each(false, true)

  var refused = copy state
  expect refused.begin(edit full, carl, version("1")) fails error.Error { code: "over_quota", .. }
  state.begin(edit tx, cora, version("1"))
  state.begin(edit full, carl, version("1"))

  refused = copy state
  expect refused.end(edit full, carl, "1", is_completed, "Done") fails error.Error {
    code: "over_quota",
    ..,
  }

  state.end(edit tx, cora, "1", is_completed, "Done")
  state.end(edit full, carl, "1", is_completed, "Done")
}

test "past their quota, an owner hands nothing over, except to whoever has it" {
  var state = state_with_carl()
  var tx = past_quota(edit state, "olga")
  olga = state.writer(tx, "a")
  state.hand_over(edit tx, olga, "1", "cora")
  expect state.hand_over(edit tx, olga, "1", "carl") fails error.Error { code: "over_quota", .. }
}

test "descriptions count toward their author's quota" {
  var state = sample_state(), tx = tx_of("cora")
  cora = state.writer(tx, "a")
  large = Event.region_added(NewRegion { name: "a".repeat(1_000_000) })
  for _ in 0..99 { state.record(edit tx, "a", large) }

  // Less than 1 MB is left, and each of these takes 16 KB.
  description: Description = "🎨".repeat(4_000)
  for i in 0..63 {
    state.add_region(edit tx, cora, Region {
      name: "{i}",
      description,
    }) catch error.Error { status: 409, .. } {}
  }

  expect state.add_region(edit tx, cora, region_named("Sea")) fails error.Error {
    code: "over_quota",
    ..,
  }
}

// The memory that all the rows hold. A new table won't compile until it's listed here.
fn memory_of(state: State) -> Int {
  State { names, artworks, seats, regions, steps, compatibility, history } = state
  memory_in(names.all().to_list())
    + memory_in(artworks.all().to_list())
    + memory_in(seats.all().to_list())
    + memory_in(regions.all().to_list())
    + memory_in(steps.all().to_list())
    + memory_in(compatibility.all().to_list())
    + memory_in(history.all().to_list())
}

// Each row is measured alone, since a list's own memory is rounded up in large steps.
fn memory_in<T: Owned>(rows: [T]) -> Int {
  rows.sum(row => bytes.memory_size(row) else panic("a row can be measured"))
}

// Checks what has been stored since `before`, and moves that up to `state`. A scope is stored
// twice, and an entry's size is only an estimate, so this allows a factor of three, and 500 bytes
// for the fixed parts of the rows.
fn expect_counted(edit before: State, state: State, person: Str) {
  counted =
    state.history.sum_by(it => it.bytes, person) - before.history.sum_by(it => it.bytes, person)
  expect memory_of(state) - memory_of(before) <= 3 * counted + 500
  before = copy state
}

type NameSize = Int where 1 <= it <= 190
type LongSize = Int where 1 <= it <= 4_000
type ListSize = Int where 1 <= it <= 50

test "whatever a person stores, their quota counts a fair share of it" (
  name_size: NameSize,
  long_size: LongSize,
  list_size: ListSize,
) {
  letter = each("a", "🎨")
  names: List<Name> = List.filled_by(list_size, i => letter.repeat(name_size) + "{i}")
  long = letter.repeat(long_size)

  var before = State {}, state = State {}, tx = tx_of("")
  olga = members.add_account(edit tx, "olga", members.no_password(), database).to_member()
  saved_state.act_as(edit tx, olga.id)
  artwork = state.register_artwork(edit tx, names[0], long)
  expect_counted(edit before, state, olga.id)

  every_role = Seat { is_conservator: true, is_reviewer: true }
  state.appoint(edit tx, state.writer(tx, artwork), olga, every_role)
  expect_counted(edit before, state, olga.id)

  viewer = state.writer(tx, artwork)
  for name in names {
    state.add_region(edit tx, viewer, Region { name, description: long })
    expect_counted(edit before, state, olga.id)
  }

  small = step_by(olga.id, names[0]).scope
  large = Scope { method: long, materials: names, regions: Set.of(names), is_reversible: true }
  first = state.propose(edit tx, viewer, small)
  expect_counted(edit before, state, olga.id)
  second = state.propose(edit tx, viewer, large)
  expect_counted(edit before, state, olga.id)
  state.revise(edit tx, viewer, first, large)
  expect_counted(edit before, state, olga.id)
  state.decide_compatibility(edit tx, viewer, pair(version(first, 2), version(second)), true)
  expect_counted(edit before, state, olga.id)
  carl = members.add_account(edit tx, "carl", members.no_password(), database).to_member()
  state.appoint(edit tx, viewer, carl, every_role)
  expect_counted(edit before, state, olga.id)
  state.hand_over(edit tx, viewer, second, carl.id)
  expect_counted(edit before, state, olga.id)
  state.decide_consent(edit tx, viewer, version(second), true)
  expect_counted(edit before, state, olga.id)
  state.begin(edit tx, viewer, version(second))
  expect_counted(edit before, state, olga.id)
  state.end(edit tx, viewer, second, true, long)
  expect_counted(edit before, state, olga.id)
}
