// These tests break each rule in `State.rules` on purpose. The routes never do, so nothing else
// would notice if a rule were weakened or removed.

// Returns the name of the first rule that `user` would break by this edit of the sample, or "".
fn broken_by(user: Str, make_edit: fn(edit State)) -> Text {
  broken_from(sample_state(), user, make_edit)
}

fn broken_from(before: State, user: Str, make_edit: fn(edit State)) -> Text {
  var after = copy before, tx = saved_state.fake_tx(user, Moment.epoch())
  make_edit(edit after)
  saved_state.run_rules(before, after, edit tx)
  if tx.broken_rule is some(rule) { "{rule.text()}" } else { "" }
}

// Like `broken_by`, for an edit that's recorded as `event`.
fn broken_with(user: Str, event: Event, make_edit: fn(edit State), artwork: Str = "a") -> Text {
  broken_by(user, state => {
    make_edit(edit state)
    number = state.history.count_under(artwork) + 1
    state.history.put((artwork, number), Entry { at: Moment.epoch(), by: user, event })
  })
}

// Like `broken_from`, for a change to the step "1" that's recorded as `event`.
fn broken_on_step(before: State, user: Str, event: Event, make_edit: fn(edit Step)) -> Text {
  broken_from(before, user, state => {
    edit_step(edit state, make_edit)
    state.history.put(("a", 2), Entry { at: Moment.epoch(), by: user, event })
  })
}

fn proposal(id: Str, step: Step) -> Proposal {
  Proposal { step: id, revision: step.revision, scope: step.scope }
}

// The same step in a second revision, which adds a material.
fn revision_of(step: Step) -> Step {
  var revised = Step { ..step, revision: 2 }
  revised.scope.materials.push("acetone")
  revised
}

// ## Artworks, teams and regions

test "an artwork is registered by its owner, and never changes" {
  rule = "an artwork is registered by its owner, and never changes"
  expect broken_with(
    "cora",
    :artwork_registered,
    state => state.artworks.put("b", artwork_of("cora")),
    "b",
  ) == ""
  expect broken_by("cora", state => state.artworks.put("b", artwork_of("olga"))) == rule
  expect broken_by("cora", state => state.artworks.put("a", artwork_of("cora"))) == rule
  expect broken_by("olga", state => state.artworks.remove("a")) == rule
}

test "only the owner changes the team, and they stay on it" {
  rule = "only the owner changes the team, and they stay on it"
  dismissed = Event.member_dismissed(Dismissal { name: "cora" })
  expect broken_with("olga", dismissed, state => state.seats.remove(("a", "cora"))) == ""
  expect broken_by("olga", state => state.seats.remove(("a", "olga"))) == rule
  expect broken_by("remy", state => state.seats.remove(("a", "cora"))) == rule
  expect broken_by("sam", state => state.seats.put(("a", "sam"), Seat {})) == rule
}

fn add_sea(edit state: State) { state.regions.put(("a", "sea"), region_named("Sea")) }

test "a region never changes" {
  rule = "a region never changes"
  expect broken_with("cora", :region_added(NewRegion { name: "Sea" }), add_sea) == ""
  expect broken_by("olga", state => state.regions.put(("a", "sky"), region_named("Sea"))) == rule
  expect broken_by("olga", state => state.regions.remove(("a", "sky"))) == rule
}

test "only the owner or a conservator adds a region" {
  added = Event.region_added(NewRegion { name: "Sea" })
  expect broken_with(each("olga", "cora"), added, add_sea) == ""
  expect broken_with(each("remy", "sam"), added, add_sea)
    == "only the owner or a conservator adds a region"
}

// ## Proposals

test "a conservator proposes a step in their own name, and it's never removed" {
  rule = "a conservator proposes a step in their own name, and it's never removed"
  proposed = Event.step_proposed(proposal("3", step_by("cora")))
  expect broken_with("cora", proposed, state => state.steps.put(("a", "3"), step_by("cora"))) == ""
  expect broken_by("cora", state => state.steps.put(("a", "3"), step_by("remy"))) == rule
  expect broken_by("remy", state => state.steps.put(("a", "3"), step_by("remy"))) == rule
  expect broken_by("cora", state => state.steps.remove(("a", "1"))) == rule
}

const cora_to_carl = Handover { step: "1", revision: 1, from: "cora", to: "carl" }

fn give_to(edit step: Step, person: Str) { step = step.handed_to(person) }

fn broken_by_handover(before: State, user: Str, said: Handover = cora_to_carl) -> Text {
  broken_on_step(before, user, :step_handed_over(said), step => give_to(edit step, "carl"))
}

test "only the owner hands a step over, as it is, to a conservator, and before work begins" {
  rule = "only the owner hands a step over, as it is, to a conservator, and before work begins"
  var before = state_with_carl()
  expect broken_by_handover(before, "olga") == ""
  for other in ["cora", "carl"] { expect broken_by_handover(before, other) == rule }
  for other in ["olga", "remy", "dora"] {
    expect broken_by("olga", state => state.steps.put(("a", "1"), step_by(other))) == rule
  }

  change = each(0..4)
  expect broken_on_step(before, "olga", :step_handed_over(cora_to_carl), step => {
    give_to(edit step, "carl")
    match change {
      0 => step.scope.materials.push("acetone")
      1 => step.revision = 2
      2 => step.consent = :given
      else => step.proposal_entry = 3
    }
  }) == rule

  match change {
    0 => cancel_step(edit before)
    1 => edit_step(edit before, step => step.work = work_by("cora"))
    2 => before.seats.put(("a", "carl"), Seat { is_reviewer: true })
    else => before.seats.remove(("a", "carl"))
  }

  expect broken_by_handover(before, "olga") == rule
}

test "a step remembers who has written it, and nobody else" {
  rule = "a step remembers who has written it, and nobody else"
  (is_inherited, authors) =
    (each(false, true), each(Set<Text>(), Set<Text>.of(["cora"]), Set<Text>.of(["cora", "carl"])))
  names_cora_alone = authors == Set.of(["cora"])
  var before = state_with_carl()

  proposed = Step { ..step_by("cora"), is_inherited, earlier_authors: authors }
  expect broken_with("cora", :step_proposed(proposal("3", proposed)), state => {
    state.steps.put(("a", "3"), proposed)
  }) == if not is_inherited and authors.is_empty() { "" } else { rule }

  // Cora wrote it, and Carl has only been handed it, so handing it back doesn't add him.
  for (from, to) in [("cora", "carl"), ("carl", "cora"), ("cora", "carl")] {
    handed = Step { ..proposed, proposer: to }
    said = Handover { ..cora_to_carl, from, to }
    expect broken_on_step(before, "olga", :step_handed_over(said), step => step = copy handed)
      == if is_inherited and names_cora_alone { "" } else { rule }
    edit_step(edit before, step => give_to(edit step, to))
  }

  revised = revision_of(Step { ..proposed, proposer: "carl" })
  expect broken_on_step(before, "carl", :step_revised(proposal("1", revised)), step => {
    step = copy revised
  }) == if not is_inherited and names_cora_alone { "" } else { rule }
}

test "a step names its regions exactly as its artwork does" {
  step = step_by("cora", each("sky", "Sea"))
  expect broken_by("cora", state => state.steps.put(("a", "3"), step))
    == "a step names its regions exactly as its artwork does"
}

test "a change of scope is its proposer's, and makes a new revision with no consent or approval" {
  rule = "a change of scope is its proposer's, and makes a new revision with no consent or approval"
  revised = revision_of(step_by("cora"))
  event = Event.step_revised(proposal("1", revised))
  expect broken_with("cora", event, state => state.steps.put(("a", "1"), revised)) == ""
  expect broken_by("olga", state => edit_step(edit state, step => step = copy revised)) == rule

  by_dora = Step { ..revised, proposer: "dora" }
  expect broken_by("dora", state => state.steps.put(("a", "9"), by_dora)) == rule

  wrong = each(
    Step { ..revised, revision: 1 },
    Step { ..revised, consent: :given },
    Step { ..revised, approvals: Verdicts { answers: Map.of_pairs([("remy", true)]) } },
    Step { ..step_by("cora"), revision: 2 },
  )
  expect broken_by("cora", state => edit_step(edit state, step => step = wrong)) == rule
}

test "a step is marked when it's revised over a refusal, only then, and for good" {
  rule = "a step is marked when it's revised over a refusal, only then, and for good"
  (was_marked, approves, is_marked) = (each(false, true), each(false, true), each(false, true))
  var before = sample_state()
  edit_step(edit before, step => {
    step.was_revised_over_refusal = was_marked
    step.approvals.answers["remy"] = approves
  })

  var revised = Step { ..step_by("cora"), revision: 2, was_revised_over_refusal: is_marked }
  revised.scope.is_reversible = true
  entry = Entry { at: Moment.epoch(), by: "cora", event: :step_revised(proposal("1", revised)) }
  expect broken_from(before, "cora", state => {
    state.steps.put(("a", "1"), revised)
    state.history.put(("a", 2), entry)
  }) == if is_marked == (was_marked or not approves) { "" } else { rule }

  expect broken_from(before, "cora", state => {
    edit_step(edit state, step => step.was_revised_over_refusal = not was_marked)
  }) == rule

  marked = Step { ..step_by("cora"), was_revised_over_refusal: true }
  expect broken_by("cora", state => state.steps.put(("a", "3"), marked)) == rule
}

fn cancel_step(edit state: State) { edit_step(edit state, step => step.is_canceled = true) }

test "only the owner or the proposer cancels a step, and that's final" {
  rule = "only the owner or the proposer cancels a step, and that's final"
  for user in ["olga", "cora", "remy"] {
    expect broken_with(user, :step_canceled(version("1")), cancel_step)
      == if user == "remy" { rule } else { "" }
    expect broken_by(user, state => state.steps.put(("a", "0"), step_by("cora"))) == rule
  }
}

// ## Decisions

test "only the owner gives, declines or withdraws consent" {
  rule = "only the owner gives, declines or withdraws consent"
  (consent, event) = each(
    (Consent.given, Event.consent_given(version("1"))),
    (Consent.declined, Event.consent_declined(version("1"))),
    (Consent.withdrawn, Event.consent_withdrawn(version("1"))),
  )
  expect broken_with("olga", event, state => set_consent(edit state, consent)) == ""
  expect broken_by("cora", state => edit_step(edit state, step => step.consent = consent)) == rule
  expect broken_by("cora", state => state.steps.put(("a", "3"), Step {
    ..step_by("cora"),
    consent,
  })) == rule
}

test "an approval is a reviewer's own, and never the owner's, the proposer's or an author's" {
  rule = "an approval is a reviewer's own, and never the owner's, the proposer's or an author's"
  approved = Event.approval_given(version("1"))
  expect broken_with("remy", approved, state => approve_as(edit state, "remy")) == ""
  for other in ["olga", "cora", "ivan"] {
    expect broken_by(other, state => approve_as(edit state, other)) == rule
    expect broken_by("remy", state => approve_as(edit state, other)) == rule
  }
}

test "nobody approves a step that they wrote before it was handed over" {
  var before = state_with_carl()
  edit_step(edit before, step => give_to(edit step, "carl"))
  user = each("cora", "remy")
  expect broken_on_step(before, user, :approval_given(version("1")), step => {
    step.approvals.answers[user] = true
  })
    == if user == "remy" {
      ""
    } else {
      "an approval is a reviewer's own, and never the owner's, the proposer's or an author's"
    }
}

fn find_compatible_as(edit state: State, reviewer: Str, revisions: (Int, Int) = (1, 1)) {
  (first, second) =
    (Version { step: "1", revision: revisions.0 }, Version { step: "2", revision: revisions.1 })
  state.compatibility.put(("a", first, second), Verdicts {
    answers: Map.of_pairs([(reviewer, true)]),
  })
}

test "a compatibility review is a reviewer's own, and is about the steps as they are now" {
  rule = "a compatibility review is a reviewer's own, and is about the steps as they are now"
  found = Event.found_compatible(pair(version("1"), version("2")))
  expect broken_with("remy", found, state => find_compatible_as(edit state, "remy")) == ""
  expect broken_by("ivan", state => find_compatible_as(edit state, "ivan")) == rule
  expect broken_by("cora", state => find_compatible_as(edit state, "remy")) == rule
  expect broken_by("remy", state => find_compatible_as(edit state, "remy", (2, 1))) == rule
  expect broken_by("remy", state => find_compatible_as(edit state, "remy", (1, 2))) == rule
}

// ## The work

fn broken_by_beginning(before: State, user: Str, work: Work) -> Text {
  broken_on_step(before, user, :work_begun(version("1")), step => step.work = copy work)
}

test "a conservator begins a step in their own name, and only while it's cleared" {
  rule = "a conservator begins a step in their own name, and only while it's cleared"
  var before = cleared_state()
  own = work_by("cora")
  expect broken_by_beginning(before, "cora", own) == ""
  expect broken_by_beginning(before, "olga", work_by("olga")) == rule
  expect broken_by_beginning(before, "cora", work_by("olga")) == rule
  expect broken_by_beginning(before, "cora", Work { ..own, begun_at: own.begun_at - 1h }) == rule
  expect broken_on_step(before, "cora", :work_begun(version("1", 2)), step => step.work = copy own)
    == "every change is recorded as what it is"

  match each(0..4) {
    0 => set_consent(edit before, :withdrawn)
    1 => edit_step(edit before, step => step.approvals = Verdicts {})
    2 => before.steps.put(("a", "2"), step_by("cora"))
    else => cancel_step(edit before)
  }

  expect broken_by_beginning(before, "cora", own) == rule
}

test "a step that has begun keeps its scope and its beginning, and isn't canceled" {
  rule = "a step that has begun keeps its scope and its beginning, and isn't canceled"
  revised = revision_of(Step { ..step_by("cora"), work: work_by("cora") })
  expect broken_from(begun_state(), "cora", state => state.steps.put(("a", "1"), revised)) == rule
  expect broken_from(begun_state(), "cora", cancel_step) == rule
  for work in [none, some(work_by("olga"))] {
    expect broken_from(begun_state(), "cora", state => {
      edit_step(edit state, step => step.work = copy work)
    }) == rule
  }
}

fn ending_by(person: Str, is_completed: Bool) -> Ending {
  Ending { by: person, at: Moment.epoch(), entry: 2, is_completed, note: "Done" }
}

fn ending_event(is_completed: Bool, note: Str = "Done") -> Event {
  outcome = Outcome { step: "1", revision: 1, note }
  if is_completed { :work_completed(outcome) } else { :work_stopped(outcome) }
}

fn end_with(edit step: Step, ending: Ending?) { step.work = Work { ..work_by("cora"), ending } }

fn broken_by_ending(before: State, user: Str, ending: Ending) -> Text {
  broken_on_step(
    before,
    user,
    ending_event(ending.is_completed),
    step => end_with(edit step, ending),
  )
}

test "a conservator completes work that lacks nothing, they or the owner stop it, and that's final" {
  rule =
    "a conservator completes work that lacks nothing, they or the owner stop it, and that's final"
  var before = begun_state(), halted = begun_state()
  set_consent(edit halted, :withdrawn)
  is_completed = each(false, true)
  own = ending_by("cora", is_completed)
  unless_stopped = if is_completed { rule } else { "" }
  expect broken_by_ending(before, "cora", own) == ""
  expect broken_by_ending(halted, "cora", own) == unless_stopped
  expect broken_by_ending(before, "olga", ending_by("olga", is_completed)) == unless_stopped
  expect broken_by_ending(before, "remy", ending_by("remy", is_completed)) == rule
  expect broken_by_ending(before, "cora", ending_by("olga", is_completed)) == rule
  expect broken_by_ending(before, "cora", Ending { ..own, at: own.at - 1h }) == rule

  for event in [ending_event(not is_completed), ending_event(is_completed, "Other")] {
    expect broken_on_step(before, "cora", event, step => end_with(edit step, own))
      == "every change is recorded as what it is"
  }

  edit_step(edit before, step => end_with(edit step, own))
  expect broken_by_ending(before, "cora", ending_by("cora", not is_completed)) == rule
  expect broken_by_ending(before, "cora", Ending { ..own, note: "Other" }) == rule
  expect broken_by_beginning(before, "cora", work_by("cora")) == rule
}

// ## The history

test "a step's proposal and ending keep their true places in the history" {
  rule = "a step's proposal and ending keep their true places in the history"
  wrong = each(1, 3)
  misplaced = Step { ..step_by("cora"), proposal_entry: wrong }
  expect broken_by("cora", state => state.steps.put(("a", "3"), misplaced)) == rule

  revised = revision_of(misplaced)
  expect broken_by("cora", state => state.steps.put(("a", "1"), revised)) == rule

  ending = Ending { ..ending_by("cora", true), entry: wrong }
  expect broken_by_ending(begun_state(), "cora", ending) == rule
}

test "the history only grows, and says truly who acted and when" {
  rule = "the history only grows, and says truly who acted and when"
  rewritten = Entry { at: Moment.epoch(), by: "cora", event: :artwork_registered }
  expect broken_with("cora", :region_added(NewRegion { name: "Sea" }), add_sea) == ""
  expect broken_by("cora", state => add_entry(edit state, "a", "olga")) == rule
  expect broken_by("cora", state => add_entry(edit state, "a", "cora", Moment.epoch() - 1h)) == rule
  expect broken_by("cora", state => state.history.put(("a", 1), rewritten)) == rule
  expect broken_by("olga", state => state.history.remove(("a", 1))) == rule

  // A new entry can't be slipped in before the others, or leave a gap.
  expect broken_by("cora", state => state.history.put(("a", each(0, 3)), rewritten)) == rule
}

test "every change is recorded" {
  rule = "every change is recorded as what it is"
  expect broken_by("remy", state => find_compatible_as(edit state, "remy")) == rule
  expect broken_by("cora", state => state.steps.put(("a", "3"), step_by("cora"))) == rule
  expect broken_by("olga", state => state.artworks.put("b", artwork_of("olga"))) == rule
  expect broken_by("olga", state => state.seats.remove(("a", "cora"))) == rule
  expect broken_by("olga", state => state.regions.put(("a", "sea"), region_named("Sea"))) == rule
}

test "an entry that misstates a decision doesn't record it" {
  rule = "every change is recorded as what it is"
  (one, two) = (version("1"), version("2"))
  for event in [Event.consent_declined(one), :consent_given(two), :consent_given(version("1", 2))] {
    expect broken_with("olga", event, state => set_consent(edit state, :given)) == rule
  }

  for event in [Event.approval_refused(one), :approval_given(two), :consent_given(one)] {
    expect broken_with("remy", event, state => approve_as(edit state, "remy")) == rule
  }

  for event in [
    Event.found_incompatible(pair(one, two)),
    :found_compatible(pair(one, version("0"))),
  ] {
    expect broken_with("remy", event, state => find_compatible_as(edit state, "remy")) == rule
  }

  // Nor can a second change pass under the entry of the first.
  expect broken_with("olga", :step_canceled(one), state => {
    cancel_step(edit state)
    set_consent(edit state, :given)
  }) == rule
}

test "an entry that misstates a handover doesn't record it" {
  said = each(
    Handover { ..cora_to_carl, step: "2" },
    Handover { ..cora_to_carl, revision: 2 },
    Handover { ..cora_to_carl, from: "olga" },
    Handover { ..cora_to_carl, to: "remy" },
  )
  expect broken_by_handover(state_with_carl(), "olga", said)
    == "every change is recorded as what it is"
}

test "an entry that misstates a step, a region or a seat doesn't record it" {
  rule = "every change is recorded as what it is"
  (step, elsewhere) = (step_by("cora"), step_by("cora", "Sea"))
  for event in [Event.step_proposed(proposal("3", elsewhere)), :step_revised(proposal("3", step))] {
    expect broken_with("cora", event, state => state.steps.put(("a", "3"), step)) == rule
  }

  revised = revision_of(step)
  as_before = Event.step_revised(Proposal { step: "1", revision: 2, scope: step.scope })
  expect broken_with("cora", as_before, state => state.steps.put(("a", "1"), revised)) == rule
  expect broken_with("cora", :step_canceled(version("2")), cancel_step) == rule
  expect broken_with("cora", :region_added(NewRegion { name: "Sky" }), add_sea) == rule

  reviewer = Appointment { name: "ivan", conservator: false, reviewer: true }
  for event in [
    Event.member_appointed(reviewer),
    :member_appointed(Appointment { ..reviewer, name: "remy" }),
    :member_appointed(Appointment { ..reviewer, conservator: true }),
    :member_dismissed(Dismissal { name: "ivan" }),
    :artwork_registered,
  ] {
    expect broken_with("olga", event, state => state.seats.put(("a", "ivan"), Seat {
      is_reviewer: true,
    })) == if event == :member_appointed(reviewer) { "" } else { rule }
  }
}

test "an entry tells of a change that was made" {
  expect broken_with("olga", :consent_withdrawn(version("1")), _ => {})
    == "an entry tells of a change that was made"
}

test "only the team changes an artwork's record" {
  canceled = Step { ..step_by("dora"), is_canceled: true }
  for user in ["olga", "dora"] {
    expect broken_with(
      user,
      :step_canceled(version("9")),
      state => state.steps.put(("a", "9"), canceled),
    ) == if user == "dora" { "only the team changes an artwork's record" } else { "" }
  }
}

test "a person's name never changes" {
  rule = "a person's name never changes"
  expect broken_by("olga", state => state.names.put("sam", "sam")) == ""
  expect broken_by("olga", state => state.names.put("olga", "remy")) == rule
  expect broken_by("olga", state => state.names.remove("remy")) == rule
}
