// Each step's scope, and each decision that's in force, can be found in the history. A new server
// starts out that way, and every change keeps it so (see the end of `State.rules`). None of this
// runs.
part of state

spec fn State.is_backed_by_history(self) -> Bool {
  @is_numbered()
    and @has_each_artwork()
    and @has_independent_approvals()
    and @has_each_scope()
    and @knows_each_author()
    and @has_each_answer()
}

pub proof fn new_state_is_backed_by_history() { claim State {}.is_backed_by_history() }

// So the next entry comes after all the others.
spec fn State.is_numbered(self) -> Bool {
  every key: (Text, Int) {
    if @history.row(key) is not none { key.1 < @next_number(key.0) }
  }
}

spec fn State.has_each_artwork(self) -> Bool {
  every key: (Text, Text) {
    if @steps.row(key) is not none { @artworks.row(key.0) is not none }
  }
}

spec fn State.has_independent_approvals(self) -> Bool {
  every key: (Text, Text), person: Text {
    if @steps.row(key) is some(step) and step.approvals.answers.has(person) {
      not is_author(step, person) and @artworks.row(key.0)?.owner != person
    }
  }
}

spec fn is_author(step: Step, person: Str) -> Bool {
  step.earlier_authors.has(person) or (person == step.proposer and not step.is_inherited)
}

// A step knows of everyone whom the history shows proposing or revising it.
spec fn State.knows_each_author(self) -> Bool {
  every key: (Text, Int) {
    if @history.row(key) is some(entry)
        and entry.event is :step_proposed(said) | :step_revised(said) {
      @steps.row((key.0, said.step)) is some(step) and is_author(step, entry.by)
    }
  }
}

// Whether `person` isn't the owner or the step's proposer, and the history doesn't show them
// writing any revision of it.
spec fn State.is_independent(self, artwork: Str, id: Str, person: Str) -> Bool {
  @artworks.row(artwork)?.owner != person
    and @steps.row((artwork, id))?.proposer != person
    and every key: (Text, Int) {
      if key.0 == artwork
          and @history.row(key) is some(entry)
          and entry.event is :step_proposed(said) | :step_revised(said) {
        said.step != id or entry.by != person
      }
    }
}

spec fn State.has_each_scope(self) -> Bool {
  every key: (Text, Text) {
    if @steps.row(key) is some(step) { @shows_scope(key.0, key.1, step) }
  }
}

spec fn State.shows_scope(self, artwork: Str, id: Str, step: Step) -> Bool {
  any number: Int {
    @history.row((artwork, number)) is some(entry)
      and (if step.is_inherited {
        step.earlier_authors.has(entry.by)
      } else {
        entry.by == step.proposer
      })
      and entry.event is :step_proposed(said) | :step_revised(said)
      and said.step == id
      and said.revision == step.revision
      and said.scope == step.scope
  }
}

spec fn State.has_each_answer(self) -> Bool {
  every artwork: Text, person: Text, question: Question {
    if @answer_in_force(artwork, person, question) is some(answer) {
      @last_said(artwork, person, question, answer)
    }
  }
}

// A person's answer, as the tables that decide a step's status have it.
spec fn State.answer_in_force(self, artwork: Str, person: Str, question: Question) -> Bool? {
  match question {
    :consent(seen) => {
      step = try @steps.row((artwork, seen.step))
      is_asked = step.revision == seen.revision and @artworks.row(artwork)?.owner == person
      if is_asked and step.consent is not :pending { step.consent is :given } else { none }
    }
    :approval(seen) => {
      step = try @steps.row((artwork, seen.step))
      if step.revision == seen.revision { step.approvals.answers.get(person) } else { none }
    }
    :compatibility(one, other) => {
      verdicts = try @compatibility.row((artwork, one, other))
      if one.step < other.step { verdicts.answers.get(person) } else { none }
    }
  }
}

// What a decision answers.
type Question = consent(Version) | approval(Version) | compatibility(Version, Version)

// Whether the history has this answer from this person, and no other from them after it.
spec fn State.last_said(self, artwork: Str, person: Str, question: Question, answer: Bool) -> Bool {
  opaque
  any number: Int {
    @answer_at(artwork, number, person, question) == answer and every later: Int {
      if later > number { @answer_at(artwork, later, person, question) is none }
    }
  }
}

spec fn State.answer_at(self, artwork: Str, number: Int, person: Str, question: Question) -> Bool? {
  if not (Int.min_value() <= number <= Int.max_value()) { return none }

  entry = try @history.row((artwork, number))
  if entry.by == person { answer_in(entry.event, question) } else { none }
}

spec fn answer_in(event: Event, question: Question) -> Bool? {
  match (question, event) {
    (:consent(asked), :consent_given(seen)) if seen == asked => true
    (:consent(asked), :consent_declined(seen) | :consent_withdrawn(seen)) if seen == asked => false
    (:approval(asked), :approval_given(seen)) if seen == asked => true
    (:approval(asked), :approval_refused(seen)) if seen == asked => false
    (:compatibility(one, other), :found_compatible(seen)) if is_pair(seen, one, other) => true
    (:compatibility(one, other), :found_incompatible(seen)) if is_pair(seen, one, other) => false
    else => none
  }
}

spec fn is_pair(pair: Pair, one: Version, other: Version) -> Bool {
  (pair.first == one and pair.second == other) or (pair.first == other and pair.second == one)
}

// ## Harm that must never happen

// Work is never cleared or in progress that the history doesn't justify. It shows what was
// proposed, the owner's last word on that is yes, and so is a reviewer's wherever one is needed.
pub proof fn no_clearance_off_the_record(state: State, viewer: Viewer, id: Text, step: Step) {
  require state.is_backed_by_history(), state.may_begin(viewer, id) or state.may_go_on(viewer, id)
  require identical(state.steps.row((viewer.artwork, id)), some(step))

  spec artwork = viewer.artwork
  spec own = Version { step: id, revision: step.revision }
  claim state.shows_scope(artwork, id, step)
  claim state.artworks.row(artwork) is some(found)
    and state.last_said(artwork, found.owner, :consent(own), true)
  claim step.scope.is_reversible or any second: Text {
    state.is_independent(artwork, id, second)
      and state.last_said(artwork, second, :approval(own), true)
  }

  claim every other: Version {
    if other.step != id
        and state.steps.row((artwork, other.step)) is some(neighbor)
        and not neighbor.is_canceled
        and neighbor.revision == other.revision
        and (step.work is none or neighbor.work is not none)
        and not came_after(step, neighbor)
        and (any region in step.scope.regions { neighbor.scope.regions.has(region) }) {
      any reviewer: Text {
        state.last_said(artwork, reviewer, :compatibility(own, other), true)
          or state.last_said(artwork, reviewer, :compatibility(other, own), true)
      }
    }
  }

  if is_approved(step) { approval_is_independent(state, artwork, id, step) }
}

proof fn approval_is_independent(state: State, artwork: Text, id: Text, step: Step) {
  require state.has_independent_approvals(), state.knows_each_author(), state.has_each_answer()
  require identical(state.steps.row((artwork, id)), some(step)), is_approved(step)

  spec own = Version { step: id, revision: step.revision }
  claim any second: Text {
    state.is_independent(artwork, id, second)
      and state.last_said(artwork, second, :approval(own), true)
  }

  prove every second, _ in step.approvals.answers {
    if second != step.proposer { state.is_independent(artwork, id, second) }
  }
}

// ## Why each change leaves the state backed by the history

spec fn keeps_history_in_step(before: State, after: State) -> Bool {
  after.is_numbered()
    and after.has_each_artwork()
    and after.has_independent_approvals()
    and after.has_each_scope()
    and after.knows_each_author()
    and adds_at_end(before, after)
    and follows_new_entries(before, after)
}

spec fn adds_at_end(before: State, after: State) -> Bool {
  every key: (Text, Int) {
    identical(after.history.row(key), before.history.row(key))
      or (before.history.row(key) is none and key.1 == before.next_number(key.0))
  }
}

// An answer that's in force is the one in the new entry, if that's on the same question, and is
// otherwise as it was.
spec fn follows_new_entries(before: State, after: State) -> Bool {
  every artwork: Text, person: Text, question: Question {
    if after.answer_in_force(artwork, person, question) is some(answer) {
      said = after.answer_at(artwork, before.next_number(artwork), person, question)
      (said else before.answer_in_force(artwork, person, question)) == answer
    }
  }
}

pub proof fn stays_backed_by_history(before: State, after: State) {
  require before.is_backed_by_history(), keeps_history_in_step(before, after)

  claim after.is_backed_by_history()

  prove every artwork: Text, person: Text, question: Question, answer: Bool {
    if after.answer_in_force(artwork, person, question) == answer {
      after.last_said(artwork, person, question, answer)
    }
  } by {
    // A new entry on the question is the last word. If there's none, the earlier one still is.
    if after.answer_at(artwork, before.next_number(artwork), person, question) is none {
      stays_last(before, after, artwork, person, question, answer)
    }
  }
}

proof fn stays_last(
  before: State,
  after: State,
  artwork: Str,
  person: Str,
  question: Question,
  answer: Bool,
) {
  require before.is_numbered(),
    adds_at_end(before, after),
    before.last_said(artwork, person, question, answer)
  require after.answer_at(artwork, before.next_number(artwork), person, question) is none

  claim after.last_said(artwork, person, question, answer)
}
