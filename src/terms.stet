// Terms that the claims in several files use. Those for what a step needs are in clearance.stet,
// and those for what the history shows are in backed.stet. None of this runs.
part of state

pub spec fn State.is_on_team(self, person: Str, artwork: Str) -> Bool {
  @seats.row((artwork, person)) is not none
}

pub spec fn State.saved_step(self, viewer: Viewer, id: Str) -> Step? {
  @steps.row((viewer.artwork, id))
}

pub spec fn State.consent_to(self, artwork: Str, step: Str) -> Consent? {
  @steps.row((artwork, step))?.consent
}

// The figure is the one in README.md, so that a slip in the code's own limit is caught.
spec fn State.is_within_quota(self, person: Str) -> Bool {
  @history.sum_by(it => it.bytes, person) < 100_000_000
}

// Whether no step but `id` differs, and no compatibility review.
spec fn State.changes_only_step(self, before: State, viewer: Viewer, id: Str) -> Bool {
  identical(@compatibility, before.compatibility) and every key: (Text, Text) {
    if key != (viewer.artwork, id) { identical(@steps.row(key), before.steps.row(key)) }
  }
}

spec fn State.next_number(self, artwork: Str) -> Int { @history.count_in(:under(artwork)) + 1 }

// ## True of every state
// A new server starts out this way, and every change keeps it so (see the end of `State.rules`).

// No compatibility review is about a revision that's still to come, so a new one starts with none.
spec fn State.has_no_early_reviews(self) -> Bool {
  every key: PairKey {
    if @compatibility.row(key) is not none {
      @has_reached(key.0, key.1) and @has_reached(key.0, key.2)
    }
  }
}

pub proof fn new_state_has_no_early_reviews() { claim State {}.has_no_early_reviews() }

spec fn State.has_reached(self, artwork: Str, version: Version) -> Bool {
  @steps.row((artwork, version.step)) is some(step) and version.revision <= step.revision
}

// Each step's proposal and ending come before the next entry, and so before any that's to come.
spec fn State.has_no_early_entries(self) -> Bool {
  every key: (Text, Text) {
    if @steps.row(key) is some(step) {
      step.proposal_entry < @next_number(key.0)
        and if step.work?.ending is some(ending) { ending.entry < @next_number(key.0) }
    }
  }
}

pub proof fn new_state_has_no_early_entries() { claim State {}.has_no_early_entries() }
