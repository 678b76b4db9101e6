// Whether a step may begin or go on. That's worked out on each request and never stored, so it
// can't be stale.
part of state

// What a step still needs. `compatibility` has the steps that it has to be found compatible with.
pub data Needs { consent: Bool, approval: Bool, compatibility: List<Version> }

pub fn Needs.are_met(self) -> Bool { not @consent and not @approval and @compatibility.is_empty() }

pub fn State.needs(self, viewer: Viewer, id: Str, step: Step) -> Needs {
  Needs {
    consent: step.consent != :given,
    approval: step.awaits_approval(),
    compatibility: @unresolved_overlaps(viewer, id, step),
  }
}

// Whether work on the step may begin or go on. Unlike `needs`, it stops at the first thing missing.
pub fn State.has_all_it_needs(self, viewer: Viewer, id: Str, step: Step) -> Bool {
  claim if identical(@steps.row((viewer.artwork, id)), some(step)) {
    result == (@may_begin(viewer, id) or @may_go_on(viewer, id))
  }

  step.is_open()
    and step.consent == :given
    and not step.awaits_approval()
    and not @is_held_up(viewer, id, step)
}

fn State.is_held_up(self, viewer: Viewer, id: Str, step: Step) -> Bool {
  claim result == any other: Version { @holds_up(viewer, other, id, step) }

  keys = @possible_neighbors(viewer.artwork, step)
  prove every other: Version {
    if @holds_up(viewer, other, id, step) { keys.has((viewer.artwork, other.step)) }
  }

  keys.any(key => @unresolved_overlap(viewer, id, step, key.1) is not none)
}

fn State.unresolved_overlaps(self, viewer: Viewer, id: Str, step: Step) -> List<Version> {
  claim every other in result { @holds_up(viewer, other, id, step) }
  claim every other: Version {
    if @holds_up(viewer, other, id, step) { result.has(other) }
  }

  keys = @possible_neighbors(viewer.artwork, step)
  prove every other: Version {
    if @holds_up(viewer, other, id, step) { keys.has((viewer.artwork, other.step)) }
  }

  found = keys.filter_map(key => @unresolved_overlap(viewer, id, step, key.1))
  prove every other in found { @holds_up(viewer, other, id, step) }
  prove every other: Version {
    if @holds_up(viewer, other, id, step) { found.has(other) }
  }

  found.sorted()  // Ids are in the order that the steps were proposed.
}

// The keys of the open steps, and of those that have ended since `step` was proposed.
fn State.possible_neighbors(self, artwork: Str, step: Step) -> List<(Text, Text)> {
  claim every key in result { key.0 == artwork and @steps.row(key)?.is_canceled == false }
  claim every id: Text {
    if @steps.row((artwork, id)) is some(other)
        and not other.is_canceled
        and not came_after(step, other) {
      result.has((artwork, id))
    }
  }

  ended = @steps
    .all_by(it => it.ended)
    .from((artwork, step.proposal_entry))
    .through((artwork, Int.max_value()))
  @steps.all_with_key(it => it.open, artwork).keys() + ended.keys()
}

fn State.unresolved_overlap(self, viewer: Viewer, id: Str, step: Step, other_id: Str) -> Version? {
  if other_id == id { return none }

  (revision, needs_review) = try @steps.read((viewer.artwork, other_id), found => {
    (found.revision, can_hold_up(found, step) and step.scope.overlaps(found.scope))
  })

  (own, other) =
    (Version { step: id, revision: step.revision }, Version { step: other_id, revision })
  is_unresolved = needs_review and not @compatibility_of(viewer, own, other).are_in_favor()
  if is_unresolved { other } else { none }
}

// A mere proposal mustn't interrupt work. And a neighbor that has ended counts for every step that
// was proposed before then, or finishing first would get round a reviewer's objection.
fn can_hold_up(neighbor: Step, step: Step) -> Bool {
  (neighbor.has_begun() or not step.has_begun()) and not neighbor.ended_before_proposal_of(step)
}

// ## The same in the spec's words
// Only claims use these. They share nothing with the code above, so that one slip can't change
// both.

spec fn is_under_review(step: Step) -> Bool {
  not step.scope.is_reversible or step.was_revised_over_refusal
}

pub spec fn lacks_approval(step: Step) -> Bool { is_under_review(step) and not is_approved(step) }

spec fn is_approved(step: Step) -> Bool {
  has_yes_and_no_objection(step.approvals)
    and any reviewer, answer in step.approvals.answers { answer and reviewer != step.proposer }
}

pub spec fn State.may_begin(self, viewer: Viewer, id: Str) -> Bool {
  @steps.row((viewer.artwork, id)) is some(step)
    and step.work is none
    and @lacks_nothing(viewer, id)
}

pub spec fn State.may_go_on(self, viewer: Viewer, id: Str) -> Bool {
  @steps.row((viewer.artwork, id)) is some(step)
    and is_under_way(step)
    and @lacks_nothing(viewer, id)
}

pub spec fn is_under_way(step: Step) -> Bool {
  not step.is_canceled and step.work is some(work) and work.ending is none
}

spec fn State.lacks_nothing(self, viewer: Viewer, id: Str) -> Bool {
  @steps.row((viewer.artwork, id)) is some(step)
    and not step.is_canceled
    and step.consent is :given
    and (not is_under_review(step) or is_approved(step))
    and every other: Version { not @holds_up(viewer, other, id, step) }
}

// Whether `other` is another uncanceled step as it is now, which shares a region with `step` and
// hasn't been found compatible with it. It mustn't have ended before `step` was proposed, and once
// `step` has begun, it has to have begun too.
pub spec fn State.holds_up(self, viewer: Viewer, other: Version, id: Str, step: Step) -> Bool {
  own = Version { step: id, revision: step.revision }
  (first, second) = if id < other.step { (own, other) } else { (other, own) }
  other.step != id
    and @steps.row((viewer.artwork, other.step)) is some(neighbor)
    and not neighbor.is_canceled
    and neighbor.revision == other.revision
    and (step.work is none or neighbor.work is not none)
    and not came_after(step, neighbor)
    and (any region in step.scope.regions { neighbor.scope.regions.has(region) })
    and not (@compatibility.row((viewer.artwork, first, second)) is some(verdicts)
      and has_yes_and_no_objection(verdicts))
}

// Whether `step` was proposed after `earlier` had ended.
spec fn came_after(step: Step, earlier: Step) -> Bool {
  earlier.work is some(work) and work.ending is some(ending) and step.proposal_entry > ending.entry
}

spec fn has_yes_and_no_objection(verdicts: Verdicts) -> Bool {
  (any _, answer in verdicts.answers { answer })
    and not (any _, answer in verdicts.answers { not answer })
}

// ## Harm that must never happen

// Work never begins on a region that another uncanceled step also names, unless a reviewer has said
// that those very revisions are compatible, or the other had ended before this one was proposed.
pub proof fn no_unreviewed_clash(
  state: State,
  viewer: Viewer,
  id: Text,
  other_id: Text,
  region: Text,
) {
  claim if state.steps.row((viewer.artwork, id)) is some(step)
      and state.steps.row((viewer.artwork, other_id)) is some(other)
      and id != other_id
      and not other.is_canceled
      and not came_after(step, other)
      and step.scope.regions.has(region)
      and other.scope.regions.has(region)
      and state.may_begin(viewer, id) {
    own = Version { step: id, revision: step.revision }
    theirs = Version { step: other_id, revision: other.revision }
    state.has_a_yes((viewer.artwork, own, theirs)) or state.has_a_yes((viewer.artwork, theirs, own))
  }
}

spec fn State.has_a_yes(self, key: PairKey) -> Bool {
  @compatibility.row(key) is some(verdicts) and any _, answer in verdicts.answers { answer }
}
