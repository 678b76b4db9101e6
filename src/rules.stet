// What every change has to obey, whichever route makes it. A change that breaks a rule saves
// nothing. Those with a `proved require` are also proved for each route.
part of state

pub State is saved_state.Stored {
  keeps_members = true

  fn rules(before: State, after: State, edit tx: Tx) {
    // A new table won't compile until it's listed here. Give it a rule.
    State { names, artworks, seats, regions, steps, compatibility, history } = after
    user = tx.user_id

    // ## Artworks, teams and regions

    kept_artworks = tx.keeps_rule(
      "an artwork is registered by its owner, and never changes",
      artworks.all_changes(before.artworks, (_, was, now) => was is none and now?.owner == user),
    )
    proved require kept_artworks

    kept_seats = tx.keeps_rule(
      "only the owner changes the team, and they stay on it",
      seats.all_changes(before.seats, ((artwork, person), _, now) => {
        artworks.get(artwork)?.owner == user and (now is not none or person != user)
      }),
    )
    proved require kept_seats

    kept_regions =
      tx.keeps_rule("a region never changes", regions.all_old_rows(before.regions, _ => false))
    proved require kept_regions

    kept_new_regions = tx.keeps_rule(
      "only the owner or a conservator adds a region",
      regions.all_changes(before.regions, ((artwork, _), _, _) => {
        artworks.get(artwork)?.owner == user or before.is_conservator(artwork, user)
      }),
    )
    proved require kept_new_regions

    // ## Proposals

    kept_proposals = tx.keeps_rule(
      "a conservator proposes a step in their own name, and it's never removed",
      steps.all_changes(before.steps, ((artwork, _), was, now) => match (was, now) {
        (_, none) => false
        (none, some(step)) => step.proposer == user and before.is_conservator(artwork, user)
        (some(_), some(_)) => true
      }),
    )
    proved require kept_proposals

    kept_handovers = tx.keeps_rule(
      "only the owner hands a step over, as it is, to a conservator, and before work begins",
      steps.all_changes(before.steps, ((artwork, _), was, now) => {
        (some(earlier), some(step)) = (was, now) else return true
        if step.proposer == earlier.proposer { return true }

        artworks.get(artwork)?.owner == user
          and before.is_conservator(artwork, step.proposer)
          and not earlier.is_canceled
          and earlier.work is none
          and differ_only_in_authorship(earlier, step)
      }),
    )
    proved require kept_handovers

    kept_authors = tx.keeps_rule(
      "a step remembers who has written it, and nobody else",
      steps.all_changes(before.steps, (_, was, now) => {
        step = now else return true
        earlier = was else return not step.is_inherited and step.earlier_authors.is_empty()
        if step.proposer == earlier.proposer {
          return step.earlier_authors == earlier.earlier_authors
            and step.is_inherited == (earlier.is_inherited and step.revision == earlier.revision)
        }

        var authors = copy earlier.earlier_authors
        if not earlier.is_inherited { authors.add(earlier.proposer) }
        step.is_inherited and step.earlier_authors == authors
      }),
    )
    proved require kept_authors

    tx.guard_rule(
      "a step names its regions exactly as its artwork does",
      steps.all_changes(before.steps, ((artwork, _), _, now) => {
        step = now else return true
        step.scope.regions.all(name => regions.get((artwork, unicode.name_key(name)))?.name == name)
      }),
    )

    kept_revisions = tx.keeps_rule(
      "a change of scope is its proposer's, and makes a new revision with no consent or approval",
      steps.all_changes(before.steps, ((artwork, _), was, now) => {
        (some(earlier), some(step)) = (was, now) else return true
        if step.scope == earlier.scope { return step.revision == earlier.revision }

        user == step.proposer
          and before.is_conservator(artwork, user)
          and step.revision > earlier.revision
          and step.consent == :pending
          and step.approvals.answers.is_empty()
      }),
    )
    proved require kept_revisions

    kept_refusals = tx.keeps_rule(
      "a step is marked when it's revised over a refusal, only then, and for good",
      steps.all_changes(before.steps, (_, was, now) => {
        step = now else return true
        earlier = was else return not step.was_revised_over_refusal
        voids_a_refusal = step.revision != earlier.revision
          and earlier.approvals.answers.any((_, approves) => not approves)
        step.was_revised_over_refusal == (earlier.was_revised_over_refusal or voids_a_refusal)
      }),
    )
    proved require kept_refusals

    kept_cancellations = tx.keeps_rule(
      "only the owner or the proposer cancels a step, and that's final",
      steps.all_changes(before.steps, ((artwork, _), was, now) => {
        (some(earlier), some(step)) = (was, now) else return true
        step.is_canceled == earlier.is_canceled
          or (step.is_canceled and (user == step.proposer or artworks.get(artwork)?.owner == user))
      }),
    )
    proved require kept_cancellations

    // ## Decisions

    kept_consent = tx.keeps_rule(
      "only the owner gives, declines or withdraws consent",
      steps.all_changes(before.steps, ((artwork, _), was, now) => {
        step = now else return true
        earlier = same_revision(was, step)?.consent else :pending
        step.consent == earlier or artworks.get(artwork)?.owner == user
      }),
    )
    proved require kept_consent

    kept_approvals = tx.keeps_rule(
      "an approval is a reviewer's own, and never the owner's, the proposer's or an author's",
      steps.all_changes(before.steps, ((artwork, _), was, now) => {
        step = now else return true
        earlier = same_revision(was, step)?.approvals else Verdicts {}
        step.approvals == earlier
          or (step.approvals.differ_only_for(earlier, user)
            and before.is_reviewer(artwork, user)
            and user != step.proposer
            and not step.earlier_authors.has(user)
            and artworks.get(artwork)?.owner != user)
      }),
    )
    proved require kept_approvals

    kept_compatibility = tx.keeps_rule(
      "a compatibility review is a reviewer's own, and is about the steps as they are now",
      compatibility.all_changes(before.compatibility, ((artwork, first, second), was, now) => {
        now is some(verdicts)
          and verdicts.differ_only_for(was else Verdicts {}, user)
          and before.is_reviewer(artwork, user)
          and steps.get((artwork, first.step))?.revision == first.revision
          and steps.get((artwork, second.step))?.revision == second.revision
      }),
    )
    proved require kept_compatibility

    // ## The work

    kept_beginnings = tx.keeps_rule(
      "a conservator begins a step in their own name, and only while it's cleared",
      steps.all_changes(before.steps, ((artwork, id), was, now) => {
        (none, some(work)) = (was?.work, now?.work) else return true
        work == Work { begun_by: user, begun_at: tx.now }
          and before.is_conservator(artwork, user)
          and before.is_free_to_work(artwork, id, user)
      }),
    )
    proved require kept_beginnings

    kept_work = tx.keeps_rule(
      "a step that has begun keeps its scope and its beginning, and isn't canceled",
      steps.all_changes(before.steps, (_, was, now) => {
        (some(earlier), some(step)) = (was, now) else return true
        work = earlier.work else return true
        step.work?.begun_by == work.begun_by
          and step.work?.begun_at == work.begun_at
          and step.scope == earlier.scope
          and step.is_canceled == earlier.is_canceled
      }),
    )
    proved require kept_work

    kept_endings = tx.keeps_rule(
      "a conservator completes work that lacks nothing, they or the owner stop it, and that's final",
      steps.all_changes(before.steps, ((artwork, id), was, now) => {
        if was?.work?.ending is some(earlier) { return now?.work?.ending == earlier }

        ending = now?.work?.ending else return true
        is_allowed = if ending.is_completed {
          before.is_conservator(artwork, user) and before.is_free_to_work(artwork, id, user)
        } else {
          before.is_conservator(artwork, user) or artworks.get(artwork)?.owner == user
        }

        is_allowed and ending.by == user and ending.at == tx.now
      }),
    )
    proved require kept_endings

    // ## The history

    kept_order = tx.keeps_rule(
      "a step's proposal and ending keep their true places in the history",
      steps.all_changes(before.steps, ((artwork, _), was, now) => {
        step = now else return true
        next = before.history.count_under(artwork) + 1
        step.proposal_entry == (was?.proposal_entry else next)
          and (step.work?.ending is none
            or step.work?.ending?.entry == (was?.work?.ending?.entry else next))
      }),
    )
    proved require kept_order

    kept_history = tx.keeps_rule(
      "the history only grows, and says truly who acted and when",
      history.all_changes(before.history, ((artwork, number), was, now) => {
        was is none
          and number == before.history.count_under(artwork) + 1
          and now is some(entry)
          and entry.by == user
          and entry.at == tx.now
      }),
    )
    proved require kept_history

    kept_recorded =
      tx.keeps_rule("every change is recorded as what it is", is_all_recorded(before, after, user))
    proved require kept_recorded

    kept_entries = tx.keeps_rule(
      "an entry tells of a change that was made",
      history.all_changes(before.history, ((id, _), _, _) => has_changed(before, after, id)),
    )
    proved require kept_entries

    // Every change has an entry, so this covers all the tables.
    kept_outsiders = tx.keeps_rule(
      "only the team changes an artwork's record",
      history.all_changes(before.history, ((id, _), _, _) => {
        before.seats.has((id, user)) or (not before.artworks.has(id) and artworks.has(id))
      }),
    )
    proved require kept_outsiders

    // The history shows its authors by these names.
    kept_names =
      tx.keeps_rule("a person's name never changes", names.all_old_rows(before.names, _ => false))
    proved require kept_names

    // ## What is only proved, and never runs

    if not tx.skips_proof {
      proved require if before.has_no_early_reviews() { after.has_no_early_reviews() }
      proved require if before.is_numbered() and before.has_no_early_entries() {
        after.has_no_early_entries()
      }

      proved require only_a_no_halts(before, after)

      // From the last of these, `stays_backed_by_history` shows that `after` is backed by the
      // history too. The others are parts of it, which are much quicker to prove one at a time.
      proved require if before.is_numbered() { after.is_numbered() }
      proved require if before.has_each_artwork() and before.has_independent_approvals() {
        after.has_independent_approvals()
      }

      proved require if before.has_each_scope() { after.has_each_scope() }
      proved require if before.knows_each_author() { after.knows_each_author() }
      proved require adds_at_end(before, after)
      proved require if before.is_numbered() and before.has_each_artwork() {
        follows_new_entries(before, after)
      }

      proved require if before.is_backed_by_history() { keeps_history_in_step(before, after) }

      // From this, `still_heeds_each_refusal` shows that no refusal in the history is forgotten.
      proved require if before.is_numbered() { carries_refusals(before, after) }
    }
  }
}

// ## Helpers for the rules alone
// The changes don't use these, so that one slip can't get into both a change and its rule.

// The step as it was before a change, unless the change made a new revision, which starts afresh.
fn same_revision(was: Step?, now: Step) -> Step? {
  if was is some(earlier) and earlier.revision == now.revision { earlier } else { none }
}

// Whether the two differ only in who has the step and who wrote it. Those have rules of their own.
fn differ_only_in_authorship(was: Step, now: Step) -> Bool {
  now == Step {
    ..was,
    proposer: now.proposer,
    is_inherited: now.is_inherited,
    earlier_authors: now.earlier_authors,
  }
}

// Whether `person` would be told that the step is cleared or in progress.
fn State.is_free_to_work(self, artwork: Str, id: Str, person: Str) -> Bool {
  viewer = @viewer_as(person, artwork) catch _ { return false }
  @steps.get((artwork, id)) is some(step) and @has_all_it_needs(viewer, id, step)
}

fn State.is_conservator(self, artwork: Str, person: Str) -> Bool {
  @seats.get((artwork, person)) is some(seat) and seat.is_conservator
}

fn State.is_reviewer(self, artwork: Str, person: Str) -> Bool {
  @seats.get((artwork, person)) is some(seat) and seat.is_reviewer
}
