// Adds a change's entry to the history, and holds its author to their quota.
part of state

const max_bytes_per_person = 100_000_000

// `is_against_a_yes` only matters for some kinds of no, which noes.stet lists.
fn State.record(
  edit self,
  edit tx: Tx,
  artwork: Str,
  event: Event,
  other_bytes: Size = 0,
  is_against_a_yes: Bool = false,
) {
  no = event.as_no()
  if no is some(kind) and kind.uses_reserve.applies(is_against_a_yes) { tx.allow_when_full() }

  passes_quota = no is some(kind) and kind.passes_quota.applies(is_against_a_yes)
  if not passes_quota and @history.sum_by(it => it.bytes, tx.user_id) >= max_bytes_per_person {
    fail error.conflict("You have stored as much as one person may.", code: "over_quota")
  }

  entry = Entry { at: tx.now, by: tx.user_id, event, other_bytes }
  @history.insert((artwork, @next_entry(artwork)), entry)
}

fn State.next_entry(self, artwork: Str) -> Int { @history.count_under(artwork) + 1 }
