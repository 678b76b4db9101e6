// Adds a change's entry to the history, and holds its author to their quota.
part of state

const max_bytes_per_person = 100_000_000

// `stops_something` is for a no that ends a consent, opposes a yes or dismisses someone. The little
// room that a nearly full store keeps back is for those alone, or other noes would use it up.
fn State.record(
  edit self,
  edit tx: Tx,
  artwork: Str,
  event: Event,
  other_bytes: Size = 0,
  stops_something: Bool = false,
) {
  if stops_something {
    tx.allow_when_full()
  } else if not event.is_allowed_past_quota()
      and @history.sum_by(it => it.bytes, tx.user_id) >= max_bytes_per_person {
    fail error.conflict("You have stored as much as one person may.", code: "over_quota")
  }

  entry = Entry { at: tx.now, by: tx.user_id, event, other_bytes }
  @history.insert((artwork, @next_entry(artwork)), entry)
}

fn State.next_entry(self, artwork: Str) -> Int { @history.count_under(artwork) + 1 }
