// What every change has to obey, whichever route makes it. A change that breaks a rule saves
// nothing. Those with a `proved require` are also proved for each route.
part of state

pub State is saved_state.Stored {
  keeps_members = true

  fn rules(before: State, after: State, edit tx: Tx) {
    // A new table won't compile until it's listed here. Give it a rule.
    State { artworks } = after
    user = tx.user_id

    kept_artworks = tx.keeps_rule(
      "an artwork is registered by its owner, and never changes",
      artworks.all_changes(before.artworks, (_, was, now) => was is none and now?.owner == user),
    )
    proved require kept_artworks
  }
}
