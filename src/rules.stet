// What every change has to obey, whichever route makes it. A change that breaks a rule saves
// nothing. Those with a `proved require` are also proved for each route.
part of state

pub State is saved_state.Stored {
  keeps_members = true

  fn rules(before: State, after: State, edit tx: Tx) {
    // A new table won't compile until it's listed here. Give it a rule.
    State { names: _, artworks, seats } = after
    user = tx.user_id

    kept_artworks = tx.keeps_rule(
      "an artwork is registered by its owner, and never changes",
      artworks.all_changes(before.artworks, (_, was, now) => was is none and now?.owner == user),
    )
    proved require kept_artworks

    kept_seats = tx.keeps_rule(
      "only the owner changes the team, and they stay on it",
      seats.all_changes(before.seats, ((artwork, person), _, now) => {
        artworks.get(artwork)?.owner == user and (now is not none or person != user)
      }),
    )
    proved require kept_seats
  }
}
