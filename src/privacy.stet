// Proves that someone who isn't on an artwork's team learns nothing by asking about it. Nothing
// calls this code.
import error
import server/http { SignedIn }
import server/saved_state { Tx }
import ./artworks
import ./history
import ./paging { Paging }
import ./state { State }
import ./steps

// Each GET under /artworks/:artwork. Its handler only calls one of the functions below, so add a
// case for each new one.
pub type Get =
  | artwork
  | team(Paging)
  | regions(Paging)
  | steps(steps.Filter, Paging)
  | step(Text)
  | history(Paging)

fn read(state: State, caller: SignedIn<Text>, artwork: Str, get: Get) {
  match get {
    :artwork => _ = artworks.read_artwork(state, caller, artwork)
    :team(paging) => _ = artworks.read_team(state, caller, artwork, paging)
    :regions(paging) => _ = artworks.read_regions(state, caller, artwork, paging)
    :steps(filter, paging) => _ = steps.read_steps(state, caller, artwork, filter, paging)
    :step(id) => _ = steps.read_step(state, caller, artwork, id)
    :history(paging) => _ = history.read_history(state, caller, artwork, paging)
  }
}

// An outsider gets the same plain 404, whatever is stored and whether or not the artwork exists.
pub fn outsider_reads_nothing(
  state: State,
  caller: SignedIn<Text>,
  artwork: Str,
  get: Get,
) -> ProofOnly<Bool> fails nothing {
  claim result

  read(state, caller, artwork, get) catch refusal {
    plain = error.not_found()
    return proof_only(state.is_on_team(caller.id, artwork) or identical(refusal, plain))
  }

  proof_only(state.is_on_team(caller.id, artwork))
}

// They get that from `writer` too, which each write to an artwork begins with.
pub fn outsider_writes_nothing(state: State, tx: Tx, artwork: Str) -> ProofOnly<Bool>
    fails nothing {
  claim result

  _ = state.writer(tx, artwork) catch refusal {
    plain = error.not_found()
    return proof_only(state.is_on_team(tx.user_id, artwork) or identical(refusal, plain))
  }

  proof_only(state.is_on_team(tx.user_id, artwork))
}
