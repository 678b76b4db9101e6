// The routes that show an artwork's history, oldest first.
import json { Json }
import server/http { Request, SignedIn }
import server/verbs { Verbs }
import ./accounts { Admitted }
import ./event { Entry, Event }
import ./paging { Listing, Paging }
import ./state { database, State, Viewer }
import ./step { Version }

pub fn add_routes(edit router: http.Router<Text>) {
  router.read("GET /artworks/:artwork/history", list)
}

// `void` is true of a decision about a step whose scope has changed since.
pub data EntryReply is Json { number: Int, at: Moment, by: Text, event: Event, void: Bool }

fn entry_reply(state: State, viewer: Viewer, number: Int, entry: Entry) -> EntryReply {
  claim result.number == number and result.at == entry.at and result.event == entry.event
  claim result.by == state.name_of(entry.by)

  // This reads the event for itself, so that it catches a slip in `decides_on`.
  claim result.void == match entry.event {
    :consent_given(seen)
      | :consent_declined(seen)
      | :consent_withdrawn(seen)
      | :approval_given(seen)
      | :approval_refused(seen) => is_replaced(state, viewer, seen)
    :found_compatible(pair) | :found_incompatible(pair) =>
      is_replaced(state, viewer, pair.first) or is_replaced(state, viewer, pair.second)
    else => false
  }

  EntryReply {
    number,
    at: entry.at,
    by: state.name_of(entry.by),
    event: entry.event,
    void: not entry.event.decides_on().all(version => state.is_current(viewer, version)),
  }
}

spec fn is_replaced(state: State, viewer: Viewer, seen: Version) -> Bool {
  state.saved_step(viewer, seen.step)?.revision != seen.revision
}

fn list(by: Admitted, request: Request, artwork: Str, paging: Paging) -> Listing<EntryReply> {
  database.read(request, state => read_history(state, by.caller, artwork, paging))
}

pub fn read_history(
  state: State,
  caller: SignedIn<Text>,
  artwork: Str,
  paging: Paging,
) -> Listing<EntryReply> {
  viewer = state.viewer(caller, artwork)
  Listing(
    state.history_page(viewer, paging, (number, entry) => entry_reply(state, viewer, number, entry))
  )
}
