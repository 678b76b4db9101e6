// The routes that show an artwork's history, oldest first.
import json { Json }
import server/http { Request }
import server/verbs { Verbs }
import ./accounts { Admitted }
import ./event { Entry, Event }
import ./paging { Listing, Paging }
import ./state { database, State, Viewer }

pub fn add_routes(edit router: http.Router<Text>) {
  router.read("GET /artworks/:artwork/history", list)
}

// `void` is true of a decision about a step whose scope has changed since.
data EntryReply is Json { number: Int, at: Moment, by: Text, event: Event, void: Bool }

fn entry_reply(state: State, viewer: Viewer, number: Int, entry: Entry) -> EntryReply {
  EntryReply {
    number,
    at: entry.at,
    by: state.name_of(entry.by),
    event: entry.event,
    void: not entry.event.decides_on().all(version => state.is_current(viewer, version)),
  }
}

fn list(by: Admitted, request: Request, artwork: Str, paging: Paging) -> Listing<EntryReply> {
  database.read(request, state => {
    viewer = state.viewer(by.caller, artwork)
    Listing(
      state.history_page(
        viewer,
        paging,
        (number, entry) => entry_reply(state, viewer, number, entry),
      )
    )
  })
}
