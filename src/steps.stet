// The routes for treatment steps.
import server/http { Created, Request, Response }
import server/verbs { Verbs }
import ./accounts { Admitted }
import ./paging { Listing, Paging }
import ./report { StepReport }
import ./state { database }
import ./step { Scope }

pub fn add_routes(edit router: http.Router<Text>) {
  router.write("POST /artworks/:artwork/steps", propose)
  router.read("GET /artworks/:artwork/steps", list)
  router.read("GET /artworks/:artwork/steps/:step", show)
}

fn propose(by: Admitted, request: Request, artwork: Str, scope: Scope) -> Response {
  database.write(request, by.caller, (state, tx) => {
    viewer = state.writer(tx, artwork)
    id = state.propose(edit tx, viewer, scope)
    Created(StepReport(state, viewer, id)).respond()
  })
}

fn list(by: Admitted, request: Request, artwork: Str, paging: Paging) -> Listing<StepReport> {
  database.read(request, state => {
    viewer = state.viewer(by.caller, artwork)
    Listing(state.steps_page(viewer, paging, id => StepReport(state, viewer, id)))
  })
}

fn show(by: Admitted, request: Request, artwork: Str, step: Str) -> StepReport {
  database.read(request, state => StepReport(state, state.viewer(by.caller, artwork), step))
}
