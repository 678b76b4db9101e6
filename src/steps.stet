// The routes for treatment steps. Each responds with the step's report.
import error
import json { Json }
import server/http { Created, Request, Response, SignedIn }
import server/saved_state { Tx }
import server/verbs { Verbs }
import ./accounts { Admitted, admitted_role }
import ./event { Pair }
import ./noes { No }
import ./paging { Listing, Paging }
import ./report { has_status, Status, StepReport }
import ./retries
import ./state { database, State, Viewer }
import ./step { Note, Scope, Version }
import ./words { Name }

pub fn add_routes(edit router: http.Router<Text>) {
  router.write("POST /artworks/:artwork/steps", propose)
  router.read("GET /artworks/:artwork/steps", list)
  router.read("GET /artworks/:artwork/steps/:step", show)
  router.write("PUT /artworks/:artwork/steps/:step", revise)
  router.write("PUT /artworks/:artwork/steps/:step/proposer", hand_over)
  router.write("POST /artworks/:artwork/steps/:step/cancel", cancel)
  router.write("PUT /artworks/:artwork/steps/:step/consent", decide_consent)
  router.write("DELETE /artworks/:artwork/steps/:step/consent", withdraw_consent)
  router.write("PUT /artworks/:artwork/steps/:step/approval", decide_approval)

  // allow(mass-assignment): the sender names both fields of the Version, and each is checked.
  router.write("PUT /artworks/:artwork/steps/:step/compatibility", decide_compatibility)
  router.write("POST /artworks/:artwork/steps/:step/begin", begin)
  router.write("POST /artworks/:artwork/steps/:step/end", end)
}

fn propose(by: Admitted, request: Request, artwork: Str, scope: Scope) -> Response {
  database.write(request, by.caller, (state, tx) => {
    viewer = state.writer(tx, artwork)
    id = state.propose(edit tx, viewer, scope)
    Created(StepReport(state, viewer, id)).respond()
  })
}

// An empty value is refused, or a client's slip would list steps that aren't cleared.
pub data Filter { status: Status? = none, region: Name? = none }
pub Filter is http.Query { null_is_none = false }

fn list(
  by: Admitted,
  request: Request,
  artwork: Str,
  filter: Filter,
  paging: Paging,
) -> Listing<StepReport> {
  database.read(request, state => read_steps(state, by.caller, artwork, filter, paging))
}

pub fn read_steps(
  state: State,
  caller: SignedIn<Text>,
  artwork: Str,
  filter: Filter,
  paging: Paging,
) -> Listing<StepReport> {
  viewer = state.viewer(caller, artwork)
  region = filter.region.map(name => state.exact_region_name(viewer, name))
  Listing(state.steps_page<StepReport>(viewer, paging, (id, step) => {
    if region is some(name) and not step.scope.regions.has(name) { return none }
    if filter.status is some(wanted) and not has_status(state, viewer, id, step, wanted) {
      return none
    }

    StepReport(state, viewer, id)
  }))
}

fn show(by: Admitted, request: Request, artwork: Str, step: Str) -> StepReport {
  database.read(request, state => read_step(state, by.caller, artwork, step))
}

pub fn read_step(state: State, caller: SignedIn<Text>, artwork: Str, step: Str) -> StepReport {
  StepReport(state, state.viewer(caller, artwork), step)
}

// Makes one change to a step, and responds with its report. `no` is the kind of no that it is.
fn change_step(
  by: Admitted,
  request: Request,
  artwork: Str,
  step: Str,
  no: No?,
  change: pure fn(edit State, edit Tx, Viewer) fails error.Error,
) -> Response {
  database.write(request, retries.sender(by.caller, no), (state, tx) => {
    viewer = state.writer(tx, artwork)
    change(edit state, edit tx, viewer)
    http.json_of(200, StepReport(state, viewer, step))
  })
}

fn revise(by: Admitted, request: Request, artwork: Str, step: Str, scope: Scope) -> Response {
  change_step(by, request, artwork, step, no: none, (state, tx, viewer) => {
    state.revise(edit tx, viewer, step, scope)
  })
}

data HandoverSent is Json { name: Text }

fn hand_over(
  by: Admitted,
  request: Request,
  artwork: Str,
  step: Str,
  sent: HandoverSent,
) -> Response {
  change_step(by, request, artwork, step, no: none, (state, tx, viewer) => {
    person = accounts.named(tx, sent.name)?.id
    state.hand_over(edit tx, viewer, step, person)
  })
}

fn cancel(by: Admitted, request: Request, artwork: Str, step: Str) -> Response {
  change_step(by, request, artwork, step, no: :cancellation, (state, tx, viewer) => {
    state.cancel(edit tx, viewer, step)
  })
}

// ## Decisions
// Each names the revision that its sender saw, and none has a default answer.

data ConsentSent is Json { revision: Int, consents: Bool }

fn decide_consent(
  by: Admitted,
  request: Request,
  artwork: Str,
  step: Str,
  sent: ConsentSent,
) -> Response {
  no: No? = if sent.consents { none } else { :decline }
  change_step(by, request, artwork, step, no, (state, tx, viewer) => {
    state.decide_consent(edit tx, viewer, Version { step, revision: sent.revision }, sent.consents)
  })
}

// This alone doesn't ask for an admitted caller, or a suspension would keep a consent in force.
fn withdraw_consent(caller: SignedIn<Text>, request: Request, artwork: Str, step: Str) -> Response {
  database.write(request, retries.sender(caller, :withdrawal), (state, tx) => {
    report = withdraw(edit state, edit tx, artwork, step) else return http.empty(204)
    http.json_of(200, report)
  })
}

// Returns the step's report, unless the owner is suspended and so may not read it.
fn withdraw(edit state: State, edit tx: Tx, artwork: Str, step: Str) -> StepReport? {
  claim succeeds
    == ((old state).is_owner(tx.user_id, artwork)
      and (old state).consent_to(artwork, step) is not none)
  claim if succeeds { state.consent_to(artwork, step) != :given }
  claim if succeeds { (result is not none) == (tx.role >= admitted_role) }
  claim if succeeds and result is some(report) { report.status is not :cleared | :in_progress }

  is_admitted = tx.role >= admitted_role
  if not is_admitted and not state.is_owner(tx.user_id, artwork) {
    fail error.forbidden("this isn't allowed")
  }

  viewer = state.writer(tx, artwork)
  state.withdraw_consent(edit tx, viewer, step)
  if is_admitted { StepReport(state, viewer, step) } else { none }
}

data ApprovalSent is Json { revision: Int, approves: Bool }

fn decide_approval(
  by: Admitted,
  request: Request,
  artwork: Str,
  step: Str,
  sent: ApprovalSent,
) -> Response {
  no: No? = if sent.approves { none } else { :refusal }
  change_step(by, request, artwork, step, no, (state, tx, viewer) => {
    state.decide_approval(edit tx, viewer, Version { step, revision: sent.revision }, sent.approves)
  })
}

data CompatibilitySent is Json { revision: Int, other: Version, compatible: Bool }

fn decide_compatibility(
  by: Admitted,
  request: Request,
  artwork: Str,
  step: Str,
  sent: CompatibilitySent,
) -> Response {
  no: No? = if sent.compatible { none } else { :objection }
  change_step(by, request, artwork, step, no, (state, tx, viewer) => {
    seen = Pair { first: Version { step, revision: sent.revision }, second: sent.other }
    state.decide_compatibility(edit tx, viewer, seen, sent.compatible)
  })
}

// ## The work

data BeginningSent is Json { revision: Int }

fn begin(by: Admitted, request: Request, artwork: Str, step: Str, sent: BeginningSent) -> Response {
  change_step(by, request, artwork, step, no: none, (state, tx, viewer) => {
    state.begin(edit tx, viewer, Version { step, revision: sent.revision })
  })
}

data EndingSent is Json { completed: Bool, note: Note }

fn end(by: Admitted, request: Request, artwork: Str, step: Str, sent: EndingSent) -> Response {
  change_step(by, request, artwork, step, no: none, (state, tx, viewer) => {
    state.end(edit tx, viewer, step, sent.completed, sent.note)
  })
}
