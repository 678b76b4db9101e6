// Plays each turn on both the server and the model, and checks that they agree.
import json
import server/scenarios { kill, Reply, start, TestClient }
import ../report
import ./bodies {
  approval_json, begin_json, both_roles, compatibility_json, consent_json, end_json, name_json,
  no_roles, scope_json,
}
import ./clients { log_in, sign_up, with_key }
import ./model { Action, Finish, Model, Move, Person, Plan, Turn, Which }
import ./replies { ids_in, summarize }
import ./studio { new_studio, Studio }

// The server and the model, side by side. `people` are in the order of `Person`, and `reader` is on
// the team throughout. A step that hasn't been proposed has an id that doesn't exist.
pub data Cast {
  path: Text,
  people: List<TestClient>,
  registrar: TestClient,
  reader: TestClient,
  entries_before: Int,
  ids: List<Text> = ["missing0", "missing1", "missing2"],
  model: Model = Model {},
}

pub fn new_cast() -> Cast {
  Studio { path, olga, cora, remy } = new_studio()
  people: List<TestClient> = [olga, cora, remy, sign_up("ruth")]
  for person in people { _ = olga.put("{path}/team/{person.name}", both_roles) }

  reader = sign_up("ivan")
  _ = olga.put("{path}/team/ivan", no_roles)
  entries_before = reader.get("{path}/history").int_at("items.size")
  Cast { path, people, registrar: log_in("registrar"), reader, entries_before }
}

pub fn Cast.step_path(self, step: Which) -> Text { "{@path}/steps/{@ids[step]}" }

// ## Playing turns

fn plan_json(plan: Plan) -> Text {
  match plan.area {
    :sky => scope_json(["sky"], plan.is_reversible)
    :sea => scope_json(["sea"], plan.is_reversible)
    :both => scope_json(["sky", "sea"], plan.is_reversible)
  }
}

fn Cast.sender_of(self, turn: Turn) -> TestClient {
  if turn.move is :admit(_, _) { @registrar } else { @people[Int(turn.by)] }
}

// Returns the reply, and the status that it should have if it's accepted.
pub fn Cast.send(self, turn: Turn, key: Text? = none) -> (Reply, Int) {
  client = @sender_of(turn)
  sender = if key is some(text) { with_key(client, text) } else { client }
  lag = if turn.is_late { 1 } else { 0 }
  match turn.move {
    :admit(person, true) => (sender.put("/admissions/{person.name}", ""), 204)
    :admit(person, false) => (sender.delete("/admissions/{person.name}"), 204)
    :appoint(person, roles) => {
      body = json.object().put("conservator", roles.conservator).put("reviewer", roles.reviewer)
      (sender.put("{@path}/team/{person.name}", body.finish()), 200)
    }
    :dismiss(person) => (sender.delete("{@path}/team/{person.name}"), 204)
    :on_step(:describe(step, plan)) if @model.revision(step) == 0 =>
      (sender.post("{@path}/steps", plan_json(plan)), 201)
    :on_step(:describe(step, plan)) => (sender.put(@step_path(step), plan_json(plan)), 200)
    :on_step(:hand_over(step, person)) =>
      (sender.put("{@step_path(step)}/proposer", name_json(person.name)), 200)
    :on_step(:cancel(step)) => (sender.post("{@step_path(step)}/cancel", ""), 200)
    :on_step(:withdraw(step)) => {
      accepted = if @model.suspended.has(turn.by) { 204 } else { 200 }
      (sender.delete("{@step_path(step)}/consent"), accepted)
    }
    :on_step(:consent(step, answer)) => {
      body = consent_json(answer, @model.revision(step) - lag)
      (sender.put("{@step_path(step)}/consent", body), 200)
    }
    :on_step(:approve(step, answer)) => {
      body = approval_json(answer, @model.revision(step) - lag)
      (sender.put("{@step_path(step)}/approval", body), 200)
    }
    :on_step(:review(one, other, answer)) => {
      body = compatibility_json(
        @ids[other],
        answer,
        (@model.revision(one), @model.revision(other) - lag),
      )
      (sender.put("{@step_path(one)}/compatibility", body), 200)
    }
    :on_step(:begin(step)) =>
      (sender.post("{@step_path(step)}/begin", begin_json(@model.revision(step) - lag)), 200)
    :on_step(:end(step, finish)) =>
      (sender.post("{@step_path(step)}/end", end_json(finish.is_completed, finish.note.name)), 200)
  }
}

pub fn Cast.play(edit self, turn: Turn, key: Text? = none) {
  (reply, accepted) = @send(turn, key)
  refusals = @model.refusals(turn)
  if @model.skips(turn, key) {
    // Whatever it's told, the reports below show that it did nothing.
    expect reply.status() < 500
  } else if refusals.is_empty() {
    expect reply.status() == accepted
    @model.apply(turn, key)
    if turn.move is :on_step(:describe(step, _)) { @ids[step] = reply.text_at("id") }
  } else {
    expect refusals.has(reply.status())
  }

  for step in 0..3 { @expect_report(step) }
  if turn.move is not :on_step(_) { @expect_access() }
}

// A move by the person whose job it is, or by `other` if that could be anyone.
pub fn Cast.usual_turn(self, other: Person, move: Move) -> Turn {
  by: Person = match move {
    :on_step(:describe(step, _) | :cancel(step)) => @model.proposer(step) else other
    :on_step(:approve(_, _) | :review(_, _, _) | :begin(_) | :end(_, _)) => other
    else => :olga
  }

  Turn { by, move }
}

pub fn Cast.play_usual(edit self, other: Person, move: Move) { @play(@usual_turn(other, move)) }

// Random turns seldom clear a step, so each run starts and ends with every yes that there could be.
pub fn Cast.all_agree(edit self) {
  for step in 0..3 {
    judge: Person = if @model.is_independent(:remy, step) { :remy } else { :ruth }
    for action in [
      Action.consent(step, true),
      :approve(step, true),
      :review(step, (step + 1) % 3, true),
    ] {
      @play_usual(judge, :on_step(action))
    }
  }
}

// Takes a step one stage further, with every yes that it needs.
pub fn Cast.advance(edit self, step: Which, plan: Plan, finish: Finish) {
  if @model.revision(step) == 0 { return @play_usual(:cora, :on_step(:describe(step, plan))) }
  if @model.beginner(step) is not none { return @play_usual(:ruth, :on_step(:end(step, finish))) }

  @play_usual(:olga, :on_step(:consent(step, true)))
  @play_usual(:remy, :on_step(:approve(step, true)))
  for other in @model.clashes(step) { @play_usual(:remy, :on_step(:review(step, other, true))) }
  @play_usual(:cora, :on_step(:begin(step)))
}

// ## Comparing

fn Cast.expect_report(self, step: Which) {
  (some(proposer), some(plan)) = (@model.proposer(step), @model.plan(step)) else return
  shown = @reader.get(@step_path(step))
  expect shown.text_at("status") == @model.status(step)
  expect shown.int_at("revision") == @model.revision(step)
  expect shown.text_at("proposed_by") == proposer.name
  expect shown.json_at("scope") == plan_json(plan)
  expect shown.text_at("consent") == @model.consent(step)
  expect shown.json_at("approvals") == json.encode(@model.approvals(step))
  expect shown.contains("begun_by") == (@model.beginner(step) is not none)
  if @model.beginner(step) is some(person) { expect shown.text_at("work.begun_by") == person.name }
  expect shown.contains("ended_by") == (@model.ending(step) is not none)
  if @model.ending(step) is some((person, finish)) {
    expect shown.text_at("work.ended_by") == person.name
    expect shown.text_at("work.note") == finish.note.name
  }

  expect shown.contains("waiting_for") == @model.is_open(step)
  if not @model.is_open(step) { return }

  expect shown.json_at("waiting_for.owner_consent") == "{@model.consent(step) != "given"}"
  expect shown.json_at("waiting_for.reviewer_approval") == "{@model.lacks_approval(step)}"
  clashes = @model.clashes(step)
  expect shown.int_at("waiting_for.compatibility_with.size") == clashes.size
  for i, other in clashes {
    overlap = "waiting_for.compatibility_with.{i}"
    expect shown.text_at("{overlap}.step") == @ids[other]
    expect shown.int_at("{overlap}.revision") == @model.revision(other)
    expect shown.json_at("{overlap}.reviews") == json.encode(@model.reviews(step, other))
  }
}

fn Cast.expect_access(self) {
  for person in Person.all {
    client = @people[Int(person)]
    expect client.get(@path).status() == @model.access(person)
    expect client.get("/artworks").contains("Harbor") == (@model.access(person) == 200)
  }
}

pub fn Cast.expect_same_after_restart(self) {
  kill()
  start([])
  for step in 0..3 { @expect_report(step) }
  @expect_access()
  expect summarize(@reader.get("{@path}/history?limit=100"))[@entries_before..] == @model.history()
}

pub fn Cast.ids_with(self, status: Str) -> List<Text> {
  ids_in(@reader.get("{@path}/steps?status={status}"))
}

pub fn Cast.expect_lists(self) {
  proposed = [Which(0), 1, 2].filter(step => @model.revision(step) > 0)
  for status in report.Status.all {
    expect @ids_with(status.name)
      == proposed
        .filter(step => @model.status(step) == status.name)
        .map(step => @ids[step])
        .sorted()
  }
}
