// The artwork and team that most scenes start with, and what each person usually does.
import json
import server/scenarios { Reply, TestClient }
import ./bodies {
  approval_json, begin_json, both_roles, compatibility_json, consent_json, conservator, end_json,
  name_json, reviewer, scope_json,
}
import ./clients { sign_up }

// Olga owns the artwork at `path`. Cora is its conservator, and Remy is its reviewer. Its regions
// are the sky, the sea and the boat.
pub data Studio { path: Text, olga: TestClient, cora: TestClient, remy: TestClient }

// `prefix` goes before each person's name.
pub fn new_studio(prefix: Str = "") -> Studio {
  (olga, cora, remy) = (sign_up("{prefix}olga"), sign_up("{prefix}cora"), sign_up("{prefix}remy"))
  id = olga.post("/artworks", json.object().put("title", "{prefix}Harbor").finish()).text_at("id")
  studio = Studio { path: "/artworks/{id}", olga, cora, remy }
  studio.appoint(cora.name, conservator)
  studio.appoint(remy.name, reviewer)
  for name in ["sky", "sea", "boat"] { expect studio.add_region(name).status() == 201 }

  studio
}

// Returns the path of a new artwork with a sky, whose owner has every role.
pub fn one_person_studio(owner: TestClient) -> Text {
  path = "/artworks/{owner.post("/artworks", `{"title":"Harbor"}`).text_at("id")}"
  _ = owner.put("{path}/team/{owner.name}", both_roles)
  expect owner.post("{path}/regions", `{"name":"sky"}`).status() == 201
  path
}

// ## The team and the regions

pub fn Studio.appoint(self, name: Str, roles: Str) {
  expect @olga.put("{@path}/team/{name}", roles).status() == 200
}

// Someone new signs up, and is put on the team.
pub fn Studio.add_member(self, name: Str, roles: Str) -> TestClient {
  person = sign_up(name)
  @appoint(name, roles)
  person
}

pub fn Studio.dismiss(self, name: Str) -> Reply { @olga.delete("{@path}/team/{name}") }

pub fn Studio.add_region(self, name: Str) -> Reply {
  @cora.post("{@path}/regions", name_json(name))
}

// ## Changing a step

pub fn Studio.step_path(self, id: Str) -> Text { "{@path}/steps/{id}" }

// Cora proposes a step. Returns its id.
pub fn Studio.propose(self, regions: [Str], reversible: Bool = true) -> Text {
  @cora.post("{@path}/steps", scope_json(regions, reversible)).text_at("id")
}

pub fn Studio.hand_over(self, id: Str, name: Str) -> Reply {
  @olga.put("{@step_path(id)}/proposer", name_json(name))
}

// Cora cancels, unless `by` is someone else.
pub fn Studio.cancel(self, id: Str, by: TestClient? = none) -> Reply {
  (by else @cora).post("{@step_path(id)}/cancel", "")
}

pub fn Studio.consent(self, id: Str, revision: Int = 1) -> Reply {
  @olga.put("{@step_path(id)}/consent", consent_json(true, revision))
}

pub fn Studio.decline(self, id: Str) -> Reply {
  @olga.put("{@step_path(id)}/consent", consent_json(false))
}

// Olga withdraws, unless `by` is someone else.
pub fn Studio.withdraw(self, id: Str, by: TestClient? = none) -> Reply {
  (by else @olga).delete("{@step_path(id)}/consent")
}

pub fn Studio.approve(self, id: Str, revision: Int = 1) -> Reply {
  @remy.put("{@step_path(id)}/approval", approval_json(true, revision))
}

pub fn Studio.refuse(self, id: Str, revision: Int = 1) -> Reply {
  @remy.put("{@step_path(id)}/approval", approval_json(false, revision))
}

pub fn Studio.review(
  self,
  id: Str,
  other: Str,
  compatible: Bool = true,
  revisions: (Int, Int) = (1, 1),
) -> Reply {
  @remy.put("{@step_path(id)}/compatibility", compatibility_json(other, compatible, revisions))
}

pub fn Studio.begin(self, id: Str) -> Reply { @cora.post("{@step_path(id)}/begin", begin_json()) }

pub fn Studio.end(self, id: Str, completed: Bool = true, note: Str = "Grime removed") -> Reply {
  @cora.post("{@step_path(id)}/end", end_json(completed, note))
}

// ## Steps that have got somewhere

// Returns a reversible step that Olga has consented to.
pub fn Studio.consented_step(self, regions: [Str] = ["sky"]) -> Text {
  id = @propose(regions)
  expect @consent(id).status() == 200
  id
}

// Returns an irreversible step that Remy has refused.
pub fn Studio.refused_step(self) -> Text {
  id = @propose(["sky"], false)
  expect @refuse(id).status() == 200
  id
}

pub fn Studio.begun_step(self, regions: [Str] = ["sky"]) -> Text {
  id = @consented_step(regions)
  expect @begin(id).text_at("status") == "in_progress"
  id
}

// Returns two irreversible steps that share the sky, and are both cleared.
pub fn Studio.cleared_pair(self) -> (Text, Text) {
  (first, second) = (@propose(["sky", "sea"], false), @propose(["sky"], false))
  _ = @review(first, second)
  for id in [first, second] {
    _ = @consent(id)
    expect @approve(id).text_at("status") == "cleared"
  }

  (first, second)
}

// ## Reading the record

pub fn Studio.status(self, id: Str) -> Text { @cora.get(@step_path(id)).text_at("status") }

pub fn Studio.history(self) -> Reply { @olga.get("{@path}/history?limit=100") }

// The step has this status, and lacks a review against just these others.
pub fn Studio.expect_held_up(self, id: Str, status: Str, others: [Text]) {
  shown = @cora.get(@step_path(id))
  expect shown.text_at("status") == status
  expect List.filled_by(shown.int_at("waiting_for.compatibility_with.size"), i => {
    shown.text_at("waiting_for.compatibility_with.{i}.step")
  }) == others
}
