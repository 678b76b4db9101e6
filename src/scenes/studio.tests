// The artwork and team that most scenes start with, and what each person usually does.
import json
import server/scenarios { Reply, TestClient }
import ./bodies {
  approval_json, begin_json, compatibility_json, consent_json, end_json, name_json, scope_json,
}
import ./clients { sign_up }

// Olga owns the artwork at `path`. Cora is its conservator, and Remy is its reviewer. Its regions
// are the sky, the sea and the boat.
pub data Studio { path: Text, olga: TestClient, cora: TestClient, remy: TestClient }

// `prefix` goes before each person's name.
pub fn new_studio(prefix: Str = "") -> Studio {
  (olga, cora, remy) = (sign_up("{prefix}olga"), sign_up("{prefix}cora"), sign_up("{prefix}remy"))
  id = olga.post("/artworks", json.object().put("title", "{prefix}Harbor").finish()).text_at("id")
  path = "/artworks/{id}"
  expect olga.put("{path}/team/{prefix}cora", `{"conservator":true}`).status() == 200
  expect olga.put("{path}/team/{prefix}remy", `{"reviewer":true}`).status() == 200
  for name in ["sky", "sea", "boat"] {
    expect cora.post("{path}/regions", json.object().put("name", name).finish()).status() == 201
  }

  Studio { path, olga, cora, remy }
}

// Returns the path of a new artwork with a sky, whose owner has every role.
pub fn one_person_studio(owner: TestClient) -> Text {
  path = "/artworks/{owner.post("/artworks", `{"title":"Harbor"}`).text_at("id")}"
  _ = owner.put("{path}/team/{owner.name}", `{"conservator":true,"reviewer":true}`)
  expect owner.post("{path}/regions", `{"name":"sky"}`).status() == 201
  path
}

// ## The team and the regions

// Ruth joins the team as a second reviewer.
pub fn Studio.add_ruth(self) -> TestClient {
  ruth = sign_up("ruth")
  expect @olga.put("{@path}/team/ruth", `{"reviewer":true}`).status() == 200
  ruth
}

// Carl joins the team as a second conservator.
pub fn Studio.add_carl(self) -> TestClient {
  carl = sign_up("carl")
  expect @olga.put("{@path}/team/carl", `{"conservator":true}`).status() == 200
  carl
}

pub fn Studio.give_both_roles(self, names: [Str]) {
  for name in names {
    expect @olga.put("{@path}/team/{name}", `{"conservator":true,"reviewer":true}`).status() == 200
  }
}

pub fn Studio.add_region(self, name: Str) -> Reply {
  @cora.post("{@path}/regions", name_json(name))
}

// ## Changing a step

pub fn Studio.step_path(self, id: Str) -> Text { "{@path}/steps/{id}" }

// Cora proposes a step. Returns its id.
pub fn Studio.propose(self, regions: [Str], reversible: Bool = true) -> Text {
  @cora.post("{@path}/steps", scope_json(regions, reversible)).text_at("id")
}

pub fn Studio.hand_over(self, id: Str, name: Str) -> Reply {
  @olga.put("{@step_path(id)}/proposer", name_json(name))
}

pub fn Studio.consent(self, id: Str, revision: Int = 1) -> Reply {
  @olga.put("{@step_path(id)}/consent", consent_json(true, revision))
}

pub fn Studio.approve(self, id: Str, revision: Int = 1) -> Reply {
  @remy.put("{@step_path(id)}/approval", approval_json(true, revision))
}

pub fn Studio.review(
  self,
  id: Str,
  other: Str,
  compatible: Bool = true,
  revisions: (Int, Int) = (1, 1),
) -> Reply {
  @remy.put("{@step_path(id)}/compatibility", compatibility_json(other, compatible, revisions))
}

pub fn Studio.begin(self, id: Str) -> Reply { @cora.post("{@step_path(id)}/begin", begin_json()) }

pub fn Studio.end(self, id: Str, completed: Bool = true, note: Str = "Grime removed") -> Reply {
  @cora.post("{@step_path(id)}/end", end_json(completed, note))
}

// ## Steps that have got somewhere

// Returns a reversible step that Olga has consented to.
pub fn Studio.consented_step(self, regions: [Str] = ["sky"]) -> Text {
  id = @propose(regions)
  expect @consent(id).status() == 200
  id
}

// Returns an irreversible step that Remy has refused.
pub fn Studio.refused_step(self) -> Text {
  id = @propose(["sky"], false)
  expect @remy.put("{@step_path(id)}/approval", approval_json(false)).status() == 200
  id
}

pub fn Studio.begun_step(self, regions: [Str] = ["sky"]) -> Text {
  id = @consented_step(regions)
  expect @begin(id).text_at("status") == "in_progress"
  id
}

// Returns two irreversible steps that share the sky, and are both cleared.
pub fn Studio.cleared_pair(self) -> (Text, Text) {
  (first, second) = (@propose(["sky", "sea"], false), @propose(["sky"], false))
  _ = @review(first, second)
  for id in [first, second] {
    _ = @consent(id)
    expect @approve(id).text_at("status") == "cleared"
  }

  (first, second)
}

// ## Reading the record

pub fn Studio.status(self, id: Str) -> Text { @cora.get(@step_path(id)).text_at("status") }

pub fn Studio.history(self) -> Reply { @olga.get("{@path}/history?limit=100") }

// The step has this status, and lacks a review against just these others.
pub fn Studio.expect_held_up(self, id: Str, status: Str, others: [Text]) {
  shown = @cora.get(@step_path(id))
  expect shown.text_at("status") == status
  expect List.filled_by(shown.int_at("waiting_for.compatibility_with.size"), i => {
    shown.text_at("waiting_for.compatibility_with.{i}.step")
  }) == others
}
