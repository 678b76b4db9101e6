// Runs the real server on a simulated network, disk and clock, and tries every route. The scenes
// about each feature are in scenes/.
import json
import server/access_test { Customer }
import server/request_search
import server/scenarios { anonymous, as_user }
import ./scenes/bodies { both_roles, scope_json }
import ./scenes/clients { join, log_in, sign_up }
import ./scenes/studio { new_studio, Studio }

pub fn with_server(scenario: fn()) {
  registrar = ["REGISTRAR_NAME=registrar", "REGISTRAR_PASSWORD=registrar password"]
  scenarios.run(main, settings: registrar, scenario)
}

test "anyone can ask whether the server is up" with scenarios {
  with_server(() => { expect anonymous().get("/healthz").status() == 200 })
}

// ## Every route
// These find each route by themselves. If they can't make one work, send it a request here.

fn password_change(name: Str) -> Text {
  password = "{name} password"
  json.object().put("old_password", password).put("new_password", password).finish()
}

fn set_up_customer(name: Str) -> Customer {
  studio = new_studio(name)
  Studio { path, olga, cora, remy } = studio
  (spare, unadmitted) = (sign_up("{name}spare"), join("{name}twin"))
  for person in [spare, unadmitted] { _ = olga.put("{path}/team/{person.name}", both_roles) }

  cleaning =
    cora.post("{path}/steps", scope_json(["sky", "sea"], method: "Clean for {name}")).text_at("id")
  _ = studio.consent(cleaning)
  stripping = studio.propose(["sky"], false)
  _ = studio.approve(stripping)
  _ = studio.review(cleaning, stripping)
  (finished, dropped) = (studio.begun_step(["boat"]), studio.consented_step(["boat"]))
  _ = studio.review(finished, dropped)
  _ = studio.begin(dropped)
  _ = studio.end(finished, note: "Cleaned for {name}")
  _ = studio.end(dropped, completed: false)
  _ = studio.hand_over(studio.propose(["boat"]), spare.name)

  owner = as_user("{name}olga").with_login(olga.put("/password", password_change("{name}olga")))
  Customer {
    people: [owner, cora, remy],
    staff: [log_in("registrar")],
    staff_only: ["/admissions/*"],
    refused: [(unadmitted, "/artworks/*")],
    leavers: [(spare, owner.new_request("DELETE", "{path}/team/{name}spare", ""))],
  }
}

test "each route keeps owners apart" with scenarios {
  set_time_limit(5m)

  // An owner may appoint anyone, including someone who works for another owner.
  any_name = access_test.Exception.shared_input("PUT /artworks/:artwork/team/:name", "name")
  access_test.run(with_server, set_up_customer, [any_name])
}

test "no sequence of requests breaks a rule" (seed: request_search.Seed) with scenarios {
  set_time_limit(5m)
  request_search.run(with_server, seed, set_up_customer)
}
