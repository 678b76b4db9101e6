// These tests run the real server on a simulated network, disk and clock.
import json
import server/access_test { Customer }
import server/request_search
import server/scenarios { TestClient, anonymous, as_user }

fn with_server(scenario: fn()) {
  registrar = ["REGISTRAR_NAME=registrar", "REGISTRAR_PASSWORD=registrar password"]
  scenarios.run(main, settings: registrar, scenario)
}

fn credentials(name: Str) -> Text { "name={name}&password={name}+password" }

fn join(name: Str) -> TestClient {
  as_user(name).with_login(anonymous().post("/join", credentials(name), :form))
}

fn log_in(name: Str) -> TestClient {
  as_user(name).with_login(anonymous().post("/login", credentials(name), :form))
}

// Returns someone who has joined and been admitted.
fn sign_up(name: Str) -> TestClient {
  person = join(name)
  expect log_in("registrar").put("/admissions/{name}", "").status() == 204
  person
}

// ## Accounts

test "an account works only while the registrar has admitted it" with scenarios {
  with_server(() => {
    (registrar, olga, twin) = (log_in("registrar"), sign_up("olga"), join("twin"))
    expect twin.post("/artworks", `{"title":"Harbor"}`).status() == 403
    expect twin.put("/admissions/twin", "").status() == 403
    expect olga.put("/admissions/twin", "").status() == 403
    expect registrar.put("/admissions/nobody", "").status() == 404
    expect registrar.delete("/admissions/registrar").status() == 403

    expect olga.post("/artworks", `{"title":"Harbor"}`).status() == 201
    expect registrar.delete("/admissions/olga").status() == 204
    expect olga.post("/artworks", `{"title":"Harbor"}`).status() == 403
  })
}

test "a new password ends the old tokens" with scenarios {
  with_server(() => {
    olga = sign_up("olga")
    reply = olga.put("/password", `{"old_password":"olga password","new_password":"a longer one"}`)
    expect olga.post("/artworks", `{"title":"Harbor"}`).status() == 401
    expect as_user("olga").with_login(reply).post("/artworks", `{"title":"Harbor"}`).status() == 201
  })
}

// ## Artworks

test "an artwork needs a title, and someone who is signed in" with scenarios {
  with_server(() => {
    olga = sign_up("olga")
    expect olga.post("/artworks", `{"title":"Harbor"}`).text_at("title") == "Harbor"
    expect olga.post("/artworks", `{"title":" "}`).status() == 400
    expect anonymous().post("/artworks", `{"title":"Harbor"}`).status() == 401
  })
}

// ## Every route
// These find each route by themselves. If they can't make one work, send it a request here.

fn password_change(name: Str) -> Text {
  password = "{name} password"
  json.object().put("old_password", password).put("new_password", password).finish()
}

fn set_up_customer(name: Str) -> Customer {
  owner = as_user(name).with_login(sign_up(name).put("/password", password_change(name)))
  Customer { people: [owner], staff: [log_in("registrar")], staff_only: ["/admissions/*"] }
}

test "each route keeps owners apart" with scenarios {
  set_time_limit(5m)
  access_test.run(with_server, set_up_customer)
}

test "no sequence of requests breaks a rule" (seed: request_search.Seed) with scenarios {
  set_time_limit(5m)
  request_search.run(with_server, seed, set_up_customer)
}
