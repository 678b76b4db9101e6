// These tests run the real server on a simulated network, disk and clock.
import server/access_test { Customer }
import server/request_search
import server/scenarios { TestClient, anonymous, as_user }

fn with_server(scenario: fn()) { scenarios.run(main, scenario) }

fn credentials(name: Str) -> Text { "name={name}&password={name}+password" }

fn sign_up(name: Str) -> TestClient {
  as_user(name).with_login(anonymous().post("/join", credentials(name), :form))
}

// ## Artworks

test "an artwork needs a title, and someone who is signed in" with scenarios {
  with_server(() => {
    olga = sign_up("olga")
    expect olga.post("/artworks", `{"title":"Harbor"}`).text_at("title") == "Harbor"
    expect olga.post("/artworks", `{"title":" "}`).status() == 400
    expect anonymous().post("/artworks", `{"title":"Harbor"}`).status() == 401
  })
}

// ## Every route
// These find each route by themselves. If they can't make one work, send it a request here.

fn set_up_customer(name: Str) -> Customer { Customer { people: [sign_up(name)] } }

test "each route keeps owners apart" with scenarios {
  set_time_limit(5m)
  access_test.run(with_server, set_up_customer)
}

test "no sequence of requests breaks a rule" (seed: request_search.Seed) with scenarios {
  set_time_limit(5m)
  request_search.run(with_server, seed, set_up_customer)
}
