// The people who call the server in a scene.
import server/scenarios { anonymous, as_user, TestClient }

fn credentials(name: Str) -> Text { "name={name}&password={name}+password" }

pub fn join(name: Str) -> TestClient {
  as_user(name).with_login(anonymous().post("/join", credentials(name), :form))
}

pub fn log_in(name: Str) -> TestClient {
  as_user(name).with_login(anonymous().post("/login", credentials(name), :form))
}

// Returns someone who has joined and been admitted.
pub fn sign_up(name: Str) -> TestClient {
  person = join(name)
  expect log_in("registrar").put("/admissions/{name}", "").status() == 204
  person
}

// A test client leaves out a header that's empty. HTTP trims a value, so a space sends an empty
// key.
pub fn with_key(person: TestClient, key: Str) -> TestClient {
  person.with_header("idempotency-key", if key.is_empty() { " " } else { key })
}
