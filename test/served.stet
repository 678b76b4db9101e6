// Starts the built server, and acts as the people who use it.
import exec
import json { Json }
import settings
import web

data Session is Json { token: Text }
data Created is Json { id: Text }

const password: Literal = "a long password"
const scope = `{"method":"Dust","materials":[],"regions":["sky"],"reversible":true}`

// Each server has a folder of its own. Without `memory`, it has the usual limit.
pub fn start(folder: Setting, memory: Setting? = none, log: exec.Stdio = :default) -> exec.Child {
  program = settings.program("PROGRAM") else panic("PROGRAM isn't set")
  var options = exec.Start {
    output: :pipe,
    error: log,
    overrides: exec.any_environment(),
    settings: [
      exec.EnvVar { name: "DATA", value: folder },
      exec.EnvVar { name: "REGISTRAR_NAME", value: "rita" },
      exec.EnvVar { name: "REGISTRAR_PASSWORD", value: "{password}" },
    ],
  }

  if memory is some(value) {
    options.settings.push(exec.EnvVar { name: "STET_MEMORY", value })
  }

  :started(server) = exec.start(program, options) else panic("the server didn't start")
  if Exec.stream(server, :output)?.next() is none { panic("the server didn't start") }
  server
}

pub data Person { name: Text, api: web.Client }

pub fn sign_in(path: Url, name: Str) -> Person {
  url = settings.url("URL") else panic("URL isn't set")
  var api = web.Client { site: web.site(url) }
  login = json.object().put("name", name).put("password", "{password}").finish()
  api.auth = web.bearer_from_secret(api.post_json<Session>(path, login).token, url)
  Person { name, api }
}

// Returns whatever the server answers, even a refusal.
pub fn Person.ask(
  self,
  method: Literal,
  path: Url,
  body: Str = "",
  key: Str? = none,
) -> web.Response {
  var headers = List<(Str, Str)>()
  if key is some(text) { headers.push(("idempotency-key", text)) }

  request = web.Request { method, headers, body: :bytes("application/json", body) }
  :response(response) = @api.send(path, request) else panic("the server didn't answer")
  response
}

// Returns none if the server has no room. Any other refusal fails the test.
pub fn Person.send(self, method: Literal, path: Url, body: Str = "") -> web.Response? {
  response = @ask(method, path, body)
  if response.status == 507 { return none }
  if not response.ok() {
    Console.print("a {method} got {response.status}: {response.lossy_text()}")
    panic("a request was refused")
  }

  response
}

// Returns the id of what was created, or none if the server has no room.
pub fn Person.create(self, path: Url, body: Str) -> Text? {
  (try @send("POST", path, body)).parse_json<Created>().id
}

// Returns the id of a new artwork with a sky, on which this person has every role.
fn Person.register(self) -> Text? {
  id = try @create("/artworks", `{"title":"Harbor"}`)
  _ = try @send("PUT", "/artworks/{id}/team/{@name}", `{"conservator":true,"reviewer":true}`)
  _ = try @send("POST", "/artworks/{id}/regions", `{"name":"sky"}`)
  id
}

pub data Step { artwork: Text, id: Text }

// Proposes steps on a new artwork, and returns those that there was room for.
pub fn Person.propose(self, count: Int) -> List<Step> {
  artwork = @register() else return []
  var steps = List<Step>()
  for _ in 0..count {
    id = @create("/artworks/{artwork}/steps", scope) else break
    steps.push(Step { artwork, id })
  }

  steps
}

pub fn Person.send_to(
  self,
  step: Step,
  method: Literal,
  part: Str,
  body: Str = "",
) -> web.Response? {
  @send(method, "/artworks/{step.artwork}/steps/{step.id}/{part}", body)
}
