// Fills the built server's memory with noes that stop nothing, and then has another artwork's owner
// withdraw her consent. A scene can't do that, since its server has no memory limit. Each flood
// has a script of its own, room_after_….stet, so that they run side by side.
import error
import exec
import json { Json }
import settings
import tasks
import web

data Session is Json { token: Text }
data Created is Json { id: Text }
data Report is Json { status: Text }

const password: Literal = "a long password"
const scope = `{"method":"Dust","materials":[],"regions":["sky"],"reversible":true}`

// Each server has a folder of its own.
fn start(folder: Setting) -> exec.Child {
  program = settings.program("PROGRAM") else panic("PROGRAM isn't set")
  options = exec.Start {
    output: :pipe,
    overrides: exec.any_environment(),
    settings: [
      exec.EnvVar { name: "STET_MEMORY", value: "64M" },
      exec.EnvVar { name: "DATA", value: folder },
      exec.EnvVar { name: "REGISTRAR_NAME", value: "rita" },
      exec.EnvVar { name: "REGISTRAR_PASSWORD", value: "{password}" },
    ],
  }

  :started(server) = exec.start(program, options) else panic("the server didn't start")
  if Exec.stream(server, :output)?.next() is none { panic("the server didn't start") }
  server
}

pub data Person { name: Text, api: web.Client }

fn sign_in(path: Url, name: Str) -> Person {
  url = settings.url("URL") else panic("URL isn't set")
  var api = web.Client { site: web.site(url) }
  login = json.object().put("name", name).put("password", "{password}").finish()
  api.auth = web.bearer_from_secret(api.post_json<Session>(path, login).token, url)
  Person { name, api }
}

// Returns none if the server has no room. Any other refusal fails the test.
fn Person.send(self, method: Literal, path: Url, body: Str = "") -> web.Response? {
  request = web.Request { method, body: :bytes("application/json", body) }
  :response(response) = @api.send(path, request) else panic("the server didn't answer")
  if response.status == 507 { return none }
  if not response.ok() {
    Console.print("a {method} got {response.status}: {response.lossy_text()}")
    panic("a request was refused")
  }

  response
}

// Returns the id of a new artwork with a sky, on which this person has every role.
fn Person.register(self) -> Text? {
  id = (try @send("POST", "/artworks", `{"title":"Harbor"}`)).parse_json<Created>().id
  _ = try @send("PUT", "/artworks/{id}/team/{@name}", `{"conservator":true,"reviewer":true}`)
  _ = try @send("POST", "/artworks/{id}/regions", `{"name":"sky"}`)
  id
}

data Step { artwork: Text, id: Text }

// Proposes steps on a new artwork, and returns those that there was room for.
fn Person.propose(self, count: Int) -> List<Step> {
  artwork = @register() else return []
  var steps = List<Step>()
  for _ in 0..count {
    response = @send("POST", "/artworks/{artwork}/steps", scope) else break
    steps.push(Step { artwork, id: response.parse_json<Created>().id })
  }

  steps
}

fn Person.send_to(self, step: Step, method: Literal, part: Str, body: Str = "") -> web.Response? {
  @send(method, "/artworks/{step.artwork}/steps/{step.id}/{part}", body)
}

// ## Floods

// Few enough that a step's report, which lists all its neighbors, stays short.
const steps_per_artwork = 30

// The steps come first, and have more pairs than the server could hold.
pub fn Person.object_to_every_pair(self) {
  artworks = List.filled_by(100, _ => @propose(steps_per_artwork))
  were_saved = tasks.map(artworks, max_tasks: 4, steps => @object_to_pairs(steps))
  if not were_saved.has(false) { panic("the objections didn't fill the server") }
}

// Returns false once one of them gets 507.
fn Person.object_to_pairs(self, steps: [Step]) -> Bool {
  for at, step in steps {
    for other in steps[..at] {
      objection = json.object()
        .put("revision", 1)
        .object("other", json.object().put("step", other.id).put("revision", 1))
        .put("compatible", false)
      if @send_to(step, "PUT", "compatibility", objection.finish()) is none { return false }
    }
  }

  true
}

pub fn Person.propose_and_drop_steps(self) {
  var steps = List<Step>()
  loop {
    more = @propose(steps_per_artwork)
    steps.extend(more)
    if more.size < steps_per_artwork { break }
  }

  _ = tasks.map(steps, max_tasks: 4, step => {
    _ = @send_to(step, "PUT", "consent", `{"revision":1,"consents":false}`)
    _ = @send_to(step, "POST", "cancel")
  })
}

fn expect_status(response: web.Response?, status: Str) {
  report = (response else panic("the owner got 507")).parse_json<Report>()
  if report.status != status { panic("the owner's step is {report.status}") }
}

// Rita is the registrar, and Mal is anyone else.
pub fn withdraw_after(folder: Setting, flooder: Str, flood: fn(Person) fails error.Error) {
  Console.print(folder)
  server = start(folder)
  people = [sign_in("/login", "rita"), sign_in("/join", "olga"), sign_in("/join", "mal")]
  [rita, olga, _] = people
  for name in ["olga", "mal"] { _ = rita.send("PUT", "/admissions/{name}") }

  step = olga.propose(1)[0]
  expect_status(olga.send_to(step, "PUT", "consent", `{"revision":1,"consents":true}`), "cleared")

  begun = olga.propose(1)[0]
  expect_status(olga.send_to(begun, "PUT", "consent", `{"revision":1,"consents":true}`), "cleared")
  expect_status(olga.send_to(begun, "POST", "begin", `{"revision":1}`), "in_progress")

  // These take about half of the room, so that the flood is soon over.
  bulky = json.object().put("title", "Harbor").put("description", "🎨".repeat(4_000)).finish()
  for _ in 0..1_500 {
    _ = olga.send("POST", "/artworks", bulky) else panic("it's full too soon")
  }

  flood(people.first_where(person => person.name == flooder) else panic("nobody has that name"))

  // The first and last of these ask for what is already so.
  expect_status(olga.send_to(step, "PUT", "consent", `{"revision":1,"consents":true}`), "cleared")
  for _ in 0..2 {
    expect_status(olga.send_to(step, "DELETE", "consent"), "waiting")
  }

  expect_status(olga.send_to(begun, "POST", "begin", `{"revision":1}`), "in_progress")
  expect_status(olga.send_to(begun, "DELETE", "consent"), "halted")

  if rita.send("DELETE", "/admissions/mal") is none { panic("a suspension got 507") }
  _ = exec.stop(server, :kill, 0s)
}
