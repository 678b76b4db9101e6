// Tries the built server, with real sockets, files and password hashes, on an artwork that has as
// many open steps as it may. One of them has the largest scope that's allowed, and is handed over.
// A full page of completed ones have that scope too, each with the longest note.
import exec
import json { Json }
import settings
import web

data Login is Json { name: Text, password: Text }
data Session is Json { token: Text }
data Created is Json { id: Text }
data Scope is Json { method: Text, materials: List<Text>, regions: List<Text>, reversible: Bool }
data Overlap { step: Text }
data WaitingFor { compatibility_with: List<Overlap> }

data Report is Json {
  id: Text,
  proposed_by: Text,
  scope: Scope,
  consent: Text,
  status: Text,
  waiting_for: WaitingFor,
}

data Reports is Json { items: List<Report> }
data Ending is Json { completed: Bool, note: Text }
data Work { note: Text }
data Treatment { scope: Scope, work: Work }
data Treatments is Json { items: List<Treatment>, next: Text? }

const password: Literal = "a long password"

fn start() -> exec.Child {
  program = settings.program("PROGRAM") else panic("PROGRAM isn't set")
  options = exec.Start {
    output: :pipe,
    error: :inherit,
    overrides: exec.any_environment(),
    settings: [
      exec.EnvVar { name: "REGISTRAR_NAME", value: "rita" },
      exec.EnvVar { name: "REGISTRAR_PASSWORD", value: "{password}" },
    ],
  }

  :started(server) = exec.start(program, options) else panic("the server didn't start")
  if Exec.stream(server, :output)?.next() is none { panic("the server didn't start") }
  server
}

fn put(api: web.Client, path: Url, body: Str) {
  _ = api.request(path, web.Request { method: "PUT", body: :bytes("application/json", body) })
}

fn treat(api: web.Client, artwork: Str, scope: Scope, ending: Ending) {
  step = api.post_json<Created>("/artworks/{artwork}/steps", json.encode(scope)).id
  put(api, "/artworks/{artwork}/steps/{step}/consent", `{"revision":1,"consents":true}`)
  _ = api.post_json<Created>("/artworks/{artwork}/steps/{step}/begin", `{"revision":1}`)
  _ = api.post_json<Created>("/artworks/{artwork}/steps/{step}/end", json.encode(ending))
}

fn main() {
  url = settings.url("URL") else panic("URL isn't set")
  var api = web.Client { site: web.site(url) }, server = start()
  token = api.post_json<Session>("/login", json.encode(Login { name: "rita", password })).token
  api.auth = web.bearer_from_secret(copy token, url)
  artwork = api.post_json<Created>("/artworks", `{"title":"Harbor"}`).id
  put(api, "/artworks/{artwork}/team/rita", `{"conservator":true}`)

  // Each of these characters takes four bytes.
  regions = List.filled_by(100, i => "🎨".repeat(198) + i.zero_pad(2))
  for name in regions {
    _ = api.post_json<json.Tree>(
      "/artworks/{artwork}/regions",
      json.object().put("name", name).finish(),
    )
  }

  largest = Scope {
    method: "🎨".repeat(4_000),
    materials: List.filled(50, "🎨".repeat(200)),
    regions,
    reversible: true,
  }

  ending = Ending { completed: true, note: "🎨".repeat(4_000) }
  for _ in 0..100 { treat(api, artwork, largest, ending) }

  step = api.post_json<Created>("/artworks/{artwork}/steps", json.encode(largest)).id
  put(api, "/artworks/{artwork}/steps/{step}/consent", `{"revision":1,"consents":true}`)
  if api.get_json<Report>("/artworks/{artwork}/steps/{step}").status != "cleared" {
    panic("the step isn't cleared")
  }

  for i in 1..1_000 {
    small = Scope { method: "Dust", materials: [], regions: [regions[i % 100]], reversible: true }
    _ = api.post_json<Created>("/artworks/{artwork}/steps", json.encode(small))
  }

  _ = api.post_json<Session>("/join", json.encode(Login { name: "carl", password }))
  put(api, "/artworks/{artwork}/team/carl", `{"conservator":true}`)
  put(api, "/artworks/{artwork}/steps/{step}/proposer", `{"name":"carl"}`)

  // It's all really on the disk.
  _ = exec.stop(server, :kill, 0s)
  server = start()
  treatments = api.get_json<Treatments>("/artworks/{artwork}/steps?region={regions[0]}&limit=100")
  if treatments.items
      != List.filled(100, Treatment { scope: largest, work: Work { note: ending.note } }) {
    panic("the page doesn't have all of the treatments")
  }

  next = treatments.next else panic("the open steps aren't listed")
  first = api.get_json<Reports>("/artworks/{artwork}/steps?from={next}&limit=100").items[0]
  if first.scope != largest or first.consent != "given" { panic("the step is lost") }
  if first.proposed_by != "carl" { panic("the handover is lost") }
  if first.status != "waiting" or first.waiting_for.compatibility_with.size != 999 {
    panic("the step isn't waiting for all of the others")
  }

  if not api.get_json<Reports>("/artworks/{artwork}/steps?status=cleared").items.is_empty() {
    panic("a waiting step is listed as cleared")
  }

  if exec.stop(server, :term, 10s) is not :exited(0) { panic("the server didn't stop cleanly") }
}
