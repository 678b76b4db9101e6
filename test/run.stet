// Tries the built server, with real sockets, files and password hashes, on an artwork that has as
// many open steps as it may. One of them has the largest scope that's allowed, and is handed over.
// A full page of completed ones have that scope too, each with the longest note.
import exec
import json { Json }
import ./served { Person, sign_in, start }

data Scope is Json { method: Text, materials: List<Text>, regions: List<Text>, reversible: Bool }
data Overlap { step: Text }
data WaitingFor { compatibility_with: List<Overlap> }

data Report is Json {
  id: Text,
  proposed_by: Text,
  scope: Scope,
  consent: Text,
  status: Text,
  waiting_for: WaitingFor,
}

data Reports is Json { items: List<Report> }
data Ending is Json { completed: Bool, note: Text }
data Work { note: Text }
data Treatment { scope: Scope, work: Work }
data Treatments is Json { items: List<Treatment>, next: Text? }

// All of this has to fit, so a 507 fails the test too.
fn write(person: Person, method: Literal, path: Url, body: Str) {
  _ = person.send(method, path, body) else panic("the server is full")
}

fn propose(person: Person, artwork: Str, scope: Scope) -> Text {
  person.create("/artworks/{artwork}/steps", json.encode(scope)) else panic("the server is full")
}

fn treat(person: Person, artwork: Str, scope: Scope, ending: Ending) {
  step = propose(person, artwork, scope)
  write(person, "PUT", "/artworks/{artwork}/steps/{step}/consent", `{"revision":1,"consents":true}`)
  write(person, "POST", "/artworks/{artwork}/steps/{step}/begin", `{"revision":1}`)
  write(person, "POST", "/artworks/{artwork}/steps/{step}/end", json.encode(ending))
}

fn main() {
  var server = start("data", log: :inherit)
  rita = sign_in("/login", "rita")
  artwork = rita.create("/artworks", `{"title":"Harbor"}`) else panic("the server is full")
  write(rita, "PUT", "/artworks/{artwork}/team/rita", `{"conservator":true}`)

  // Each of these characters takes four bytes.
  regions = List.filled_by(100, i => "🎨".repeat(198) + i.zero_pad(2))
  for name in regions {
    write(rita, "POST", "/artworks/{artwork}/regions", json.object().put("name", name).finish())
  }

  largest = Scope {
    method: "🎨".repeat(4_000),
    materials: List.filled(50, "🎨".repeat(200)),
    regions,
    reversible: true,
  }

  ending = Ending { completed: true, note: "🎨".repeat(4_000) }
  for _ in 0..100 { treat(rita, artwork, largest, ending) }

  step = propose(rita, artwork, largest)
  write(rita, "PUT", "/artworks/{artwork}/steps/{step}/consent", `{"revision":1,"consents":true}`)
  if rita.api.get_json<Report>("/artworks/{artwork}/steps/{step}").status != "cleared" {
    panic("the step isn't cleared")
  }

  for i in 1..1_000 {
    small = Scope { method: "Dust", materials: [], regions: [regions[i % 100]], reversible: true }
    _ = propose(rita, artwork, small)
  }

  _ = sign_in("/join", "carl")
  write(rita, "PUT", "/artworks/{artwork}/team/carl", `{"conservator":true}`)
  write(rita, "PUT", "/artworks/{artwork}/steps/{step}/proposer", `{"name":"carl"}`)

  // It's all really on the disk.
  _ = exec.stop(server, :kill, 0s)
  server = start("data", log: :inherit)
  treatments =
    rita.api.get_json<Treatments>("/artworks/{artwork}/steps?region={regions[0]}&limit=100")
  if treatments.items
      != List.filled(100, Treatment { scope: largest, work: Work { note: ending.note } }) {
    panic("the page doesn't have all of the treatments")
  }

  next = treatments.next else panic("the open steps aren't listed")
  first = rita.api.get_json<Reports>("/artworks/{artwork}/steps?from={next}&limit=100").items[0]
  if first.scope != largest or first.consent != "given" { panic("the step is lost") }
  if first.proposed_by != "carl" { panic("the handover is lost") }
  if first.status != "waiting" or first.waiting_for.compatibility_with.size != 999 {
    panic("the step isn't waiting for all of the others")
  }

  if not rita.api.get_json<Reports>("/artworks/{artwork}/steps?status=cleared").items.is_empty() {
    panic("a waiting step is listed as cleared")
  }

  if exec.stop(server, :term, 10s) is not :exited(0) { panic("the server didn't stop cleanly") }
}
