// Fills the built server's memory with noes that stop nothing, and then has another artwork's owner
// withdraw her consent. A scene can't do that, since its server has no memory limit. Each flood
// has a script of its own, room_after_….stet, so that they run side by side.
import error
import exec
import json { Json }
import tasks
import web
import ./served { Person, sign_in, start, Step }

data Report is Json { status: Text }

// ## Floods

// Few enough that a step's report, which lists all its neighbors, stays short.
const steps_per_artwork = 30

// The steps come first, and have more pairs than the server could hold.
pub fn object_to_every_pair(person: Person) {
  artworks = List.filled_by(100, _ => person.propose(steps_per_artwork))
  were_saved = tasks.map(artworks, max_tasks: 4, steps => object_to_pairs(person, steps))
  if not were_saved.has(false) { panic("the objections didn't fill the server") }
}

// Returns false once one of them gets 507.
fn object_to_pairs(person: Person, steps: [Step]) -> Bool {
  for at, step in steps {
    for other in steps[..at] {
      objection = json.object()
        .put("revision", 1)
        .object("other", json.object().put("step", other.id).put("revision", 1))
        .put("compatible", false)
      if person.send_to(step, "PUT", "compatibility", objection.finish()) is none { return false }
    }
  }

  true
}

pub fn propose_and_drop_steps(person: Person) {
  var steps = List<Step>()
  loop {
    more = person.propose(steps_per_artwork)
    steps.extend(more)
    if more.size < steps_per_artwork { break }
  }

  _ = tasks.map(steps, max_tasks: 4, step => {
    _ = person.send_to(step, "PUT", "consent", `{"revision":1,"consents":false}`)
    _ = person.send_to(step, "POST", "cancel")
  })
}

fn expect_status(response: web.Response?, status: Str) {
  report = (response else panic("the owner got 507")).parse_json<Report>()
  if report.status != status { panic("the owner's step is {report.status}") }
}

// Rita is the registrar, and Mal is anyone else.
pub fn withdraw_after(folder: Setting, flooder: Str, flood: fn(Person) fails error.Error) {
  Console.print(folder)
  server = start(folder, memory: "64M")
  people = [sign_in("/login", "rita"), sign_in("/join", "olga"), sign_in("/join", "mal")]
  [rita, olga, _] = people
  for name in ["olga", "mal"] { _ = rita.send("PUT", "/admissions/{name}") }

  step = olga.propose(1)[0]
  expect_status(olga.send_to(step, "PUT", "consent", `{"revision":1,"consents":true}`), "cleared")

  begun = olga.propose(1)[0]
  expect_status(olga.send_to(begun, "PUT", "consent", `{"revision":1,"consents":true}`), "cleared")
  expect_status(olga.send_to(begun, "POST", "begin", `{"revision":1}`), "in_progress")

  // These take about half of the room, so that the flood is soon over.
  bulky = json.object().put("title", "Harbor").put("description", "🎨".repeat(4_000)).finish()
  for _ in 0..1_500 {
    _ = olga.send("POST", "/artworks", bulky) else panic("it's full too soon")
  }

  flood(people.first_where(person => person.name == flooder) else panic("nobody has that name"))

  // The first and last of these ask for what is already so.
  expect_status(olga.send_to(step, "PUT", "consent", `{"revision":1,"consents":true}`), "cleared")
  for _ in 0..2 {
    expect_status(olga.send_to(step, "DELETE", "consent"), "waiting")
  }

  expect_status(olga.send_to(begun, "POST", "begin", `{"revision":1}`), "in_progress")
  expect_status(olga.send_to(begun, "DELETE", "consent"), "halted")

  if rita.send("DELETE", "/admissions/mal") is none { panic("a suspension got 507") }
  _ = exec.stop(server, :kill, 0s)
}
