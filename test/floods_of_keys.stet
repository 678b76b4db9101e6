// Sends one write under many idempotency keys, and finds what the server has stored for each by
// asking for it again.
import web
import ./served { Person }

pub const max_bytes_per_account = 250_000_000

// A key was measured to take about 1,400 bytes more than its reply.
const bytes_per_key = 2_000

// A repeat has to get the first reply, unless that was over 8 KB.
pub fn is_stored(first: web.Response, again: web.Response) -> Bool {
  if again.status == 200 and again.body == first.body { return true }
  if again.already_done and first.body.size > 8_192 { return false }

  panic("a repeat didn't get the first reply")
}

// Sends it up to `count` times, and returns how many keys were accepted. The rest have to get 429.
pub fn flood(person: Person, count: Int, path: Url, body: Str) -> Int {
  var accepted = 0, stored = 0
  for i in 0..count {
    first = person.ask("PUT", path, body, key: "flood-{i}")
    if first.status == 429 { continue }
    if first.status != 200 { panic("a write with a new key was refused") }

    again = person.ask("PUT", path, body, key: "flood-{i}")
    if is_stored(first, again) { stored += first.body.size }
    accepted += 1
    stored += bytes_per_key
    if stored >= max_bytes_per_account { panic("one account's keys have taken 250 MB") }
  }

  accepted
}
