// The most that one account can have stored is the largest reply that's kept, under every key that
// it's allowed. This finds both limits by trying, and takes neither from the server's code.
import exec
import json
import ./floods_of_keys { flood, is_stored, max_bytes_per_account }
import ./served { Person, sign_in, start }

const consent = `{"revision":2,"consents":true}`

// Returns the path for consent to a new step, whose report is about `padding` bytes longer.
fn padded_step(person: Person, padding: Int) -> Url {
  step = person.propose(1)[0]
  scope = json.object()
    .put("method", "a".repeat(1 + padding % 800))
    .put("materials", List.filled(padding / 800, "🎨".repeat(200)))
    .put("regions", ["sky"])
    .put("reversible", true)
  _ = person.send("PUT", "/artworks/{step.artwork}/steps/{step.id}", scope.finish())
  "/artworks/{step.artwork}/steps/{step.id}/consent"
}

fn main() {
  server = start("data", memory: "4G")
  olga = sign_in("/login", "rita")

  // The fewest keys that may be allowed would take far too much with a reply of 40 KB.
  var kept = 0, dropped = 40_000, keys_used = 0
  while dropped - kept > 1 {
    padding = (kept + dropped) / 2
    (path, key) = (padded_step(olga, padding), "try-{padding}")
    first = olga.ask("PUT", path, consent, key: key)
    if is_stored(first, olga.ask("PUT", path, consent, key: key)) {
      kept = padding
    } else {
      dropped = padding
    }

    keys_used += 1
  }

  count = max_bytes_per_account / kept
  accepted = flood(olga, count, padded_step(olga, kept), consent)
  if keys_used + accepted != 10_000 { panic("a day's keys aren't 10,000") }

  _ = exec.stop(server, :kill, 0s)
}
