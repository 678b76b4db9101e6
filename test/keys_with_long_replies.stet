// An owner repeats her consent to a step with 999 neighbors, each time with a new key.
import exec
import ./floods_of_keys { flood }
import ./served { sign_in, start }

fn main() {
  server = start("data", memory: "4G")
  olga = sign_in("/login", "rita")
  step = olga.propose(1_000)[0]
  consent: Url = "/artworks/{step.artwork}/steps/{step.id}/consent"
  if flood(olga, 12_000, consent, `{"revision":1,"consents":true}`) < 10_000 {
    panic("fewer than 10,000 keys were allowed")
  }

  withdrawal = olga.ask("DELETE", consent, key: "new")
  if withdrawal.status != 200 or not withdrawal.text().contains(`"consent":"withdrawn"`) {
    panic("the owner couldn't withdraw")
  }

  _ = exec.stop(server, :kill, 0s)
}
