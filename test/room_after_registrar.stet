// The registrar's objections get no more room than anyone's.
import ./short_of_room { withdraw_after }

fn main() {
  withdraw_after("registrar", "rita", person => person.object_to_every_pair())
}
