// Objections that stop nothing leave room for a withdrawal.
import ./short_of_room { withdraw_after }

fn main() {
  withdraw_after("objections", "mal", person => person.object_to_every_pair())
}
