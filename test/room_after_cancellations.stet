// Declines and cancellations that stop nothing leave room for a withdrawal.
import ./short_of_room { withdraw_after }

fn main() {
  withdraw_after("cancellations", "mal", person => person.propose_and_drop_steps())
}
