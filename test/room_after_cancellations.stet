// Declines and cancellations that stop nothing leave room for a withdrawal.
import ./short_of_room { propose_and_drop_steps, withdraw_after }

fn main() {
  withdraw_after("cancellations", "mal", propose_and_drop_steps)
}
