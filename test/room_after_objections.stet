// Objections that stop nothing leave room for a withdrawal.
import ./short_of_room { object_to_every_pair, withdraw_after }

fn main() { withdraw_after("objections", "mal", object_to_every_pair) }
