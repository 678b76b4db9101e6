// The registrar's objections get no more room than anyone's.
import ./short_of_room { object_to_every_pair, withdraw_after }

fn main() { withdraw_after("registrar", "rita", object_to_every_pair) }
