// What an `idempotency-key` header does to a write.
import server/http { SignedIn }
import server/rules

// No quota counts keys or their replies, so these keep one account's under 250 MB.
pub const max_keys_per_day = 10_000
pub const max_stored_reply_bytes = 8 << 10

// Who to make a write for, if it may be a no. A no is carried out whenever it's sent, since the
// stored reply to an earlier one would say that it's in force when it may not be. Anything else is
// done once for each key, so that a late repeat never brings a yes back.
pub fn sender(caller: SignedIn<Text>, is_a_no: Bool) -> rules.Actor<Text> {
  if is_a_no { rules.caller(caller).ignore_idempotency_key() } else { rules.caller(caller) }
}
