// What an `idempotency-key` header does to a write.
import server/http { SignedIn }
import server/rules
import ./noes { No }

// No quota counts keys or their replies, so these keep one account's under 250 MB.
pub const max_keys_per_day = 10_000
pub const max_stored_reply_bytes = 8 << 10

// Who to make a write for, given the kind of no that it is, if any. Most noes ignore their key. Any
// other write is done once for each key, so that a late repeat never brings a yes back.
pub fn sender(caller: SignedIn<Text>, no: No?) -> rules.Actor<Text> {
  actor = rules.caller(caller)
  if no is some(kind) and kind.ignores_key { actor.ignore_idempotency_key() } else { actor }
}
