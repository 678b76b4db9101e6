// A no is a request that takes something back or turns something down. It's let past three things
// that hold other writes up, and this file says which noes get past which.

// A no is against a yes if the step has its owner's consent or, for a reviewer's no, if a
// reviewer's yes to the same question is in force.
pub type When = always | against_a_yes

// - `ignores_key`: it's carried out whenever it's sent, since the stored reply to an earlier one
//   would say that it's in force when it may not be. A cancellation is final, so its reply stays
//   true.
// - `passes_quota`: it's saved even if its sender has stored as much as they may. Not every
//   objection is, since a few steps make very many pairs.
// - `uses_reserve`: it gets the little room that a nearly full store keeps back. That's only for a
//   no that stops something, or the others would leave none for a withdrawal.
//
// A route names its no to `retries.sender`, and `State.record` gets it from `Event.as_no`. A no
// that changes nothing isn't recorded, so a withdrawal or a dismissal always stops something.
pub table No   | ignores_key: Bool | passes_quota: When | uses_reserve: When {
  withdrawal   | true              | :always            | :always
  dismissal    | true              | :always            | :always
  suspension   | true              | :always            | :always
  decline      | true              | :always            | :against_a_yes
  refusal      | true              | :always            | :against_a_yes
  objection    | true              | :against_a_yes     | :against_a_yes
  cancellation | false             | :always            | :against_a_yes
}

pub fn When.applies(self, is_against_a_yes: Bool) -> Bool { self is :always or is_against_a_yes }
