# Notes

## Open questions
- **Is it right that a suspended owner can withdraw consent?** Rule 1 says "always", so today they can, and are shown nothing. The cost is that a suspended account, which may be a stolen one, can stop work on its own artworks. Refusing would let the registrar keep a consent in force against its owner's will.
- **May a reviewer judge the compatibility of a step that they proposed?** The spec asks for independence only when an irreversible step is approved, so today they may, and so may an owner who is also a reviewer. A conservator with both roles can therefore pass their own two steps.
- **Should a yes stop counting when its author is suspended or dismissed?** Today it stands, even if the account was stolen or was the owner's second one, and a suspended reviewer can't take it back. The owner can still withdraw or cancel.
- **Does a declined step still hold up the steps that it shares a region with?** Today it does, since the owner may yet consent. Canceling it frees them.
- **Should the service record that work has begun or ended?** The spec stops at "cleared to begin", so it doesn't. A step that has been carried out stays proposed, and later steps on its regions need a compatibility review with it, unless someone cancels it.
- **What happens when an artwork is sold, or its owner loses their password?** Today an artwork's owner never changes, and nobody can reset a password, since whoever could would be able to consent in the owner's name.
- **Should a person have to accept a place on a team, or be able to leave?** Today any owner can appoint anyone, which puts the artwork in their list, and only that owner can dismiss them. A dismissal also makes repeats of all their earlier writes get 409 `already_done`.

## Rules that must always hold
1. No work is cleared on my artwork unless I have consented to it, and I can always take my consent back.
2. Nothing irreversible is cleared until two different people agree: the owner, and a reviewer who didn't propose it.
3. Two steps that share a region both wait until a reviewer has recorded that they're compatible.
4. My yes covers exactly what I saw. Any change to a step's scope voids its consent, approvals and compatibility reviews, for good.
5. Every decision stays in the history, and nobody can rewrite it.
6. Only the people I've put on my artwork's team can see or change its record.
7. A step that has all it needs is reported as cleared, and any other says what it's waiting for.
8. No number of other people's noes that stop nothing can keep me from taking my consent back.
9. A step that was revised over a reviewer's refusal is never cleared without the approval of a reviewer who is neither its proposer nor the owner.

## Other rules
- The registrar is trusted to admit one account for each person. Being the registrar gives no access to any artwork.
- An account can't be removed or renamed. A suspended person can do nothing with any artwork, except withdraw their consent.
- What someone has proposed or decided still stands after they lose their role, leave the team or are suspended.
- One reviewer's no stands against another's yes, until that reviewer changes it or a step that it's about is revised.
- Every part of a scope counts: the method, the materials and their order, the set of regions, and whether it's reversible. Sending the same scope again voids nothing.
- A revision voids a refusal as it does an approval, so a declined step goes back to waiting.
- A step that's revised while any reviewer's refusal of it is in force needs approval in every later revision, reversible or not, and any independent reviewer may give it. A refusal that its author had changed to a yes doesn't bring this on, and nor does a decline or an objection to a pair.
- An artwork's title and description never change, and nor does a region. Region names ignore case, surrounding spaces, the kind and amount of space between words, and characters that can't be seen. Two regions that were already saved with such a difference stay two.
- Steps overlap only if they name the same region. The service doesn't know that "face" lies inside "figure", or that a Cyrillic "е" looks like a Latin one.
- Asking for what is already so succeeds and adds nothing to the history. That includes withdrawing a consent that isn't in force.
- A title, a region's name or a material has up to 200 characters, and a description or a method up to 4,000. A step has up to 50 materials and 1 to 100 regions.
- An artwork has at most 1,000 steps that haven't been canceled, and one person may write about 100 MB, counting titles and descriptions. Past their quota, a reviewer's objection to a pair with no yes in force gets 409 `over_quota`. No other no is refused for a quota.
- When the server is short of room, what it keeps back goes to signing in, suspending and a no that stops something. That's a withdrawal, a decline or cancellation of a step whose consent is in force, a reviewer's no where a yes is in force, or a dismissal. Any other no gets 507 when a proposal would, even the registrar's.
- A reviewer's answer is in force until they change it or a step that it's about is revised, even while another reviewer disagrees.
