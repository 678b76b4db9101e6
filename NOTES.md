# Notes

## Open questions
None.

## Rules that must always hold
1. No work is cleared on my artwork unless I have consented to it, and I can always take my consent back.
2. Nothing irreversible is cleared until two different people agree: the owner, and a reviewer who didn't propose it.
3. Two steps that share a region both wait until a reviewer has recorded that they're compatible.
4. My yes covers exactly what I saw. Any change to a step's scope voids its consent, approvals and compatibility reviews, for good.
5. Every decision stays in the history, and nobody can rewrite it.
6. Only the people I've put on my artwork's team can see or change its record.
7. A step that has all it needs is reported as cleared, and any other says what it's waiting for.
8. No number of other people's noes that stop nothing can keep me from taking my consent back.
9. A step that was revised over a reviewer's refusal is never cleared without the approval of a reviewer who is neither its proposer nor the owner.

## Other rules
- The registrar is trusted to admit one account for each person. Being the registrar gives no access to any artwork.
- An account can't be removed or renamed. A suspended person can do nothing with any artwork, except withdraw their consent.
- What someone has proposed or decided still stands after they lose their role, leave the team or are suspended. The owner can withdraw, and another reviewer can say no.
- An artwork's owner never changes, nobody resets a password, and only the owner takes someone off a team.
- A reviewer may judge the compatibility of their own steps.
- A declined step holds up its neighbors until it's canceled.
- The service doesn't record that work has begun or ended, so a step that has been carried out still needs a compatibility review with later ones, unless it's canceled.
- One reviewer's no stands against another's yes, until that reviewer changes it or a step that it's about is revised.
- Every part of a scope counts: the method, the materials and their order, the set of regions, and whether it's reversible. Sending the same scope again voids nothing.
- A revision voids a refusal as it does an approval, so a declined step goes back to waiting.
- A step that's revised while any reviewer's refusal of it is in force needs approval in every later revision, reversible or not, and any independent reviewer may give it. A refusal that its author had changed to a yes doesn't bring this on, and nor does a decline or an objection to a pair.
- An artwork's title and description never change, and nor does a region. Region names ignore case, surrounding spaces, the kind and amount of space between words, and characters that can't be seen. Two regions that were already saved with such a difference stay two.
- Steps overlap only if they name the same region. The service doesn't know that "face" lies inside "figure", or that a Cyrillic "е" looks like a Latin one.
- Asking for what is already so succeeds and adds nothing to the history. That includes withdrawing a consent that isn't in force.
- A title, a region's name or a material has up to 200 characters, and a description or a method up to 4,000. A step has up to 50 materials and 1 to 100 regions.
- An artwork has at most 1,000 steps that haven't been canceled, and one person may write about 100 MB, counting titles and descriptions. Past their quota, a reviewer's objection to a pair with no yes in force gets 409 `over_quota`. No other no is refused for a quota.
- When the server is short of room, what it keeps back goes to signing in, suspending and a no that stops something. That's a withdrawal, a decline or cancellation of a step whose consent is in force, a reviewer's no where a yes is in force, or a dismissal. Any other no gets 507 when a proposal would, even the registrar's.
- A reviewer's answer is in force until they change it or a step that it's about is revised, even while another reviewer disagrees.
