# Notes

## Open questions
- **May a reviewer judge the compatibility of a step that they proposed?** The spec asks for independence only when an irreversible step is approved, so today they may, and so may an owner who is also a reviewer.
- **Does a declined step still hold up the steps that it shares a region with?** Today it does, since the owner may yet consent. Canceling it frees them.
- **Should the service record that work has begun or ended?** The spec stops at "cleared to begin", so it doesn't. A step that has been carried out stays proposed, and later steps on its regions need a compatibility review with it, unless someone cancels it.
- **What happens when an artwork is sold, or its owner loses their password?** Today an artwork's owner never changes, and nobody can reset a password, since whoever could would be able to consent in the owner's name.

## Rules that must always hold
1. No work is cleared on my artwork unless I have consented to it, and I can always take my consent back.
2. Nothing irreversible is cleared until two different people agree: the owner, and a reviewer who didn't propose it.
3. Two steps that share a region both wait until a reviewer has recorded that they're compatible.
4. My yes covers exactly what I saw. Any change to a step's scope voids its consent, approvals and compatibility reviews, for good.
5. Every decision stays in the history, and nobody can rewrite it.
6. Only the people I've put on my artwork's team can see or change its record.
7. A step that has all it needs is reported as cleared, and any other says what it's waiting for.
