# Notes

## Rules that must always hold
1. No work is cleared on my artwork unless I have consented to it, and I can always take my consent back.
2. Nothing irreversible is cleared until two different people agree: the owner, and a reviewer who didn't propose it.
3. Two steps that share a region both wait until a reviewer has recorded that they're compatible. There are two exceptions: a step that hasn't begun doesn't hold up one that has, and a step that ended before another was proposed doesn't hold that one up.
4. My yes covers exactly what I saw. Any change to a step's scope voids its consent, approvals and compatibility reviews, for good.
5. Every decision stays in the history, and nobody can rewrite it.
6. Only the people I've put on my artwork's team can see or change its record.
7. A step that has all it needs is reported as cleared, or as in progress once it has begun. Any other says what it's waiting for, unless it's canceled or has ended.
8. No number of other people's noes that stop nothing can keep me from taking my consent back.
9. A step that was revised over a reviewer's refusal is never cleared without the approval of a reviewer who is neither its proposer nor the owner.
10. Work is recorded as begun only on a revision that's cleared at that moment, and as completed only while it lacks nothing, my consent included.
11. Once work has begun, its scope never changes and it can't be canceled. Once it has ended, nothing changes how it ended.
12. Work under way is shown as halted as soon as I withdraw, and nothing but someone's no ever halts it.
13. Only I can hand a step over, and only to someone who's a conservator on my team at that moment.
14. A handover never changes the scope that I consented to, and the history still shows who wrote each revision.
15. When I'm told that my withdrawal, decline, refusal, objection, dismissal or suspension went through, it was in force at that moment, whatever key I sent.
16. Anyone whose name was accepted at joining can be admitted, suspended and put on a team by that name.
17. An approval doesn't count while its giver has the step. It stays on record, and counts again if the step is handed on unrevised.

## Other rules
- The registrar is trusted to admit one account for each person. Being the registrar gives no access to any artwork.
- An account can't be removed or renamed. A suspended person can do nothing with any artwork, except withdraw their consent.
- What someone has proposed or decided still stands after they lose their role, leave the team or are suspended. The owner can withdraw, and another reviewer can say no.
- An artwork's owner never changes, nobody resets a password, and only the owner takes someone off a team.
- For rules 2 and 9, a step's proposer is whoever has it now, and also anyone who proposed it or wrote a revision of it, for good. None of them can approve or refuse it. Someone who only had it for a while, and wrote nothing, can once it's handed on.
- A reviewer's refusal still stands when the step is handed to them, and they can't change it while they have the step.
- A handover of a canceled or begun step gets `canceled` or `begun` whoever it names. Naming a step's proposer gets `no_such_conservator` if they're no longer a conservator on the team. A conservator can be handed a step even while they're suspended.
- A reviewer may judge the compatibility of their own steps.
- Declining a step doesn't keep it from holding up its neighbors, but canceling it does.
- A step that was proposed before another ended needs a review against it in every revision that shares a region with it, even if it shared none at the time. Which came first goes by the history, and not by the clock.
- An ending is the same as the saved one if `completed` and the note are the same, whoever sends it. The first to begin or end a step stays on record as the one who did.
- An ended step refuses a consent, a decline, an approval or a refusal even if it's already so, and so does a pair that can no longer be reviewed. A begun step refuses even the scope that it has.
- A begin that names any revision but the current one gets `wrong_revision`, whatever the step's status. Otherwise a canceled or ended step gets `not_cleared`.
- An empty `status` or `region` in a list of steps is an unknown one, and gets 400.
- One reviewer's no stands against another's yes, until that reviewer changes it or a step that it's about is revised.
- Every part of a scope counts: the method, the materials and their order, the set of regions, and whether it's reversible. Sending the same scope again voids nothing.
- A revision voids a refusal as it does an approval, so a declined step goes back to waiting.
- A step that's revised while any reviewer's refusal of it is in force needs approval in every later revision, reversible or not, and any independent reviewer may give it. A refusal that its author had changed to a yes doesn't bring this on, and nor does a decline or an objection to a pair.
- An artwork's title and description never change, and nor does a region.
- Two regions that were already saved stay two, even if their names now count as one. A name means the one that it spells, or else one that it spells but for spacing and unseen characters, or else always the same one of them.
- In a region's name, a dot above an i is ignored, since that's how İ is written in lower case.
- Steps overlap only if they name the same region. The service doesn't know that "face" lies inside "figure", or that a Cyrillic "е" looks like a Latin one.
- A no that ignores its `idempotency-key` doesn't use that key up, and isn't refused for a malformed one.
- Asking for what is already so succeeds and adds nothing to the history. That includes withdrawing a consent that isn't in force.
- A title, a region's name or a material has up to 200 characters, and a description, a method or a note up to 4,000. A step has up to 50 materials and 1 to 100 regions.
- An artwork has at most 1,000 steps that haven't been canceled or ended, and one person may write about 100 MB, counting titles, descriptions and notes. Past their quota, a reviewer's objection to a pair with no yes in force gets 409 `over_quota`. No other no is refused for a quota.
- Stopping work is a record of what was done, and doesn't count as a no. Like beginning and completing, it's refused for a quota or for room as a proposal is. The owner can still halt the work by withdrawing.
- When the server is short of room, what it keeps back goes to signing in, suspending and a no that stops something. That's a withdrawal, even from a canceled or ended step, a decline or cancellation of a step whose consent is in force, a reviewer's no where a yes is in force, or a dismissal of someone who's on the team. Any other no gets 507 when a proposal would, even the registrar's.
- A reviewer's answer is in force until they change it or a step that it's about is revised, even while another reviewer disagrees.
