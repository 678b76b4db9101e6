# Notes

README.md explains the words that these rules use. "I" am an artwork's owner.

## Rules that must always hold
1. No work is cleared on my artwork unless I have consented to it, and I can always take my consent back. No number of other people's noes that stop nothing can keep me from that.
2. A step that's irreversible, or was ever revised over a reviewer's refusal, is never cleared until two different people agree: I, and a reviewer who doesn't have the step and wrote no revision of it. An approval stays on record while its giver has the step, and counts again if the step is handed on unrevised.
3. Two steps that share a region both wait until a reviewer has recorded that they're compatible. There are two exceptions: a step that hasn't begun doesn't hold up one that has, and a step that ended before another was proposed doesn't hold that one up.
4. My yes covers exactly what I saw. Any change to a step's scope voids its consent, approvals and compatibility reviews, for good, and a handover never changes the scope.
5. The history keeps every decision and who wrote each revision, and nobody can rewrite it.
6. Only the people I've put on my artwork's team can see or change its record.
7. A step that has all it needs is reported as cleared, or as in progress once it has begun. Any other says what it's waiting for, unless it's canceled or has ended.
8. Work is recorded as begun only on a revision that's cleared at that moment, and as completed only while it lacks nothing. It's shown as halted as soon as I withdraw, and nothing but someone's no ever halts it.
9. Once work has begun, its scope never changes and it can't be canceled. Once it has ended, nothing changes how it ended.
10. Only I can hand a step over, and only to someone who's a conservator on my team at that moment.
11. When someone is told that their withdrawal, decline, refusal, objection, dismissal or suspension went through, it was in force at that moment, whatever key they sent.
12. Anyone whose name was accepted at joining can be admitted, suspended and put on a team by that name.

## Other rules
- An account can't be removed or renamed, and nobody resets a password. An artwork's owner, title, description and regions never change once they're saved, and nobody can leave a team unless its owner dismisses them.
- What someone has proposed or decided still stands after they lose their role, leave the team or are suspended.
- A reviewer's refusal still stands when the step is handed to them, and they can't change it while they have the step.
- Every part of a scope counts: the method, the materials and their order, the set of regions, and whether it's reversible. Sending the same scope again voids nothing.
- A step that was proposed before another ended needs a review against it in every revision that shares a region with it, even if it shared none at the time. Which came first goes by the history, and not by the clock.
- An ending is the same as the saved one if `completed` and the note are the same, whoever sends it. The first to begin or end a step stays on record as the one who did.
- Stopping work isn't a no. Like beginning and completing, it's refused for a quota or for room as a proposal is.
- Some requests are refused even though they ask for what is already so. An ended step refuses a consent, a decline, an approval or a refusal, and a pair that can no longer be reviewed refuses any review. A begun step refuses even the scope that it has. A handover to a step's own proposer gets `no_such_conservator` if they're no longer a conservator on the team.
- A handover of a canceled or begun step gets `canceled` or `begun`, whoever it names. A beginning that names an old or unknown revision gets `wrong_revision`, whatever the step's status.
- In a region's name, a dot above an i is ignored, since that's how İ is written in lower case.
- Among look-alike regions that an older build saved, a name means the one that it spells apart from case, or else one that it spells but for spacing and unseen characters, or else always the same one of them.
