# Reviews

## 2027-01-07, at 5ef65a7

Two small bugs were found. Nothing was cleared without consent or a needed approval, and no outsider saw or changed a record.

### Bugs

**1. Some names that differ only in case, or by an unseen character, make two regions, so their steps are cleared with no review.**
- **Input.** An artwork has the region "Kırmızı" (Turkish for red). A conservator adds "KIRMIZI", which is that word in capitals. They propose a reversible step on each, and the owner consents to both.
- **Right answer.** The second region gets 409 `region_exists`, and both steps are `waiting`, each naming the other. NOTES.md says that region names ignore case and characters that can't be seen, and rule 3 depends on that. "Straße" and "STRASSE" are one region.
- **What it did.** The second region got 201. Both steps were `cleared`, and both could be begun. Before it was added, `?region=KIRMIZI` got 400.
- The same happened with "İkon" and "ikon", and with "sky" and "sky" followed by U+2800 (a blank), U+FFF9 (a format character) or U+FFFC (left where a picture was in pasted text).

**2. Dismissing someone a second time gets 404.**
- **Input.** The owner sends `DELETE ART/team/cora` twice, with no `idempotency-key`, as she would after a lost reply.
- **Right answer.** 204 both times. NOTES.md says that asking for what is already so succeeds, and gives no exception for a dismissal.
- **What it did.** 204, and then 404 `not_found`, which is also what a mistyped name gets. Cora stays dismissed. A test expects 404 for someone who was never on the team, so the owner may prefer to change the note.

### For the owner to decide

Each of these was seen, and could hurt someone. They aren't counted as bugs. The first three are new, or worse than README.md says.
- **A curly apostrophe makes another region.** Steps on "Mary's robe" and "Mary’s robe" are both cleared with no review, and phones curl it unasked. "a-b" with a non-breaking hyphen is another region too. NOTES.md already admits this of Cyrillic letters, and of "face" inside "figure".
- **One account's stored replies can take far more than the 660 MB in README.md.** On a step with 999 neighbors, 24,000 withdrawals that changed nothing, each with a new `idempotency-key`, took an 8 GB server from 16 MB to 2 GB in 40 s. No quota counts them, and an account may use 100,000 keys a day. With 64 MB, about 65,000 filled the server, though another owner could still withdraw.
- **A mistyped filter lists everything.** `?staus=cleared` gets 200 with the waiting steps too, and a damaged `from` starts again at the first page. Each report still has its true status.
- **One account can keep another owner from withdrawing.** With 64 MB, it consented to its own steps until the server was full, and then withdrew from 4,126 of them. Another owner's withdrawal got 507, and her step stayed `cleared` until she sent it again after a restart with more memory.
- **A conservator can get round a refusal or an objection.** The owner has to consent again, but the report that she sees shows no trace of the reviewer's no. There are three ways:
  - Cancel a refused irreversible step, and propose it again as reversible. The reviewer's second no gets 409 `reversible`.
  - Complete one of a pair that was objected to, and then cancel the other and propose it again.
  - If they're a reviewer too, add a full stop to the method, which voids the objection, and find the pair compatible themselves.
- **A step that an older build revised over a refusal is still `cleared`,** and can be begun, despite rule 9. The reviewer's no gets 409 `reversible`. This was tried with data from c6648c8.
- **A reviewer's answer outlasts them.** An approval still clears a step after its author is dismissed and suspended. A dismissed reviewer's refusal keeps begun work `halted` whoever else approves, so it can't be completed unless they're brought back.
- **Handing a cleared step to its only approver sends it back to `waiting`,** which is the open question in NOTES.md. They can't take their yes back while they have it, and handing it on clears it again at once.

### What was tried

All of it was on the built server.
- **The rules.** 40,000 random requests of every kind that changes a team or a step, mostly from people with both roles, were compared with a separate model of SPEC.md and NOTES.md. Every report, filter and page agreed, and 10 kills lost nothing.
- **Odd input.** Look-alike names of regions and people, bad and repeated JSON fields, the largest scope, and another artwork's step ids and cursors.
- **Repeats and races.** Keys that were sent again after a suspension, and after another owner's dismissal. 150 races of a handover, a beginning, a withdrawal, a revision and a proposal.
- **Stored data.** Data from 04f44ca, before work and handovers, reads the same, and its steps can be handed over and begun. A full server restarts. A second server on the same folder won't start, and nor will one whose log is emptied or has a flipped bit. A log that's cut short by hand opens with a warning and without its last changes, so a lost withdrawal leaves its step `cleared`.
- **Load.** Listing 999 steps on one region took 3 s. A withdrawal took under 30 ms while 40 slow lists were running.

## 2027-01-07, second review, at 63afa70

This one looked where the first didn't: accounts, a failing disk, the clock and the largest records. It found one more bug. The code hasn't changed since the first review, so its two bugs are still open.

### Bugs

**3. Someone who joins with an email address as their name can never be admitted.**
- **Input.** `POST /join` with `name=cora@museum.org&password=a+long+password`. Then the registrar sends `PUT /admissions/cora@museum.org`.
- **Right answer.** 204, and Cora can then be put on a team. README.md says that anyone may join and that the registrar admits them, and it gives no rule for names. If such a name isn't allowed, joining should get 400 `bad_name`, as "a/b" does.
- **What it did.** Joining and signing in got 200, but admitting her got 404 `not_found`, as if she had no account. So did an owner's `PUT ART/team/cora@museum.org`. Escaping the @, using her id and restarting didn't help. She gets 403 from `POST /artworks`, and 409 `taken` if she joins again. The only hint is `"unconfirmed": true` in her reply, and no route confirms anything. She has to join under another name.
- The same happened with "Cora@Louvre" and "a@b". "@olga" works, and so does a registrar named "rita@museum.org".

### For the owner to decide

Each of these was seen, and is new. They aren't counted as bugs.
- **A withdrawal that reuses a key says that it worked, and withdraws nothing.** Olga withdraws with an `idempotency-key`, consents again, and then withdraws with the same key. She gets 200 with `"consent": "withdrawn"`, but the step is still `cleared`. README.md warns that a repeat's `status` may be out of date. A withdrawal has no body, so a client that makes its key from the request would always do this.
- **A suspended owner can withdraw only if they already have the ids.** `GET /artworks` and `GET ART/steps` get 403, so they can't find out what they've consented to, though rule 1 says that they can always take it back.
- **Anyone admitted can put you on their team, and you can't leave.** Their artwork then shows in your `GET /artworks`, and can have the same title as yours. NOTES.md says that only its owner takes someone off.
- **An owner can seat an account that was never admitted, and hand it a step.** Both get 200, and the seat looks like any other. The account can do nothing until it's admitted. "Mary Smith" and "mary  smith", with two spaces, are different accounts.
- **The record can show work ending before it began.** With the clock set back two days in between, `ended_at` was two days before `begun_at`. The statuses and the order of the history were right.

### What was tried

The clock was tried in a test that isn't committed, and the rest on the built server.
- **Accounts.** 34 odd names through joining, admission and a team. Signing out and a new password both held after a kill. A suspended owner can change their password and still withdraw. Joining with a `role`, or restarting with a member's name as `REGISTRAR_NAME`, makes nobody a registrar. A dozen wrong passwords at once didn't keep the owner out.
- **A failing disk.** Writes and syncs were made to fail during a withdrawal. It got 503 or 507, and never 200 unless it was saved. The server recovered with no restart, and a retry left one entry in the history. `/healthz` said "ok" throughout.
- **Odd requests.** Empty and form bodies, repeated and empty filters, extreme revisions, very long ids, and cursors for the longest region names.
- **README.md's figures held.** With 100,000 ended steps, a report or a withdrawal took 0.1 s, or 0.3 s if all of them held the step up. One full quota of the worst region names took 870 MB, and a restart took 11 s.
- **Past those figures.** With 24,000 ended steps of 100 long regions each, a withdrawal took 0.6 s. One report got 500 `over_cpu` there, with memory nearly full. It was the only one at that size, and no smaller record gave that error.
- **Slow writes.** While one account sent slow withdrawals on 400 connections, another owner's took 0.2 s.

Not tried: backups and restores, a proxy in front, and data from older builds, which the first review covered.
