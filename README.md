# Treatment Consent Record

Before anyone cleans or repairs a painting, its owner has to agree. This HTTP service records each treatment that's proposed for an artwork, collects the consent and reviews that it needs, and says whether the work may begin. It then records the work from its beginning to its end.

Four kinds of people use it:
- **The registrar** admits one account for each real person, and can suspend it. An account can't touch an artwork until it's admitted. Being the registrar gives no access to any artwork.
- **An owner** registers an artwork and chooses its team, who alone can see its record. The owner consents to each treatment or declines it, and can withdraw that consent later.
- **A conservator** proposes treatments, and does the work.
- **A reviewer** gives a second opinion on a treatment that can't be undone, and judges whether two treatments of the same region are compatible.

## How a treatment is cleared

An artwork has named **regions**, such as its sky. A treatment is called a **step**, and its **scope** is its method, its materials, its regions and whether it's reversible. Its **proposer** is the conservator who has it now, since the owner can hand it to another. Steps that share a region are **neighbors**.

Any change to a scope makes a new **revision**. Each decision about the earlier revision, whether it was a yes or a no, is then **void**: it stays in the history, but never counts again. A decision is **in force** until it's void or its author changes it.

A step is **cleared** to begin when it has these three things:
1. It has its owner's consent.
2. It has an approval, if it's irreversible or was ever revised while a reviewer's refusal of it was in force. That takes a yes from an **independent** reviewer, who isn't the owner or the proposer and wrote no revision of it. Any reviewer's refusal outweighs that.
3. It has been found compatible with each neighbor, even one that the owner has declined. That takes one reviewer's yes, and no reviewer's objection. A canceled neighbor doesn't count, and nor does one that ended before the step was proposed. Once the step has begun, only neighbors that have also begun count.

## Running it

Build the server and start it. The two variables create the registrar.

    stet build
    REGISTRAR_NAME=rita REGISTRAR_PASSWORD='a long password' tmp/main

It listens on `HOST` and `PORT` (127.0.0.1:8080), and keeps its data in the folder `DATA` (data/).

In this example, Olga has Cora remove a varnish, with Remy as the reviewer. Run it in bash in a second terminal, against a server that has no data yet. It needs curl and Python 3.

    api() { curl -s "127.0.0.1:8080$3" -X "$2" -H "Authorization: Bearer $1" -H 'Content-Type: application/json' ${4:+-d "$4"}; echo; }
    field() { python3 -c "import json, sys; print(json.load(sys.stdin)['$1'])"; }
    token() { curl -s "127.0.0.1:8080/$1" -d "name=$2&password=a+long+password" | field token; }

    # Rita signs in. The others join, and she admits them.
    rita=$(token login rita) olga=$(token join olga) cora=$(token join cora) remy=$(token join remy)
    for name in olga cora remy; do api $rita PUT /admissions/$name; done

    # Olga registers the painting and chooses its team.
    art=/artworks/$(api $olga POST /artworks '{"title": "Harbor at Dusk"}' | field id)
    api $olga PUT $art/team/cora '{"conservator": true}'
    api $olga PUT $art/team/remy '{"reviewer": true}'

    # Cora proposes a step, and Olga consents to it.
    api $cora POST $art/regions '{"name": "sky"}'
    scope='{"method": "Remove varnish", "materials": ["ethanol"], "regions": ["sky"], "reversible": false}'
    step=$art/steps/$(api $cora POST $art/steps "$scope" | field id)
    api $olga PUT $step/consent '{"revision": 1, "consents": true}'

The last reply is the step's **report**, which is laid out here to be read. Your `id` will differ. The step can't be undone, so it's still waiting for a reviewer.

    {
      "id": "0668a13e0b058876140aab594d09b558",
      "revision": 1,
      "proposed_by": "cora",
      "scope": {"method": "Remove varnish", "materials": ["ethanol"], "regions": ["sky"], "reversible": false},
      "consent": "given",
      "approvals": {},
      "status": "waiting",
      "waiting_for": {"owner_consent": false, "reviewer_approval": true, "compatibility_with": []}
    }

Remy approves and Cora begins, but then Olga changes her mind. Each comment gives the step's new status.

    api $remy PUT $step/approval '{"revision": 1, "approves": true}'      # cleared
    api $cora POST $step/begin '{"revision": 1}'                          # in_progress
    api $olga DELETE $step/consent                                        # halted
    api $cora POST $step/end '{"completed": false, "note": "Half done"}'  # stopped
    api $olga GET $art/history

## Routes

ART is `/artworks/:artwork`, and STEP is `ART/steps/:step`. An artwork is a 404 to anyone who isn't on its team. Someone who is suspended can do nothing with any artwork, except withdraw their consent.

| Route | Who | Body |
|-|-|-|
| `POST /join`, `POST /login` | anyone | `name`, `password`. The reply has a bearer `token`, good for 30 days |
| `POST /logout` | anyone signed in | |
| `PUT /password` | anyone signed in | `old_password`, `new_password` |
| `PUT /admissions/:name`, or `DELETE` to suspend | the registrar | |
| `POST /artworks` | anyone admitted, who becomes its owner | `title`, and optionally `description` |
| `GET /artworks` | anyone admitted, for the teams they're on | |
| `GET ART`, `ART/team`, `ART/regions`, `ART/steps`, `ART/history`, `STEP` | the team | |
| `PUT ART/team/:name`, or `DELETE` to dismiss | the owner | `conservator`, `reviewer`. With neither, they can only read. Dismissing someone again gets 204, and someone who was never on the team gets 404 |
| `POST ART/regions` | the owner or a conservator | `name`, and optionally `description` |
| `POST ART/steps` | a conservator | the scope: `method`, `materials`, `regions`, `reversible` |
| `PUT STEP` | its proposer, while a conservator, until work begins | a new scope, which makes a new revision |
| `PUT STEP/proposer` | the owner, until work begins | the `name` of a conservator on the team, who takes the proposer's place |
| `POST STEP/cancel` | its proposer or the owner, until work begins | |
| `PUT STEP/consent` | the owner | `revision`, `consents` (false declines) |
| `DELETE STEP/consent` | the owner, to withdraw. If they're suspended, the reply is 204 with no report | |
| `PUT STEP/approval` | an independent reviewer | `revision`, `approves` (false refuses) |
| `PUT STEP/compatibility` | a reviewer, even of their own steps | `revision`, `other: {step, revision}`, `compatible` (false objects) |
| `POST STEP/begin` | a conservator | `revision` |
| `POST STEP/end` | a conservator. An owner who isn't one can only stop it | `completed` (false stops it), and a `note` of what was done |
| `GET /healthz` | anyone | |

A list is `{"items": […], "next": …}`. Pass `?from=NEXT` until `next` is null, and optionally a `limit` of up to 100. An error is `{"error": CODE, "message": …}`. Asking for what is already so succeeds and adds nothing to the history, as when an owner withdraws a consent that isn't in force. NOTES.md lists the few exceptions.

**Reports.** A step's `status` is `cleared`, `waiting`, `declined` or `canceled` until work begins. Then it's `in_progress`, or `halted` while it lacks any of the three things, and at last it's `completed` or `stopped`. Unless the step is canceled or has ended, `waiting_for` says what's missing. Its `compatibility_with` lists each neighbor that holds the step up, as in `{"step": "…", "revision": 2, "reviews": {"remy": false}}`.

**Decisions.** A decision or a beginning that names any revision but the current one gets 409 `wrong_revision`. Approving or refusing a step that needs no approval gets 409 `reversible`. Reviewing a pair gets 409 `ended` if both have ended, or one ended before the other was proposed. In the history, a void decision has `"void": true`.

**Regions.** Names that differ only in these ways are one region, in a scope or a filter, and adding the second gets 409 `region_exists`:
- Case, and whether an accented letter is typed as one character or two. i, I, ı and İ are one letter.
- Surrounding spaces, and the kind and amount of space between words. U+2800 is a space.
- Characters that can't be seen, including U+FFFC and Unicode's format characters.
- ' ‘ ’ and ʼ (U+02BC) are one mark, and so are " “ and ”.
- A hyphen, U+2010 to U+2015, and U+2212 are one mark.

Any other difference, such as an accent, makes another region, and steps on the two need no review. The service doesn't know that "face" lies inside "figure", or that a Cyrillic "е" looks like a Latin one. Two regions that an older build saved with one of the differences above stay two, each found by its own spelling.

**Handing over.** The new proposer is shown as `proposed_by`, and the one before can no longer revise or cancel the step. A handover makes no revision and voids nothing. Naming anyone but a conservator on the team gets 409 `no_such_conservator`, a canceled step gets 409 `canceled`, and one that has begun gets 409 `begun`. The history shows `step_handed_over`, with the names `from` and `to`, which is never void.

**Beginning.** A cleared step can go back to waiting, as when another is proposed for its region, so record the beginning before you touch the artwork. Only a `cleared` step can begin. Beginning one that's `in_progress` changes nothing, and any other gets 409 `not_cleared`. From then on its report has `work`, with `begun_by` and `begun_at`, and revising or canceling it gets 409 `begun`. The owner and reviewers decide as before.

**Ending.** An ending is final, and adds `ended_by`, `ended_at` and `note` to `work`. A different one gets 409 `ended`, as does a consent, a decline, an approval or a refusal. The owner can still withdraw, which leaves the status alone. Completing a halted step gets 409 `halted`, though it can be stopped, and ending one that never began gets 409 `not_begun`. The history shows `work_begun`, `work_completed` and `work_stopped`, which are never void.

**Filtering.** `GET ART/steps` takes `status` and `region`, alone or together, as in `?status=cleared&region=sky`. A status or a region that's unknown or empty gets 400.

## Saying no, and retrying

A **no** is a request that takes something back or turns something down. There are seven kinds, and each gets past some of the things that hold other writes up. A no **stops something** if it ends a consent, opposes a reviewer's yes that's in force, takes someone off a team or suspends them.

| No | Who says it, and to what | Ignores its idempotency key | Is saved past its sender's quota | Is saved on a full server |
|-|-|-|-|-|
| withdrawal | the owner, to their own consent | yes | yes | yes |
| dismissal | the owner, to someone on the team | yes | yes | yes |
| suspension | the registrar, to an account | yes | yes | yes |
| decline | the owner, to a step | yes | yes | if it stops something |
| refusal | a reviewer, to a step | yes | yes | if it stops something |
| objection | a reviewer, to a pair of steps | yes | if it stops something | if it stops something |
| cancellation | the owner or the proposer, to a step | no | yes | if it stops something |

The first six are carried out whenever they're sent. They don't use up a key, and aren't refused for a malformed one.

Any other write that has an `idempotency-key` header is done once, and is safe to retry for a day. A repeat gets the first reply, whose `status` may be out of date, or 409 `already_done` if that reply was over 8 KB (8,192 bytes) or is no longer given out. A different request with a used key gets 409 `key_reused`. One person may use 10,000 keys a day, and past that a write with a new one gets 429.

**Give each new write a new key.** That includes a change of someone's roles, which is done once for each key because it can give a role as well as take one away. If an owner takes a role away, gives it back, and takes it away again with the first key, she gets the first reply and the person keeps the role.

## Limits

A title, a region's name or a material has up to 200 characters, and a description, a method or a note has up to 4,000. A step has up to 50 materials and 1 to 100 regions. An artwork has at most 1,000 steps that haven't been canceled or ended. One person's **quota** is about 100 MB, counting titles, descriptions and notes, and past that a write gets 409 `over_quota`.

**For the registrar and the team:**
- A name can be an email address, but **nothing checks whose address it is, so the registrar has to** before admitting it.
- An account can be put on a team, and handed a step, before it's admitted or while it's suspended.
- Times follow the server's clock, so an ending can be dated before its beginning.
- A misspelled filter, such as `?staus=cleared`, is ignored, so every step is listed.

**For an owner:**
- **Think before you make one person both a conservator and a reviewer.** They can find their own steps compatible, with no second opinion. They still can't approve a step that they have, or ever proposed or revised.
- **If you hand a step to someone who approved it, their approval doesn't count while they have it.** It's still listed under `approvals`, but the step waits until another reviewer approves, or you hand it on before they revise it.
- A suspended owner can't list or read anything, so they need the artwork's and the step's ids to withdraw.
- A dismissed reviewer's refusal keeps work halted until they're brought back and change it.
- A refused step that's canceled and proposed again starts afresh. If it's now called reversible, your consent clears it with no approval, and only the history shows the refusal.
- So does a step that's canceled and proposed again after a neighbor has ended. It needs no review against that work, even if a reviewer had objected to the pair, and only the history shows the objection.
- A step that an older build revised over a refusal keeps its status. Only a saved refusal that's still in force counts, at the next revision.

**For whoever runs the server.** Everything is kept in memory, and nothing is removed. Once three quarters of `STET_MEMORY` is in use, a write that adds data gets 507. A little is kept back for signing in and for the noes that stop something. Any other no gets 507, even the registrar's.
- **Enough noes that do stop something can still use that up, and then a withdrawal gets 507** and its step stays cleared or in progress. Each needs a yes or a seat from before the server filled, but one account can prepare those. With 64 MB, about 3,700 withdrawals did it. So at the first 507, restart with more memory.
- **One person's full quota of 100 MB can take about 1.2 GB of memory.** That's the most that was measured, with the longest region names in characters that grow when they're normalized. Other long region names took about 530 MB, and steps, objections or artworks took 110 to 250 MB. The noes that a quota doesn't refuse come on top of that.
- **One account's idempotency keys and stored replies take under 250 MB,** on top of its quota. The most that it can have, 10,000 replies of 8 KB, took about 100 MB. Once memory is half full, only replies of up to 2,000 bytes are stored.
- On a full server, asking for what is already so succeeds, unless there's a new `idempotency-key` to store, which gets 507. The six noes that ignore a key store none. With as little as 64 MB there's also no room to check a password, so signing in gets 503, though tokens still work.
- A step is compared with each open step of its artwork, and each that has ended since it was proposed. With 100,000 of those, its report or a withdrawal took about 0.2 s. A `status` filter may do that for every step that has consent. With 1,000 cleared steps, `?status=waiting` took 0.6 s, and 28 s if each had 100 regions of its own with the longest names. A read gets 504 after 30 s.

## What's proved

`stet prove` shows that these hold for every input, with the exceptions under "Where the proofs stop".

- **Clearance.** A step is reported as cleared, or as in progress once it has begun, exactly when it's neither canceled nor ended and has the three things that it needs. `waiting_for` lists all that it lacks, and nothing else.
- **Who may act.** Only the team changes an artwork's record. Only the owner consents, changes the team or hands a step over. Only a conservator proposes, revises, begins or completes a step. Only an independent reviewer approves one.
- **A yes covers what was seen.** It's accepted only for the current revision, and a new revision has no consent, approval or review. A handover changes no scope or decision.
- **Withdrawing.** A signed-in owner can withdraw from any step, even when suspended or past their quota, and it's then neither cleared nor in progress.
- **Refusals.** A step that was revised over a refusal needs an approval in every later revision.
- **The work.** A step begins only while it's cleared, and is completed only while it lacks nothing. Once it has begun, it can't be revised or canceled, and only a no halts it. An ending never changes.
- **Valid requests succeed.** Within the limits above, a valid proposal, revision, cancellation, handover, decision, beginning or ending is accepted, and what was sent is saved.
- **The history.** It only grows. Each change to a record adds an entry with its real author and time, and each yes that clears a step is there.
- **Privacy.** An admitted person who isn't on the team gets the same 404 from each GET about an artwork, whether or not it exists.

**Where the proofs stop.**
- They assume that the server doesn't panic, and can save the change. Even a withdrawal gets 507 if the disk takes no writes or the room that's kept back is gone, and has to be sent again. An owner who has lost their password can't sign in to withdraw.
- Some cover only data that this build has written from the start. They're the proofs that each yes is in the history, that an approval is from none of a step's authors, that no refusal is got round, that a new revision has no review, and of what an ending means for other steps.
- They leave out reading a request, idempotency keys, writing the JSON and how long a reply takes. They trust the store and sign-in libraries, and take each account to be one person.

## What's only tested

These aren't proved:
- Two names that differ only as "Regions" says are one region. Finding a step's neighbors depends on this, and on each step spelling its regions as its artwork does, which is checked at each change.
- Only the registrar admits and suspends, and an account that isn't admitted can do nothing with an artwork but withdraw. A name finds the right person, and an owner's appointments are accepted.
- Each route passes on its real caller and what they sent, and a refused request gets the right error.
- A list has the right rows, and a report has the right names and reviewers' answers.
- Idempotency keys work as described, and one account's stay under 250 MB.
- A quota counts what's stored, a full server leaves room for a withdrawal, and a saved decision survives a crash.
- Nothing that an outsider does with their own artwork reveals another's.

The tests run the real server against a plain model of the rules, race requests against each other, and make the disk fail. `stet test --scripts` runs them all. The figures for memory and speed above were measured by hand.
