# Treatment Consent Record

An HTTP service where conservators propose treatments for regions of an artwork, and collect the consent and reviews that they need before work can begin.

## Running it

    stet build
    REGISTRAR_NAME=rita REGISTRAR_PASSWORD='a long password' tmp/main

It listens on `HOST` and `PORT` (127.0.0.1:8080), and keeps its data in the folder `DATA` (data/). Those two variables create the registrar, who admits one account for each real person. An account can't touch an artwork until it's admitted.

Here Olga has Cora remove a varnish, with Remy as the reviewer:

    api() { curl -s "127.0.0.1:8080$3" -X "$2" -H "Authorization: Bearer $1" ${4:+--json "$4"}; echo; }
    field() { python3 -c "import json, sys; print(json.load(sys.stdin)['$1'])"; }
    token() { curl -s "127.0.0.1:8080/$1" -d "name=$2&password=a+long+password" | field token; }

    rita=$(token login rita) olga=$(token join olga) cora=$(token join cora) remy=$(token join remy)
    for name in olga cora remy; do api $rita PUT /admissions/$name; done

    art=/artworks/$(api $olga POST /artworks '{"title": "Harbor at Dusk"}' | field id)
    api $olga PUT $art/team/cora '{"conservator": true}'
    api $olga PUT $art/team/remy '{"reviewer": true}'
    api $cora POST $art/regions '{"name": "sky"}'

    scope='{"method": "Remove varnish", "materials": ["ethanol"], "regions": ["sky"], "reversible": false}'
    step=$art/steps/$(api $cora POST $art/steps "$scope" | field id)
    api $olga PUT $step/consent '{"revision": 1, "consents": true}'     # waiting, for a reviewer
    api $remy PUT $step/approval '{"revision": 1, "approves": true}'    # cleared
    api $olga DELETE $step/consent                                      # waiting, for the owner
    api $olga GET $art/history

## Routes

ART is `/artworks/:artwork`, and STEP is `ART/steps/:step`. An artwork is a 404 to anyone who isn't on its team.

| Route | Who | Body |
|-|-|-|
| `POST /join`, `POST /login` | anyone | `name`, `password`. The reply has a bearer `token`, good for 30 days |
| `POST /logout` | anyone signed in | |
| `PUT /password` | anyone signed in | `old_password`, `new_password` |
| `PUT /admissions/:name`, or `DELETE` to suspend | the registrar | |
| `POST /artworks` | anyone admitted, who becomes its owner | `title`, and optionally `description` |
| `GET /artworks` | anyone admitted, for the teams they're on | |
| `GET ART`, `ART/team`, `ART/regions`, `ART/steps`, `ART/history`, `STEP` | the team | |
| `PUT ART/team/:name`, or `DELETE` to dismiss | the owner | `conservator`, `reviewer`. With neither, they can only read |
| `POST ART/regions` | the owner or a conservator | `name`, and optionally `description` |
| `POST ART/steps` | a conservator | the scope: `method`, `materials`, `regions`, `reversible` |
| `PUT STEP` | its proposer, while a conservator | a new scope, which makes a new revision |
| `POST STEP/cancel` | its proposer or the owner | |
| `PUT STEP/consent` | the owner | `revision`, `consents` (false declines) |
| `DELETE STEP/consent` | the owner, to withdraw | |
| `PUT STEP/approval` | a reviewer who is neither its proposer nor the owner | `revision`, `approves` |
| `PUT STEP/compatibility` | a reviewer | `revision`, `other: {step, revision}`, `compatible` |
| `GET /healthz` | anyone | |

A step's report has a `status` of `cleared`, `waiting`, `declined` or `canceled`. Unless it's canceled, it also says what's missing:

    "waiting_for": {"owner_consent": false, "reviewer_approval": true,
                    "compatibility_with": [{"step": "…", "revision": 2, "reviews": {"remy": false}}]}

A cleared step can go back to waiting, as when another is proposed for its region, so read it just before work begins. A decision about any revision but the current one gets 409 `wrong_revision`. In the history, a decision that a revision has voided has `"void": true`.

A list is `{"items": […], "next": …}`. Pass `?from=NEXT` until `next` is null, and optionally a `limit` of up to 100. An error is `{"error": CODE, "message": …}`. A write with an `idempotency-key` header is safe to retry, and a repeat gets the first reply.

## What's proved

These take the store and sign-in libraries on trust, and treat each account as one person. NOTES.md has the rules behind them.

- A step's status is `cleared` exactly when it isn't canceled, its owner's consent is in force, it's reversible or approved, and it's been found compatible with each uncanceled step that shares a region, as both are now. "Approved" and "compatible" each take a reviewer's yes and no reviewer's no.
- Whatever the route, only the owner consents or changes the team, and only a conservator proposes. A reviewer records only their own answers, and neither the owner nor the proposer can approve.
- A decision is accepted only if it names the current revision. A change of scope makes a new revision, with no consent, approval or compatibility review.
- No state of a step, and no quota, stops its owner from withdrawing, and a withdrawal leaves it without consent.
- The history only grows, each entry has its real author and time, and each change to an artwork's record adds an entry.

**Checked at each change:** that a step spells its regions as its artwork does, which is how a shared region is recognized.

**Only tested:** that outsiders can't read an artwork, that only admitted accounts get in, that each route passes on what was sent and accepts the decisions that it should, what `waiting_for` and the history's entries say, the quotas, and that a saved decision survives a crash. The tests compare the server with a plain model of the spec, race decisions against a revision, and fail the disk.
