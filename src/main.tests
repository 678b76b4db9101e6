// These tests run the real server on a simulated network, disk and clock.
import json
import server/access_test { Customer }
import server/request_search
import server/scenarios { as_user, kill, move_clock, start, wait }
import ./scenes/bodies {
  approval_json, begin_json, both_roles, conservator, end_json, name_json, reviewer, scope_json,
}
import ./scenes/clients { join, log_in, sign_up }
import ./scenes/replies { expect_conflict, expect_forbidden, expect_waits_for_approval, summarize }
import ./scenes/studio { new_studio, one_person_studio, Studio }

pub fn with_server(scenario: fn()) {
  registrar = ["REGISTRAR_NAME=registrar", "REGISTRAR_PASSWORD=registrar password"]
  scenarios.run(main, settings: registrar, scenario)
}

// ## Beginning work

test "any conservator begins a cleared step, once, and a refusal then halts it" with scenarios {
  with_server(() => {
    studio = new_studio()
    (carl, id) = (studio.add_member("carl", conservator), studio.propose(["sky"], false))
    (path, begin) = (studio.step_path(id), "{studio.step_path(id)}/begin")
    expect not studio.consent(id).contains("begun")
    expect_conflict(studio.begin(id), "not_cleared")
    expect_conflict(studio.end(id, each(true, false)), "not_begun")

    _ = studio.approve(id)
    for other in [studio.olga, studio.remy] {
      expect other.post(begin, begin_json()).status() == 403
    }

    expect sign_up("sam").post(begin, begin_json()).status() == 404
    expect carl.post(begin, `{}`).status() == 400
    expect_conflict(carl.post(begin, begin_json(2)), "wrong_revision")

    begun = carl.post(begin, begin_json())
    expect begun.status() == 200 and begun.text_at("status") == "in_progress"
    wait(1m)
    again = studio.begin(id)
    expect again.status() == 200 and again.body == begun.body

    history = studio.history()
    expect summarize(history)[10..] == ["carl work_begun"]
    expect history.json_at("items.10.event")
      == `{"type":"work_begun","step":"` + id + `","revision":1}`
    expect begun.json_at("work")
      == json.object()
        .put("begun_by", "carl")
        .put("begun_at", history.text_at("items.10.at"))
        .finish()

    for region in ["sky", "sea"] {
      expect_conflict(studio.cora.put(path, scope_json([region], false)), "begun")
    }

    expect_conflict(studio.cancel(id, by: studio.olga), "begun")

    refused = studio.refuse(id)
    expect refused.text_at("status") == "halted"
    expect refused.json_at("waiting_for.reviewer_approval") == "true"
    expect studio.approve(id).text_at("status") == "in_progress"
  })
}

test "a canceled step can't be begun" with scenarios {
  with_server(() => {
    studio = new_studio()
    id = studio.consented_step()
    _ = studio.cancel(id)
    expect_conflict(studio.begin(id), "not_cleared")
    expect_conflict(
      studio.cora.post("{studio.step_path(id)}/begin", begin_json(2)),
      "wrong_revision",
    )
  })
}

test "a withdrawal or a decline halts work, which can then be stopped but not completed"
    with scenarios {
  with_server(() => {
    studio = new_studio()
    id = studio.begun_step()
    path = studio.step_path(id)
    expect studio.withdraw(id).text_at("status") == "halted"
    for _ in 0..2 {
      shown = studio.cora.get(path)
      expect shown.text_at("status") == "halted"
      expect shown.json_at("waiting_for.owner_consent") == "true"
      expect_conflict(studio.end(id), "halted")
      expect_conflict(studio.begin(id), "not_cleared")
      kill()
      start([])
    }

    expect studio.consent(id).text_at("status") == "in_progress"
    declined = studio.decline(id)
    expect declined.text_at("status") == "halted" and declined.text_at("consent") == "declined"

    expect studio.olga.post("{path}/end", end_json(true)).status() == 403
    expect studio.remy.post("{path}/end", end_json(false)).status() == 403
    stopped = studio.olga.post("{path}/end", end_json(false, "Left half cleaned"))
    expect stopped.text_at("status") == "stopped" and not stopped.contains("waiting_for")
    expect stopped.text_at("work.begun_by") == "cora" and stopped.text_at("work.ended_by") == "olga"
    expect stopped.text_at("work.note") == "Left half cleaned"
    expect summarize(studio.history()).last() == "olga work_stopped"
  })
}

test "only a neighbor that has begun can halt work" with scenarios {
  with_server(() => {
    studio = new_studio()
    (x, y) = (studio.begun_step(), studio.consented_step())
    for _ in 0..2 {
      studio.expect_held_up(x, "in_progress", [])
      studio.expect_held_up(y, "waiting", [x])
      expect studio.review(x, y, compatible: false).status() == 200
    }

    _ = studio.review(x, y)
    expect studio.begin(y).text_at("status") == "in_progress"
    _ = studio.review(x, y, compatible: false)
    studio.expect_held_up(x, "halted", [y])
    studio.expect_held_up(y, "halted", [x])

    expect studio.end(x, completed: false).text_at("status") == "stopped"
    studio.expect_held_up(y, "halted", [x])
    expect studio.review(y, x).text_at("status") == "in_progress"
    expect studio.end(y).text_at("status") == "completed"
    for compatible in [false, true] { expect_conflict(studio.review(x, y, compatible), "ended") }
  })
}

// ## Ending work

test "an ending has to say how the work ended, and what was done" with scenarios {
  with_server(() => {
    studio = new_studio()
    id = studio.begun_step()
    for body in [
      end_json(true, " "),
      end_json(true, "a".repeat(4_001)),
      `{"note":"Grime removed"}`,
      `{"completed":true}`,
    ] {
      expect studio.cora.post("{studio.step_path(id)}/end", body).status() == 400
    }

    longest = "🎨".repeat(4_000)
    expect studio.end(id, note: longest).text_at("work.note") == longest
  })
}

test "an ending is final, though the owner can still withdraw" with scenarios {
  with_server(() => {
    studio = new_studio()
    (carl, id) = (studio.add_member("carl", conservator), studio.begun_step())
    path = studio.step_path(id)
    wait(1m)
    completed = studio.end(id)
    expect completed.status() == 200 and completed.text_at("status") == "completed"
    for person in [studio.cora, carl] {
      again = person.post("{path}/end", end_json(true))
      expect again.status() == 200 and again.body == completed.body
    }

    for reply in [
      studio.end(id, note: "Varnish removed"),
      studio.end(id, completed: false),
      studio.consent(id),
      studio.decline(id),
      studio.approve(id),
      studio.refuse(id),
    ] {
      expect_conflict(reply, "ended")
    }

    expect_conflict(studio.begin(id), "not_cleared")
    expect_conflict(studio.cora.put(path, scope_json(["sea"])), "begun")
    expect_conflict(studio.cancel(id), "begun")

    withdrawn = studio.withdraw(id)
    expect withdrawn.status() == 200 and withdrawn.text_at("status") == "completed"
    expect withdrawn.text_at("consent") == "withdrawn"

    history = studio.history()
    expect summarize(history)[9..]
      == ["cora work_begun", "cora work_completed", "olga consent_withdrawn"]
    expect history.json_at("items.10.event")
      == json.object()
        .put("type", "work_completed")
        .put("step", id)
        .put("revision", 1)
        .put("note", "Grime removed")
        .finish()
    expect withdrawn.text_at("work.begun_at") == history.text_at("items.9.at")
    expect withdrawn.text_at("work.ended_at") == history.text_at("items.10.at")
  })
}

// ## Steps that come after an ending

test "finishing first doesn't get round an objection, even once the other step is revised"
    with scenarios {
  with_server(() => {
    studio = new_studio()
    (x, y) = (studio.begun_step(), studio.consented_step())
    reviews = "waiting_for.compatibility_with.0.reviews"
    _ = studio.review(x, y, compatible: false)
    expect studio.end(x).text_at("status") == "completed"
    studio.expect_held_up(y, "waiting", [x])
    expect studio.cora.get(studio.step_path(y)).json_at(reviews) == `{"remy":false}`

    _ = studio.cora.put(studio.step_path(y), scope_json(["sky"], method: "Scrape"))
    _ = studio.consent(y, revision: 2)
    for _ in 0..2 {
      studio.expect_held_up(y, "waiting", [x])
      expect studio.cora.get(studio.step_path(y)).json_at(reviews) == "\{}"
      kill()
      start([])
    }

    expect studio.review(x, y, revisions: (1, 2)).text_at("status") == "completed"
    studio.expect_held_up(y, "cleared", [])
  })
}

test "treatments of one region, one after another, need no reviews" with scenarios {
  with_server(() => {
    studio = new_studio()
    ids = List.filled_by(8, _ => {
      id = studio.propose(["sky"])
      expect studio.consent(id).text_at("status") == "cleared"
      expect studio.begin(id).text_at("status") == "in_progress"
      expect studio.end(id).text_at("status") == "completed"
      id
    })

    ninth = studio.propose(["sky"])
    expect_conflict(studio.review(ninth, ids[0]), "ended")
    expect_conflict(studio.review(ids[7], ninth), "ended")
  })
}

test "what counts is when a step was first proposed, whatever the clock says" with scenarios {
  with_server(() => {
    studio = new_studio()
    (x, earlier) = (studio.begun_step(), studio.propose(["sea"]))
    move_clock(-1h)
    _ = studio.end(x, completed: each(true, false))
    move_clock(-1h)
    later = studio.consented_step()
    studio.expect_held_up(later, "cleared", [])

    _ = studio.cora.put(studio.step_path(earlier), scope_json(["sky"]))
    studio.expect_held_up(earlier, "waiting", [x, later])
    _ = studio.cancel(earlier)
    studio.expect_held_up(studio.consented_step(), "waiting", [later])
  })
}

// ## Handing a step over

fn Studio.handover_count(self) -> Int {
  summarize(@history()).count(line => line.contains("step_handed_over"))
}

test "a step is handed on when its proposer has left, and the history shows who wrote what"
    with scenarios {
  with_server(() => {
    studio = new_studio()
    (carl, id) = (studio.add_member("carl", conservator), studio.propose(["sky"]))
    (path, scope) = (studio.step_path(id), scope_json(["sky"], method: "Scrape"))
    expect studio.dismiss("cora").status() == 204
    expect_forbidden(carl.put(path, scope), "not_proposer")
    expect_conflict(studio.hand_over(id, "cora"), "no_such_conservator")

    handed = studio.hand_over(id, each("carl", "CARL"))
    expect handed.status() == 200
    expect handed.text_at("proposed_by") == "carl" and handed.int_at("revision") == 1
    revised = carl.put(path, scope)
    expect revised.int_at("revision") == 2

    for _ in 0..2 {
      history = studio.history()
      expect summarize(history)[7..] == [
        "cora step_proposed",
        "olga member_dismissed",
        "olga step_handed_over",
        "carl step_revised",
      ]
      expect history.json_at("items.9.event")
        == `{"type":"step_handed_over","step":"` + id + `","revision":1,"from":"cora","to":"carl"}`
      expect carl.get(path).body == revised.body
      kill()
      start([])
    }
  })
}

test "a handover voids nothing" with scenarios {
  with_server(() => {
    studio = new_studio()
    carl = studio.add_member("carl", conservator)
    (x, y) = (studio.propose(["sky"], false), studio.propose(["sky"]))
    _ = studio.consent(x)
    _ = studio.approve(x)
    (cleared, other) = (studio.review(x, y), carl.get(studio.step_path(y)))
    expect cleared.text_at("status") == "cleared"

    expect studio.hand_over(x, "carl").body
      == cleared.body.replace(`"proposed_by":"cora"`, `"proposed_by":"carl"`)
    expect carl.get(studio.step_path(y)).body == other.body
    expect not summarize(studio.history()).any(line => line.ends_with("*"))
    expect carl.post("{studio.step_path(x)}/begin", begin_json()).text_at("status") == "in_progress"
  })
}

test "only whoever has a step can revise or cancel it, and it can be handed back" with scenarios {
  with_server(() => {
    studio = new_studio()
    (carl, id) = (studio.add_member("carl", conservator), studio.propose(["sky"]))
    path = studio.step_path(id)
    expect studio.hand_over(id, "carl").status() == 200
    expect_forbidden(studio.cora.put(path, scope_json(["sea"])), "not_proposer")
    expect_forbidden(studio.cancel(id), "not_proposer")

    expect studio.hand_over(id, "carl").status() == 200 and studio.handover_count() == 1
    expect studio.hand_over(id, "cora").status() == 200 and studio.handover_count() == 2
    expect_forbidden(studio.cancel(id, by: carl), "not_proposer")
    expect studio.cancel(id).status() == 200
  })
}

test "only the owner hands a step over, and only to a conservator on the team" with scenarios {
  with_server(() => {
    studio = new_studio()
    (carl, xena, id) =
      (studio.add_member("carl", conservator), sign_up("xena"), studio.propose(["sky"]))
    proposer = "{studio.step_path(id)}/proposer"
    for name in ["carl", "nobody"] {
      for other in [studio.cora, carl, studio.remy] {
        expect_forbidden(other.put(proposer, name_json(name)), "not_owner")
      }

      expect xena.put(proposer, name_json(name)).status() == 404
      expect studio.hand_over("nothing", name).status() == 404
    }

    _ = one_person_studio(xena)  // She's a conservator, but of another artwork.
    for name in ["remy", "xena", "olga", "nobody", ""] {
      expect_conflict(studio.hand_over(id, name), "no_such_conservator")
    }

    expect studio.olga.put(proposer, `{}`).status() == 400
    expect studio.dismiss("carl").status() == 204
    expect_conflict(studio.hand_over(id, "carl"), "no_such_conservator")
    expect studio.olga.get(studio.step_path(id)).text_at("proposed_by") == "cora"
    expect studio.handover_count() == 0
  })
}

test "a step that's canceled or has begun can't be handed over" with scenarios {
  with_server(() => {
    studio = new_studio()
    _ = studio.add_member("carl", conservator)
    (x, name) = (studio.propose(["sky"]), each("carl", "cora", "nobody"))
    _ = studio.cancel(x)
    expect_conflict(studio.hand_over(x, name), "canceled")

    y = studio.begun_step()
    expect_conflict(studio.hand_over(y, name), "begun")
    expect studio.end(y).text_at("status") == "completed"
    expect_conflict(studio.hand_over(y, name), "begun")
  })
}

test "a handover doesn't free a step from a review against work that has ended" with scenarios {
  with_server(() => {
    studio = new_studio()
    _ = studio.add_member("carl", conservator)
    (x, y) = (studio.begun_step(), studio.consented_step())
    expect studio.end(x).text_at("status") == "completed"
    expect studio.hand_over(y, "carl").status() == 200
    studio.expect_held_up(y, "waiting", [x])
    expect studio.review(y, x).text_at("status") == "cleared"
  })
}

// ## Approving a step that has been handed over

test "whoever wrote any revision of a step can't approve it once it's handed on" with scenarios {
  with_server(() => {
    studio = new_studio()
    (carl, id) = (studio.add_member("carl", conservator), studio.propose(["sky"], false))
    (path, approval) = (studio.step_path(id), "{studio.step_path(id)}/approval")
    for name in ["cora", "carl", "remy"] { studio.appoint(name, both_roles) }
    _ = studio.hand_over(id, "carl")
    for person in [studio.cora, carl] {
      expect_forbidden(person.put(approval, approval_json(true)), "not_independent")
    }

    _ = carl.put(path, scope_json(["sky"], false, method: "Scrape"))
    _ = studio.hand_over(id, "remy")
    expect_forbidden(studio.approve(id, revision: 2), "not_independent")

    studio.appoint("olga", both_roles)
    expect studio.hand_over(id, "olga").text_at("proposed_by") == "olga"
    kill()
    start([])
    for person in [studio.cora, carl] {
      expect_forbidden(person.put(approval, approval_json(each(true, false), 2)), "not_independent")
    }

    // Remy had the step for a while, but wrote none of it.
    expect_waits_for_approval(studio.consent(id, revision: 2))
    expect studio.approve(id, revision: 2).text_at("status") == "cleared"
  })
}

test "someone who proposed a step that was handed on is told why they can't approve it"
    with scenarios {
  with_server(() => {
    studio = new_studio()
    _ = studio.add_member("carl", conservator)
    id = studio.propose(["sky"], false)
    studio.appoint("cora", both_roles)
    expect studio.hand_over(id, "carl").status() == 200

    refusal = studio.cora.put("{studio.step_path(id)}/approval", approval_json(true))
    expect_forbidden(refusal, "not_independent")
    expect refusal.text_at("message").contains("proposed the step or wrote a revision of it")
  })
}

test "an approval doesn't count while its author has the step" with scenarios {
  with_server(() => {
    studio = new_studio()
    (ruth, id) = (studio.add_member("ruth", reviewer), studio.refused_step())
    path = studio.step_path(id)
    studio.appoint("remy", both_roles)
    _ = studio.cora.put(path, scope_json(["sky"], each(false, true), method: "Scrape"))
    _ = studio.consent(id, revision: 2)
    cleared = studio.approve(id, revision: 2)
    expect cleared.text_at("status") == "cleared"

    handed = studio.hand_over(id, "remy")
    expect handed.text_at("status") == "waiting" and handed.json_at("approvals") == `{"remy":true}`
    expect handed.json_at("waiting_for.reviewer_approval") == "true"
    expect summarize(studio.history()).has("remy approval_given")
    expect_conflict(studio.remy.post("{path}/begin", begin_json(2)), "not_cleared")
    expect studio.hand_over(id, "cora").body == cleared.body

    _ = ruth.put("{path}/approval", approval_json(true, 2))
    expect studio.hand_over(id, "remy").text_at("status") == "cleared"
  })
}

test "handing a step to the reviewer who refused it doesn't get round the refusal" with scenarios {
  with_server(() => {
    studio = new_studio()
    (ruth, id) = (studio.add_member("ruth", reviewer), studio.refused_step())
    path = studio.step_path(id)
    studio.appoint("remy", both_roles)
    _ = studio.consent(id)
    _ = ruth.put("{path}/approval", approval_json(true))
    expect studio.hand_over(id, "remy").text_at("status") == "waiting"

    _ = studio.remy.put(path, scope_json(["sky"]))
    expect studio.hand_over(id, "cora").status() == 200
    expect_waits_for_approval(studio.consent(id, revision: 2))
  })
}

// ## Every route
// These find each route by themselves. If they can't make one work, send it a request here.

fn password_change(name: Str) -> Text {
  password = "{name} password"
  json.object().put("old_password", password).put("new_password", password).finish()
}

fn set_up_customer(name: Str) -> Customer {
  studio = new_studio(name)
  Studio { path, olga, cora, remy } = studio
  (spare, unadmitted) = (sign_up("{name}spare"), join("{name}twin"))
  for person in [spare, unadmitted] { _ = olga.put("{path}/team/{person.name}", both_roles) }

  cleaning =
    cora.post("{path}/steps", scope_json(["sky", "sea"], method: "Clean for {name}")).text_at("id")
  _ = studio.consent(cleaning)
  stripping = studio.propose(["sky"], false)
  _ = studio.approve(stripping)
  _ = studio.review(cleaning, stripping)
  (finished, dropped) = (studio.begun_step(["boat"]), studio.consented_step(["boat"]))
  _ = studio.review(finished, dropped)
  _ = studio.begin(dropped)
  _ = studio.end(finished, note: "Cleaned for {name}")
  _ = studio.end(dropped, completed: false)
  _ = studio.hand_over(studio.propose(["boat"]), spare.name)

  owner = as_user("{name}olga").with_login(olga.put("/password", password_change("{name}olga")))
  Customer {
    people: [owner, cora, remy],
    staff: [log_in("registrar")],
    staff_only: ["/admissions/*"],
    refused: [(unadmitted, "/artworks/*")],
    leavers: [(spare, owner.new_request("DELETE", "{path}/team/{name}spare", ""))],
  }
}

test "each route keeps owners apart" with scenarios {
  set_time_limit(5m)

  // An owner may appoint anyone, including someone who works for another owner.
  any_name = access_test.Exception.shared_input("PUT /artworks/:artwork/team/:name", "name")
  access_test.run(with_server, set_up_customer, [any_name])
}

test "no sequence of requests breaks a rule" (seed: request_search.Seed) with scenarios {
  set_time_limit(5m)
  request_search.run(with_server, seed, set_up_customer)
}
