// Handing a step to another conservator.
import server/scenarios { kill, start }
import ../main { with_server }
import ./bodies {
  approval_json, begin_json, both_roles, conservator, name_json, reviewer, scope_json,
}
import ./clients { join, log_in, sign_up }
import ./replies { expect_conflict, expect_forbidden, expect_waits_for_approval, summarize }
import ./studio { new_studio, one_person_studio, Studio }

fn Studio.handover_count(self) -> Int {
  summarize(@history()).count(line => line.contains("step_handed_over"))
}

test "a step is handed on when its proposer has left, and the history shows who wrote what"
    with scenarios {
  with_server(() => {
    studio = new_studio()
    (carl, id) = (studio.add_member("carl", conservator), studio.propose(["sky"]))
    (path, scope) = (studio.step_path(id), scope_json(["sky"], method: "Scrape"))
    expect studio.dismiss("cora").status() == 204
    expect_forbidden(carl.put(path, scope), "not_proposer")
    expect_conflict(studio.hand_over(id, "cora"), "no_such_conservator")

    handed = studio.hand_over(id, each("carl", "CARL"))
    expect handed.status() == 200
    expect handed.text_at("proposed_by") == "carl" and handed.int_at("revision") == 1
    revised = carl.put(path, scope)
    expect revised.int_at("revision") == 2

    for _ in 0..2 {
      history = studio.history()
      expect summarize(history)[7..] == [
        "cora step_proposed",
        "olga member_dismissed",
        "olga step_handed_over",
        "carl step_revised",
      ]
      expect history.json_at("items.9.event")
        == `{"type":"step_handed_over","step":"` + id + `","revision":1,"from":"cora","to":"carl"}`
      expect carl.get(path).body == revised.body
      kill()
      start([])
    }
  })
}

test "a handover voids nothing" with scenarios {
  with_server(() => {
    studio = new_studio()
    carl = studio.add_member("carl", conservator)
    (x, y) = (studio.propose(["sky"], false), studio.propose(["sky"]))
    _ = studio.consent(x)
    _ = studio.approve(x)
    (cleared, other) = (studio.review(x, y), carl.get(studio.step_path(y)))
    expect cleared.text_at("status") == "cleared"

    expect studio.hand_over(x, "carl").body
      == cleared.body.replace(`"proposed_by":"cora"`, `"proposed_by":"carl"`)
    expect carl.get(studio.step_path(y)).body == other.body
    expect not summarize(studio.history()).any(line => line.ends_with("*"))
    expect carl.post("{studio.step_path(x)}/begin", begin_json()).text_at("status") == "in_progress"
  })
}

test "only whoever has a step can revise or cancel it, and it can be handed back" with scenarios {
  with_server(() => {
    studio = new_studio()
    (carl, id) = (studio.add_member("carl", conservator), studio.propose(["sky"]))
    path = studio.step_path(id)
    expect studio.hand_over(id, "carl").status() == 200
    expect_forbidden(studio.cora.put(path, scope_json(["sea"])), "not_proposer")
    expect_forbidden(studio.cancel(id), "not_proposer")

    expect studio.hand_over(id, "carl").status() == 200 and studio.handover_count() == 1
    expect studio.hand_over(id, "cora").status() == 200 and studio.handover_count() == 2
    expect_forbidden(studio.cancel(id, by: carl), "not_proposer")
    expect studio.cancel(id).status() == 200
  })
}

test "only the owner hands a step over, and only to a conservator on the team" with scenarios {
  with_server(() => {
    studio = new_studio()
    (carl, xena, id) =
      (studio.add_member("carl", conservator), sign_up("xena"), studio.propose(["sky"]))
    proposer = "{studio.step_path(id)}/proposer"
    for name in ["carl", "nobody"] {
      for other in [studio.cora, carl, studio.remy] {
        expect_forbidden(other.put(proposer, name_json(name)), "not_owner")
      }

      expect xena.put(proposer, name_json(name)).status() == 404
      expect studio.hand_over("nothing", name).status() == 404
    }

    _ = one_person_studio(xena)  // She's a conservator, but of another artwork.
    for name in ["remy", "xena", "olga", "nobody", ""] {
      expect_conflict(studio.hand_over(id, name), "no_such_conservator")
    }

    expect studio.olga.put(proposer, `{}`).status() == 400
    expect studio.dismiss("carl").status() == 204
    expect_conflict(studio.hand_over(id, "carl"), "no_such_conservator")
    expect studio.olga.get(studio.step_path(id)).text_at("proposed_by") == "cora"
    expect studio.handover_count() == 0
  })
}

test "someone who isn't admitted can be handed a step, and can revise it once they are"
    with scenarios {
  with_server(() => {
    (studio, dora) = (new_studio(), join("dora"))
    id = studio.propose(["sky"])
    (path, scope) = (studio.step_path(id), scope_json(["sky"], method: "Scrape"))
    studio.appoint("dora", conservator)
    expect studio.hand_over(id, "dora").status() == 200
    expect dora.put(path, scope).status() == 403

    expect log_in("registrar").put("/admissions/dora", "").status() == 204
    revised = dora.put(path, scope)
    expect revised.status() == 200 and revised.int_at("revision") == 2
  })
}

test "a step that's canceled or has begun can't be handed over" with scenarios {
  with_server(() => {
    studio = new_studio()
    _ = studio.add_member("carl", conservator)
    (x, name) = (studio.propose(["sky"]), each("carl", "cora", "nobody"))
    _ = studio.cancel(x)
    expect_conflict(studio.hand_over(x, name), "canceled")

    y = studio.begun_step()
    expect_conflict(studio.hand_over(y, name), "begun")
    expect studio.end(y).text_at("status") == "completed"
    expect_conflict(studio.hand_over(y, name), "begun")
  })
}

test "a handover doesn't free a step from a review against work that has ended" with scenarios {
  with_server(() => {
    studio = new_studio()
    _ = studio.add_member("carl", conservator)
    (x, y) = (studio.begun_step(), studio.consented_step())
    expect studio.end(x).text_at("status") == "completed"
    expect studio.hand_over(y, "carl").status() == 200
    studio.expect_held_up(y, "waiting", [x])
    expect studio.review(y, x).text_at("status") == "cleared"
  })
}

// ## Approving a step that has been handed over

test "whoever wrote any revision of a step can't approve it once it's handed on" with scenarios {
  with_server(() => {
    studio = new_studio()
    (carl, id) = (studio.add_member("carl", conservator), studio.propose(["sky"], false))
    (path, approval) = (studio.step_path(id), "{studio.step_path(id)}/approval")
    for name in ["cora", "carl", "remy"] { studio.appoint(name, both_roles) }
    _ = studio.hand_over(id, "carl")
    for person in [studio.cora, carl] {
      expect_forbidden(person.put(approval, approval_json(true)), "not_independent")
    }

    _ = carl.put(path, scope_json(["sky"], false, method: "Scrape"))
    _ = studio.hand_over(id, "remy")
    expect_forbidden(studio.approve(id, revision: 2), "not_independent")

    studio.appoint("olga", both_roles)
    expect studio.hand_over(id, "olga").text_at("proposed_by") == "olga"
    kill()
    start([])
    for person in [studio.cora, carl] {
      expect_forbidden(person.put(approval, approval_json(each(true, false), 2)), "not_independent")
    }

    // Remy had the step for a while, but wrote none of it.
    expect_waits_for_approval(studio.consent(id, revision: 2))
    expect studio.approve(id, revision: 2).text_at("status") == "cleared"
  })
}

test "someone who proposed a step that was handed on is told why they can't approve it"
    with scenarios {
  with_server(() => {
    studio = new_studio()
    _ = studio.add_member("carl", conservator)
    id = studio.propose(["sky"], false)
    studio.appoint("cora", both_roles)
    expect studio.hand_over(id, "carl").status() == 200

    refusal = studio.cora.put("{studio.step_path(id)}/approval", approval_json(true))
    expect_forbidden(refusal, "not_independent")
    expect refusal.text_at("message").contains("proposed the step or wrote a revision of it")
  })
}

test "an approval doesn't count while its author has the step" with scenarios {
  with_server(() => {
    studio = new_studio()
    (ruth, id) = (studio.add_member("ruth", reviewer), studio.refused_step())
    path = studio.step_path(id)
    studio.appoint("remy", both_roles)
    _ = studio.cora.put(path, scope_json(["sky"], each(false, true), method: "Scrape"))
    _ = studio.consent(id, revision: 2)
    cleared = studio.approve(id, revision: 2)
    expect cleared.text_at("status") == "cleared"

    handed = studio.hand_over(id, "remy")
    expect handed.text_at("status") == "waiting" and handed.json_at("approvals") == `{"remy":true}`
    expect handed.json_at("waiting_for.reviewer_approval") == "true"
    expect summarize(studio.history()).has("remy approval_given")
    expect_conflict(studio.remy.post("{path}/begin", begin_json(2)), "not_cleared")
    expect studio.hand_over(id, "cora").body == cleared.body

    _ = ruth.put("{path}/approval", approval_json(true, 2))
    expect studio.hand_over(id, "remy").text_at("status") == "cleared"
  })
}

test "handing a step to the reviewer who refused it doesn't get round the refusal" with scenarios {
  with_server(() => {
    studio = new_studio()
    (ruth, id) = (studio.add_member("ruth", reviewer), studio.refused_step())
    path = studio.step_path(id)
    studio.appoint("remy", both_roles)
    _ = studio.consent(id)
    _ = ruth.put("{path}/approval", approval_json(true))
    expect studio.hand_over(id, "remy").text_at("status") == "waiting"

    _ = studio.remy.put(path, scope_json(["sky"]))
    expect studio.hand_over(id, "cora").status() == 200
    expect_waits_for_approval(studio.consent(id, revision: 2))
  })
}
