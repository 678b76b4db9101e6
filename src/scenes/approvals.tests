// A reviewer's approval or refusal.
import server/scenarios { kill, start }
import ../main { with_server }
import ./bodies { approval_json, both_roles, reviewer, scope_json }
import ./replies { expect_conflict, expect_forbidden, expect_waits_for_approval, summarize }
import ./studio { new_studio }

// ## Irreversible steps

test "an irreversible step needs both the owner and a reviewer, in either order" with scenarios {
  with_server(() => {
    studio = new_studio()
    (first, second) = (studio.propose(["sky"], false), studio.propose(["sea"], false))
    expect studio.consent(first).json_at("waiting_for.reviewer_approval") == "true"
    expect studio.status(first) == "waiting"
    expect studio.approve(first).text_at("status") == "cleared"

    expect studio.approve(second).text_at("status") == "waiting"
    expect studio.consent(second).text_at("status") == "cleared"
    expect_conflict(studio.approve(studio.propose(["boat"])), "reversible")
  })
}

test "neither the owner nor the proposer can be the reviewer who approves" with scenarios {
  with_server(() => {
    studio = new_studio()
    id = studio.propose(["sky"], false)
    approval = "{studio.step_path(id)}/approval"
    _ = studio.consent(id)
    for person in [studio.olga, studio.cora] {
      expect_forbidden(person.put(approval, approval_json(true)), "not_reviewer")
      studio.appoint(person.name, reviewer)
      expect_forbidden(person.put(approval, approval_json(true)), "not_independent")
    }

    expect studio.status(id) == "waiting"
  })
}

test "one reviewer's refusal stands against another's approval, even once they've left"
    with scenarios {
  with_server(() => {
    studio = new_studio()
    (ruth, id) = (studio.add_member("ruth", reviewer), studio.propose(["sky"], false))
    approval = "{studio.step_path(id)}/approval"
    _ = studio.consent(id)
    _ = ruth.put(approval, approval_json(false))
    expect studio.approve(id).json_at("approvals") == `{"ruth":false,"remy":true}`
    expect studio.dismiss("ruth").status() == 204
    expect studio.status(id) == "waiting"

    studio.appoint("ruth", reviewer)
    expect ruth.put(approval, approval_json(true)).text_at("status") == "cleared"
  })
}

// ## Revising a refused step

test "a refused step that's made reversible still needs a reviewer, in each revision"
    with scenarios {
  with_server(() => {
    studio = new_studio()
    (ruth, id) = (studio.add_member("ruth", reviewer), studio.refused_step())
    (path, approval) = (studio.step_path(id), "{studio.step_path(id)}/approval")
    _ = studio.cora.put(path, scope_json(["sky"]))
    expect_waits_for_approval(studio.consent(id, revision: 2))
    expect summarize(studio.olga.get("{studio.path}/history")).has("remy approval_refused*")

    kill()
    start([])
    expect_waits_for_approval(studio.olga.get(path))
    expect summarize(studio.olga.get("{studio.path}/history")).has("remy approval_refused*")

    studio.appoint("cora", both_roles)
    expect_forbidden(studio.cora.put(approval, approval_json(true, 2)), "not_independent")
    expect ruth.put(approval, approval_json(true, 2)).text_at("status") == "cleared"
    refusal = studio.refuse(id, revision: 2)
    expect refusal.status() == 200 and refusal.text_at("status") == "waiting"

    expect studio.approve(id, revision: 2).text_at("status") == "cleared"
    _ = studio.cora.put(path, scope_json(["sky"]).replace("water", "acetone"))
    expect_waits_for_approval(studio.consent(id, revision: 3))
  })
}

test "neither another's approval nor a revision in between gets round a refusal" with scenarios {
  with_server(() => {
    studio = new_studio()
    (ruth, id) = (studio.add_member("ruth", reviewer), studio.refused_step())
    path = studio.step_path(id)
    expect ruth.put("{path}/approval", approval_json(true)).status() == 200
    for reversible in [false, true] {
      _ = studio.cora.put(path, scope_json(["sky"], reversible, method: "Scrape"))
    }

    expect_waits_for_approval(studio.consent(id, revision: 3))
  })
}

test "a refusal that became a yes, a decline and an objection don't outlast a revision"
    with scenarios {
  with_server(() => {
    studio = new_studio()
    (id, other) = (studio.refused_step(), studio.propose(["sky"]))
    for reply in [
      studio.approve(id),
      studio.decline(id),
      studio.review(id, other, compatible: false),
      studio.cora.put(studio.step_path(id), scope_json(["sky"])),
      studio.cancel(other),
    ] {
      expect reply.status() == 200
    }

    expect studio.consent(id, revision: 2).text_at("status") == "cleared"
    expect_conflict(studio.approve(id, revision: 2), "reversible")
  })
}

test "a refused step that's canceled and proposed again starts afresh" with scenarios {
  with_server(() => {
    studio = new_studio()
    _ = studio.cancel(studio.refused_step())
    expect studio.consent(studio.propose(["sky"])).text_at("status") == "cleared"
  })
}
