// Proposing, revising and canceling a step.
import server/scenarios
import ../main { with_server }
import ./bodies { conservator, no_roles, scope_json }
import ./replies { expect_bad_request, expect_conflict, expect_forbidden }
import ./studio { new_studio, Studio }

// ## Proposing

test "only a conservator proposes a step, and the team sees its scope" with scenarios {
  with_server(() => {
    studio = new_studio()
    steps = "{studio.path}/steps"
    expect studio.olga.post(steps, scope_json(["sky"])).status() == 403
    expect studio.remy.post(steps, scope_json(["sky"])).status() == 403

    id = studio.propose(["SKY", "sky ", "Sea"])
    shown = studio.olga.get(studio.step_path(id))
    expect shown.json_at("scope") == scope_json(["sky", "sea"])
    expect shown.text_at("proposed_by") == "cora" and shown.int_at("revision") == 1
    expect studio.remy.get(steps).json_at("items") == "[{shown.body}]"
    expect studio.remy.get(studio.step_path("nothing")).status() == 404
  })
}

test "a scope has to be complete, and name the artwork's regions" with scenarios {
  with_server(() => {
    Studio { path, cora, .. } = new_studio()
    steps = "{path}/steps"
    expect_bad_request(cora.post(steps, scope_json(["sky", "frame"])), "unknown_region")
    expect cora.post(steps, scope_json([])).text_at("field") == "regions"
    expect cora.post(steps, scope_json(["sky"], method: " ")).text_at("field") == "method"
    expect cora.post(steps, `{"method":"Wax","materials":[],"regions":["sky"]}`).text_at("field")
      == "reversible"
    expect cora.get(steps).int_at("items.size") == 0
  })
}

// ## Revising

test "a change to any part of a scope voids what was decided, even once it's changed back"
    with scenarios {
  with_server(() => {
    studio = new_studio()
    (id, other) = studio.cleared_pair()
    original = scope_json(["sky", "sea"], false)
    changed = each(
      scope_json(["sky", "sea"], false, method: "Scrape"),
      scope_json(["sky", "sea"], true),
      scope_json(["sky"], false),
      original.replace("water", "acetone"),
    )

    for scope in [changed, original] {
      reply = studio.cora.put(studio.step_path(id), scope)
      expect reply.text_at("consent") == "pending" and reply.json_at("approvals") == "\{}"
      expect reply.text_at("waiting_for.compatibility_with.0.step") == other
      expect studio.status(id) == "waiting" and studio.status(other) == "waiting"
    }

    _ = studio.review(id, other, revisions: (3, 1))
    expect studio.status(other) == "cleared"
    _ = studio.consent(id, revision: 3)
    expect studio.approve(id, revision: 3).text_at("status") == "cleared"
  })
}

test "nobody can decide on a scope that has changed since they saw it" with scenarios {
  with_server(() => {
    studio = new_studio()
    (id, other) = studio.cleared_pair()
    _ = studio.cora.put(studio.step_path(id), scope_json(["sky"], false, method: "Scrape"))
    for reply in [
      studio.consent(id),
      studio.approve(id),
      studio.review(id, other),
      studio.review(other, id),
    ] {
      expect_conflict(reply, "wrong_revision")
    }
  })
}

test "the same scope again voids nothing, and only the proposer can send one" with scenarios {
  with_server(() => {
    studio = new_studio()
    path = studio.step_path(studio.cleared_pair().0)
    same = studio.cora.put(path, scope_json(["Sea", "sky"], false))
    expect same.int_at("revision") == 1 and same.text_at("status") == "cleared"

    studio.appoint("remy", conservator)
    expect_forbidden(studio.remy.put(path, scope_json(["sky"])), "not_proposer")
    studio.appoint("cora", no_roles)
    expect_forbidden(studio.cora.put(path, scope_json(["sky"])), "not_conservator")
  })
}

// ## Canceling

test "a declined step holds up its neighbor until it's canceled" with scenarios {
  with_server(() => {
    studio = new_studio()
    (wanted, unwanted) = (studio.propose(["sky"]), studio.propose(["sky"]))
    _ = studio.consent(wanted)
    _ = studio.decline(unwanted)
    expect studio.status(wanted) == "waiting"

    expect studio.cancel(unwanted, by: studio.remy).status() == 403
    expect studio.cancel(unwanted, by: each(studio.olga, studio.cora)).text_at("status")
      == "canceled"
    expect studio.status(wanted) == "cleared"
  })
}

test "a canceled step is never cleared, and takes no more decisions" with scenarios {
  with_server(() => {
    studio = new_studio()
    (id, other) = studio.cleared_pair()
    canceled = studio.cancel(id)
    expect canceled.text_at("status") == "canceled" and not canceled.contains("waiting_for")

    revised = studio.cora.put(studio.step_path(id), scope_json(["boat"]))
    for reply in [revised, studio.consent(id), studio.approve(id), studio.review(other, id)] {
      expect_conflict(reply, "canceled")
    }
  })
}
