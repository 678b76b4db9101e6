// Beginning and ending the work itself.
import json
import server/scenarios { kill, move_clock, start, wait }
import ../main { with_server }
import ./bodies { approval_json, begin_json, conservator, end_json, reviewer, scope_json }
import ./clients { sign_up }
import ./replies { expect_conflict, summarize }
import ./studio { new_studio }

// ## Beginning work

test "any conservator begins a cleared step, once, and a refusal then halts it" with scenarios {
  with_server(() => {
    studio = new_studio()
    (carl, id) = (studio.add_member("carl", conservator), studio.propose(["sky"], false))
    (path, begin) = (studio.step_path(id), "{studio.step_path(id)}/begin")
    expect not studio.consent(id).contains("begun")
    expect_conflict(studio.begin(id), "not_cleared")
    expect_conflict(studio.end(id, each(true, false)), "not_begun")

    _ = studio.approve(id)
    for other in [studio.olga, studio.remy] {
      expect other.post(begin, begin_json()).status() == 403
    }

    expect sign_up("sam").post(begin, begin_json()).status() == 404
    expect carl.post(begin, `{}`).status() == 400
    expect_conflict(carl.post(begin, begin_json(2)), "wrong_revision")

    begun = carl.post(begin, begin_json())
    expect begun.status() == 200 and begun.text_at("status") == "in_progress"
    wait(1m)
    again = studio.begin(id)
    expect again.status() == 200 and again.body == begun.body

    history = studio.history()
    expect summarize(history)[10..] == ["carl work_begun"]
    expect history.json_at("items.10.event")
      == `{"type":"work_begun","step":"` + id + `","revision":1}`
    expect begun.json_at("work")
      == json.object()
        .put("begun_by", "carl")
        .put("begun_at", history.text_at("items.10.at"))
        .finish()

    for region in ["sky", "sea"] {
      expect_conflict(studio.cora.put(path, scope_json([region], false)), "begun")
    }

    expect_conflict(studio.cancel(id, by: studio.olga), "begun")

    refused = studio.refuse(id)
    expect refused.text_at("status") == "halted"
    expect refused.json_at("waiting_for.reviewer_approval") == "true"
    expect studio.approve(id).text_at("status") == "in_progress"
  })
}

test "a canceled step can't be begun" with scenarios {
  with_server(() => {
    studio = new_studio()
    id = studio.consented_step()
    _ = studio.cancel(id)
    expect_conflict(studio.begin(id), "not_cleared")
    expect_conflict(
      studio.cora.post("{studio.step_path(id)}/begin", begin_json(2)),
      "wrong_revision",
    )
  })
}

test "a withdrawal or a decline halts work, which can then be stopped but not completed"
    with scenarios {
  with_server(() => {
    studio = new_studio()
    id = studio.begun_step()
    path = studio.step_path(id)
    expect studio.withdraw(id).text_at("status") == "halted"
    for _ in 0..2 {
      shown = studio.cora.get(path)
      expect shown.text_at("status") == "halted"
      expect shown.json_at("waiting_for.owner_consent") == "true"
      expect_conflict(studio.end(id), "halted")
      expect_conflict(studio.begin(id), "not_cleared")
      kill()
      start([])
    }

    expect studio.consent(id).text_at("status") == "in_progress"
    declined = studio.decline(id)
    expect declined.text_at("status") == "halted" and declined.text_at("consent") == "declined"

    expect studio.olga.post("{path}/end", end_json(true)).status() == 403
    expect studio.remy.post("{path}/end", end_json(false)).status() == 403
    stopped = studio.olga.post("{path}/end", end_json(false, "Left half cleaned"))
    expect stopped.text_at("status") == "stopped" and not stopped.contains("waiting_for")
    expect stopped.text_at("work.begun_by") == "cora" and stopped.text_at("work.ended_by") == "olga"
    expect stopped.text_at("work.note") == "Left half cleaned"
    expect summarize(studio.history()).last() == "olga work_stopped"
  })
}

test "a dismissed reviewer's refusal keeps work halted until they come back and change it"
    with scenarios {
  with_server(() => {
    studio = new_studio()
    (ruth, id) = (studio.add_member("ruth", reviewer), studio.propose(["sky"], false))
    approval = "{studio.step_path(id)}/approval"
    _ = studio.consent(id)
    _ = studio.approve(id)
    expect studio.begin(id).text_at("status") == "in_progress"

    expect ruth.put(approval, approval_json(false)).status() == 200
    expect studio.dismiss("ruth").status() == 204
    expect studio.status(id) == "halted"
    expect_conflict(studio.end(id), "halted")

    studio.appoint("ruth", reviewer)
    expect ruth.put(approval, approval_json(true)).text_at("status") == "in_progress"
  })
}

test "only a neighbor that has begun can halt work" with scenarios {
  with_server(() => {
    studio = new_studio()
    (x, y) = (studio.begun_step(), studio.consented_step())
    for _ in 0..2 {
      studio.expect_held_up(x, "in_progress", [])
      studio.expect_held_up(y, "waiting", [x])
      expect studio.review(x, y, compatible: false).status() == 200
    }

    _ = studio.review(x, y)
    expect studio.begin(y).text_at("status") == "in_progress"
    _ = studio.review(x, y, compatible: false)
    studio.expect_held_up(x, "halted", [y])
    studio.expect_held_up(y, "halted", [x])

    expect studio.end(x, completed: false).text_at("status") == "stopped"
    studio.expect_held_up(y, "halted", [x])
    expect studio.review(y, x).text_at("status") == "in_progress"
    expect studio.end(y).text_at("status") == "completed"
    for compatible in [false, true] { expect_conflict(studio.review(x, y, compatible), "ended") }
  })
}

// ## Ending work

test "an ending has to say how the work ended, and what was done" with scenarios {
  with_server(() => {
    studio = new_studio()
    id = studio.begun_step()
    for body in [
      end_json(true, " "),
      end_json(true, "a".repeat(4_001)),
      `{"note":"Grime removed"}`,
      `{"completed":true}`,
    ] {
      expect studio.cora.post("{studio.step_path(id)}/end", body).status() == 400
    }

    longest = "🎨".repeat(4_000)
    expect studio.end(id, note: longest).text_at("work.note") == longest
  })
}

test "an ending is final, though the owner can still withdraw" with scenarios {
  with_server(() => {
    studio = new_studio()
    (carl, id) = (studio.add_member("carl", conservator), studio.begun_step())
    path = studio.step_path(id)
    wait(1m)
    completed = studio.end(id)
    expect completed.status() == 200 and completed.text_at("status") == "completed"
    for person in [studio.cora, carl] {
      again = person.post("{path}/end", end_json(true))
      expect again.status() == 200 and again.body == completed.body
    }

    for reply in [
      studio.end(id, note: "Varnish removed"),
      studio.end(id, completed: false),
      studio.consent(id),
      studio.decline(id),
      studio.approve(id),
      studio.refuse(id),
    ] {
      expect_conflict(reply, "ended")
    }

    expect_conflict(studio.begin(id), "not_cleared")
    expect_conflict(studio.cora.put(path, scope_json(["sea"])), "begun")
    expect_conflict(studio.cancel(id), "begun")

    withdrawn = studio.withdraw(id)
    expect withdrawn.status() == 200 and withdrawn.text_at("status") == "completed"
    expect withdrawn.text_at("consent") == "withdrawn"

    history = studio.history()
    expect summarize(history)[9..]
      == ["cora work_begun", "cora work_completed", "olga consent_withdrawn"]
    expect history.json_at("items.10.event")
      == json.object()
        .put("type", "work_completed")
        .put("step", id)
        .put("revision", 1)
        .put("note", "Grime removed")
        .finish()
    expect withdrawn.text_at("work.begun_at") == history.text_at("items.9.at")
    expect withdrawn.text_at("work.ended_at") == history.text_at("items.10.at")
  })
}

// ## Steps that come after an ending

test "finishing first doesn't get round an objection, even once the other step is revised"
    with scenarios {
  with_server(() => {
    studio = new_studio()
    (x, y) = (studio.begun_step(), studio.consented_step())
    reviews = "waiting_for.compatibility_with.0.reviews"
    _ = studio.review(x, y, compatible: false)
    expect studio.end(x).text_at("status") == "completed"
    studio.expect_held_up(y, "waiting", [x])
    expect studio.cora.get(studio.step_path(y)).json_at(reviews) == `{"remy":false}`

    _ = studio.cora.put(studio.step_path(y), scope_json(["sky"], method: "Scrape"))
    _ = studio.consent(y, revision: 2)
    for _ in 0..2 {
      studio.expect_held_up(y, "waiting", [x])
      expect studio.cora.get(studio.step_path(y)).json_at(reviews) == "\{}"
      kill()
      start([])
    }

    expect studio.review(x, y, revisions: (1, 2)).text_at("status") == "completed"
    studio.expect_held_up(y, "cleared", [])
  })
}

test "treatments of one region, one after another, need no reviews" with scenarios {
  with_server(() => {
    studio = new_studio()
    ids = List.filled_by(8, _ => {
      id = studio.propose(["sky"])
      expect studio.consent(id).text_at("status") == "cleared"
      expect studio.begin(id).text_at("status") == "in_progress"
      expect studio.end(id).text_at("status") == "completed"
      id
    })

    ninth = studio.propose(["sky"])
    expect_conflict(studio.review(ninth, ids[0]), "ended")
    expect_conflict(studio.review(ids[7], ninth), "ended")
  })
}

test "what counts is when a step was first proposed, whatever the clock says" with scenarios {
  with_server(() => {
    studio = new_studio()
    (x, earlier) = (studio.begun_step(), studio.propose(["sea"]))
    move_clock(-1h)
    _ = studio.end(x, completed: each(true, false))
    move_clock(-1h)
    later = studio.consented_step()
    studio.expect_held_up(later, "cleared", [])

    _ = studio.cora.put(studio.step_path(earlier), scope_json(["sky"]))
    studio.expect_held_up(earlier, "waiting", [x, later])
    _ = studio.cancel(earlier)
    studio.expect_held_up(studio.consented_step(), "waiting", [later])
  })
}
