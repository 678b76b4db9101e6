// Requests that race, and a disk or a server that fails.
// `simulate` runs each of these many times. With `only: []` just the order of the tasks changes.
import tasks
import server/scenarios { set_disk_fault, wait }
import ../main { with_server }
import ./bodies { consent_json, conservator, end_json, scope_json }
import ./clients { with_key }
import ./replies { expect_conflict, summarize }
import ./studio { new_studio, Studio }

test "decisions that race with a revision never count for the new scope" with scenarios {
  with_server(() => {
    studio = new_studio()
    (id, other) = (studio.propose(["sky"], false), studio.propose(["sky"]))
    statuses = simulate(only: [], () => tasks.map_index(4, i => match i {
      0 => studio.consent(id).status()
      1 => studio.cora.put(studio.step_path(id), scope_json(["sky"], false, method: "Scrape"))
        .status()
      2 => studio.approve(id).status()
      else => studio.review(id, other).status()
    }))

    shown = studio.olga.get(studio.step_path(id))
    expect shown.int_at("revision") == 2 and shown.text_at("consent") == "pending"
    expect shown.json_at("approvals") == "\{}"
    expect shown.json_at("waiting_for.compatibility_with.0.reviews") == "\{}"

    // Each decision either came first, and is void, or was refused.
    void_count =
      summarize(studio.olga.get("{studio.path}/history")).count(line => line.ends_with("*"))
    expect statuses.count(status => status == 200) == void_count + 1
    expect statuses.count(status => status == 409) == 3 - void_count
  })
}

test "two steps proposed for one region at once both see the other" with scenarios {
  with_server(() => {
    studio = new_studio()
    ids = simulate(only: [], () => tasks.map_index(2, _ => {
      id = studio.propose(["sky"])
      _ = studio.consent(id)
      id
    }))

    expect ids.all(id => studio.status(id) == "waiting")
  })
}

test "a beginning that races with a withdrawal is either refused or halted" with scenarios {
  with_server(() => {
    studio = new_studio()
    id = studio.consented_step()
    replies = simulate(only: [], () => tasks.map_index(2, i => {
      if i == 0 { studio.begin(id) } else { studio.withdraw(id) }
    }))

    expect replies[1].status() == 200
    entries = summarize(studio.history())
    if replies[0].status() == 200 {
      expect entries[8..] == ["cora work_begun", "olga consent_withdrawn"]
      expect studio.status(id) == "halted"
    } else {
      expect_conflict(replies[0], "not_cleared")
      expect entries[8..] == ["olga consent_withdrawn"] and studio.status(id) == "waiting"
    }
  })
}

test "of two endings that race with a withdrawal, just one is saved" with scenarios {
  with_server(() => {
    studio = new_studio()
    id = studio.begun_step()
    statuses = simulate(only: [], () => tasks.map_index(3, i => match i {
      0 => studio.end(id).status()
      1 => studio.olga.post("{studio.step_path(id)}/end", end_json(false)).status()
      else => studio.withdraw(id).status()
    }))

    entries = summarize(studio.history())
    if studio.status(id) == "completed" {
      expect statuses == [200, 409, 200]
      expect entries[9..] == ["cora work_completed", "olga consent_withdrawn"]
    } else {
      expect statuses == [409, 200, 200] and studio.status(id) == "stopped"
      expect entries[9..].sorted() == ["olga consent_withdrawn", "olga work_stopped"]
    }
  })
}

test "a handover that races with a dismissal and a revision goes by which came first"
    with scenarios {
  with_server(() => {
    studio = new_studio()
    _ = studio.add_member("carl", conservator)
    id = studio.propose(["sky"])
    statuses = simulate(only: [], () => tasks.map_index(3, i => match i {
      0 => studio.hand_over(id, "carl").status()
      1 => studio.dismiss("carl").status()
      else => studio.cora.put(studio.step_path(id), scope_json(["sea"])).status()
    }))

    (handed, dismissed, revised) =
      ("olga step_handed_over", "olga member_dismissed", "cora step_revised")
    entries = summarize(studio.history())
    proposer = studio.olga.get(studio.step_path(id)).text_at("proposed_by")
    expect proposer == if statuses[0] == 200 { "carl" } else { "cora" }
    if statuses == [200, 204, 200] {
      expect entries[8..] == [revised, handed, dismissed]
    } else if statuses == [200, 204, 403] {
      expect entries[8..] == [handed, dismissed]
    } else {
      expect statuses == [409, 204, 200] and entries[8..].sorted() == [revised, dismissed]
    }
  })
}

// This has a crash, a power loss, a full disk or a failed sync, at each write and sync in turn.
test "whatever fails, an acknowledged withdrawal holds, and the history agrees with the step"
    with scenarios {
  set_time_limit(5m)
  with_server(() => {
    studio = new_studio()
    id = studio.propose(["sky"])
    _ = studio.consent(id)
    reply = simulate(() => studio.withdraw(id))

    is_recorded = studio.olga.get("{studio.path}/history").contains("consent_withdrawn")
    expect studio.status(id) == if is_recorded { "waiting" } else { "cleared" }
    if reply.end is :status(200) { expect is_recorded }
  })
}

test "of repeats that race, the withdrawal is carried out and the consent isn't" with scenarios {
  with_server(() => {
    studio = new_studio()
    id = studio.propose(["sky"])
    consent = "{studio.step_path(id)}/consent"
    (yes, no) = (with_key(studio.olga, "a"), with_key(studio.olga, "b"))
    _ = studio.withdraw(id, by: no)
    _ = yes.put(consent, consent_json(true))
    statuses = simulate(only: [], () => tasks.map_index(3, i => {
      if i == 0 {
        yes.put(consent, consent_json(true)).status()
      } else {
        studio.withdraw(id, by: no).status()
      }
    }))

    expect statuses == [200, 200, 200] and studio.status(id) == "waiting"
    expect summarize(studio.history())[7..] == ["olga consent_given", "olga consent_withdrawn"]
  })
}

test "whatever fails, a retry with the same key doesn't propose a step twice" with scenarios {
  set_time_limit(5m)
  with_server(() => {
    Studio { path, cora, .. } = new_studio()
    keyed = with_key(cora, "k")
    _ = simulate(() => keyed.post("{path}/steps", scope_json(["sky"])))
    expect keyed.post("{path}/steps", scope_json(["sky"])).status() == 201
    expect cora.get("{path}/steps").int_at("items.size") == 1
  })
}

// This disk takes no writes at all.
test "an owner is told if their withdrawal can't be saved, and can send it again" with scenarios {
  with_server(() => {
    studio = new_studio()
    id = studio.propose(["sky"])
    _ = studio.consent(id)
    set_disk_fault(:full)
    expect studio.withdraw(id).status() == 507
    expect studio.status(id) == "cleared"

    set_disk_fault(:ok)
    wait(1m)
    expect studio.withdraw(id).status() == 200
    expect studio.status(id) == "waiting"
  })
}
