// What an idempotency key does to a write.
import server/scenarios
import ../main { with_server }
import ./bodies {
  approval_json, compatibility_json, consent_json, conservator, no_roles, scope_json,
}
import ./clients { log_in, with_key }
import ./replies { expect_bad_request, expect_conflict, expect_forbidden, summarize }
import ./studio { new_studio, Studio }

test "a withdrawal is carried out whatever its key, and a repeated consent isn't" with scenarios {
  with_server(() => {
    studio = new_studio()
    id = studio.propose(["sky"])
    consent = "{studio.step_path(id)}/consent"
    (with_a, with_b) = (with_key(studio.olga, "a"), with_key(studio.olga, "b"))
    first = with_a.put(consent, consent_json(true))
    expect studio.withdraw(id, by: with_b).status() == 200
    expect with_a.put(consent, consent_json(true)).body == first.body
    expect studio.status(id) == "waiting"

    for keyed in [with_b, with_a] {
      expect studio.consent(id).text_at("status") == "cleared"
      withdrawn = studio.withdraw(id, by: keyed)
      expect withdrawn.status() == 200 and withdrawn.text_at("consent") == "withdrawn"
      expect studio.status(id) == "waiting"
      expect_conflict(studio.begin(id), "not_cleared")
    }

    expect summarize(studio.history()).count(line => line == "olga consent_withdrawn") == 3
  })
}

test "a withdrawal is carried out even if its key is malformed" with scenarios {
  with_server(() => {
    studio = new_studio()
    id = studio.consented_step()
    keyed = with_key(studio.olga, each("", "a b", "é", "k".repeat(5_000)))
    expect studio.withdraw(id, by: keyed).status() == 200
    expect studio.status(id) == "waiting"
  })
}

test "a decline, a refusal and an objection are carried out again under the same key"
    with scenarios {
  with_server(() => {
    studio = new_studio()
    (id, other) = studio.cleared_pair()
    (person, part, no, yes, statuses) = each(
      (studio.olga, "consent", consent_json(false), consent_json(true), ["declined", "cleared"]),
      (studio.remy, "approval", approval_json(false), approval_json(true), ["waiting", "cleared"]),
      (
        studio.remy,
        "compatibility",
        compatibility_json(other, false),
        compatibility_json(other, true),
        ["waiting", "waiting"],
      ),
    )

    path = "{studio.step_path(id)}/{part}"
    for _ in 0..2 {
      expect with_key(person, "k").put(path, no).status() == 200
      expect studio.status(id) == statuses[0] and studio.status(other) == statuses[1]
      expect person.put(path, yes).text_at("status") == "cleared"
    }
  })
}

test "a dismissal and a suspension are carried out again under the same key" with scenarios {
  with_server(() => {
    studio = new_studio()
    carl = studio.add_member("carl", conservator)
    (person, path, yes, refusal) = each(
      (studio.olga, "{studio.path}/team/carl", conservator, 404),
      (log_in("registrar"), "/admissions/carl", "", 403),
    )

    for _ in 0..2 {
      expect with_key(person, "k").delete(path).status() == 204
      expect carl.get(studio.path).status() == refusal
      _ = person.put(path, yes)
      expect carl.get(studio.path).status() == 200
    }
  })
}

test "a cancellation uses up its key, unlike the other noes" with scenarios {
  with_server(() => {
    studio = new_studio()
    (keyed, x, y) = (with_key(studio.cora, "k"), studio.propose(["sky"]), studio.propose(["sea"]))
    expect studio.cancel(x, by: keyed).status() == 200
    expect_conflict(studio.cancel(y, by: keyed), "key_reused")
    expect studio.status(y) == "waiting"
  })
}

test "a consent is refused if its key is empty, or was used for another step" with scenarios {
  with_server(() => {
    studio = new_studio()
    (x, y) = (studio.step_path(studio.propose(["sky"])), studio.step_path(studio.propose(["sky"])))
    (keyed, yes) = (with_key(studio.olga, "a"), consent_json(true))
    expect keyed.put("{x}/consent", yes).status() == 200

    expect_conflict(keyed.put("{y}/consent", yes), "key_reused")
    expect_bad_request(with_key(studio.olga, "").put("{y}/consent", yes), "odd_key")
    expect studio.olga.get(y).text_at("consent") == "pending"
  })
}

test "a role is taken away once for each key" with scenarios {
  with_server(() => {
    studio = new_studio()
    (seat, steps) = ("{studio.path}/team/cora", "{studio.path}/steps")
    first = with_key(studio.olga, "b").put(seat, no_roles)
    expect_forbidden(studio.cora.post(steps, scope_json(["sky"])), "not_conservator")

    studio.appoint("cora", conservator)
    history = studio.history()
    again = with_key(studio.olga, "b").put(seat, no_roles)
    expect again.status() == 200 and again.body == first.body
    expect studio.history().body == history.body
    expect studio.cora.post(steps, scope_json(["sky"])).status() == 201

    expect with_key(studio.olga, "c").put(seat, no_roles).status() == 200
    expect_forbidden(studio.cora.post(steps, scope_json(["sky"])), "not_conservator")
  })
}

test "a proposal is made once for its key, even if its reply is too long to store" with scenarios {
  with_server(() => {
    Studio { path, cora, .. } = new_studio()
    (keyed, is_long) = (with_key(cora, "k"), each(false, true))
    scope = scope_json(["sky"], method: "🎨".repeat(if is_long { 2_100 } else { 1_900 }))
    first = keyed.post("{path}/steps", scope)
    expect first.status() == 201

    again = keyed.post("{path}/steps", scope)
    if is_long {
      expect_conflict(again, "already_done")
    } else {
      expect again.status() == 201 and again.body == first.body
    }

    expect cora.get("{path}/steps").int_at("items.size") == 1
  })
}
