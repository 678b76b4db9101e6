// Steps that share a region.
import server/scenarios
import ../main { with_server }
import ./bodies { compatibility_json }
import ./replies { expect_conflict, expect_forbidden }
import ./studio { new_studio }

test "steps that share a region both wait until they're found compatible" with scenarios {
  with_server(() => {
    studio = new_studio()
    first = studio.propose(["sky", "sea"])
    expect studio.consent(first).text_at("status") == "cleared"

    second = studio.propose(["SEA"])
    expect studio.consent(second).text_at("waiting_for.compatibility_with.0.step") == first
    expect studio.status(first) == "waiting" and studio.status(second) == "waiting"
    expect studio.consent(studio.propose(["boat"])).text_at("status") == "cleared"

    _ = studio.review(second, first)
    expect studio.status(first) == "cleared" and studio.status(second) == "cleared"

    objection = studio.review(first, second, compatible: false)
    expect objection.json_at("waiting_for.compatibility_with.0.reviews") == `{"remy":false}`
    expect studio.status(first) == "waiting" and studio.status(second) == "waiting"
  })
}

test "each pair of steps needs its own review" with scenarios {
  with_server(() => {
    studio = new_studio()
    ids = List.filled_by(3, _ => studio.propose(["sky"]))
    for id in ids { _ = studio.consent(id) }
    _ = studio.review(ids[0], ids[1])
    _ = studio.review(ids[1], ids[2])
    expect ids.map(id => studio.status(id)) == ["waiting", "cleared", "waiting"]
  })
}

test "only a reviewer judges compatibility, and only of steps that overlap" with scenarios {
  with_server(() => {
    studio = new_studio()
    (sky, same, sea) = (studio.propose(["sky"]), studio.propose(["sky"]), studio.propose(["sea"]))
    for other in [studio.olga, studio.cora] {
      reply = other.put("{studio.step_path(sky)}/compatibility", compatibility_json(same, true))
      expect_forbidden(reply, "not_reviewer")
    }

    expect_conflict(studio.review(sky, sea), "no_overlap")
    expect_conflict(studio.review(sky, sky), "no_overlap")
    expect studio.review(sky, new_studio("other").propose(["sky"])).status() == 404
  })
}
