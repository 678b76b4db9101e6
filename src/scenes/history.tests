// What an artwork's history shows.
import server/scenarios
import ../main { with_server }
import ./bodies { conservator, scope_json }
import ./replies { summarize }
import ./studio { new_studio, Studio }

test "the history says who did what, and leaves out a request that changed nothing" with scenarios {
  with_server(() => {
    Studio { path, olga, cora, .. } = new_studio()
    expect olga.put("{path}/team/cora", conservator).status() == 200
    expect olga.delete("{path}/team/remy").status() == 204

    listed = cora.get("{path}/history")
    expect listed.int_at("items.size") == 7
    expect listed.json_at("items.0.event") == `{"type":"artwork_registered"}`
    expect listed.json_at("items.2.event")
      == `{"type":"member_appointed","name":"remy","conservator":false,"reviewer":true}`
    expect listed.json_at("items.3.event") == `{"type":"region_added","name":"sky"}`
    expect listed.json_at("items.6.event") == `{"type":"member_dismissed","name":"remy"}`
    expect listed.int_at("items.6.number") == 7 and listed.text_at("items.6.by") == "olga"
  })
}

test "void decisions stay in the history, with the scope that they were about" with scenarios {
  with_server(() => {
    studio = new_studio()
    (id, _) = studio.cleared_pair()
    _ = studio.cora.put(studio.step_path(id), scope_json(["boat"]))

    listed = studio.olga.get("{studio.path}/history")
    expect summarize(listed)[6..] == [
      "cora step_proposed",
      "cora step_proposed",
      "remy found_compatible*",
      "olga consent_given*",
      "remy approval_given*",
      "olga consent_given",
      "remy approval_given",
      "cora step_revised",
    ]
    expect listed.json_at("items.6.event.scope") == scope_json(["sky", "sea"], false)
    expect listed.json_at("items.13.event.scope") == scope_json(["boat"])
  })
}

test "each kind of no is recorded once" with scenarios {
  with_server(() => {
    studio = new_studio()
    (id, other) = studio.cleared_pair()
    for _ in 0..2 {
      _ = studio.withdraw(id)
      _ = studio.decline(id)
      _ = studio.refuse(id)
      _ = studio.review(id, other, compatible: false)
    }

    for _ in 0..2 { _ = studio.cancel(id) }

    listed = studio.olga.get("{studio.path}/history")
    expect summarize(listed)[13..] == [
      "olga consent_withdrawn",
      "olga consent_declined",
      "remy approval_refused",
      "remy found_incompatible",
      "cora step_canceled",
    ]
    expect listed.text_at("items.13.event.step") == id
    expect listed.text_at("items.16.event.second.step") == other
  })
}
