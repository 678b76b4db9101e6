// What someone who isn't on a team can tell about its artwork.
// With `two_worlds`, a scene is played with and without a secret, and every route has to give
// outsiders the same reply in both.
import server/scenarios { anonymous }
import server/two_worlds
import ../main { with_server }
import ./bodies {
  begin_json, compatibility_json, consent_json, conservator, end_json, name_json, scope_json,
}
import ./clients { log_in, sign_up, with_key }
import ./replies { expect_conflict }
import ./studio { new_studio, one_person_studio, Studio }

test "someone who has left the team can't tell what its record holds now" with scenarios {
  set_time_limit(5m)
  two_worlds.run(with_server, worlds => {
    (olga, dora) = (sign_up("olga"), sign_up("dora"))
    (path, own) = (one_person_studio(olga), one_person_studio(dora))
    _ = olga.put("{path}/team/dora", conservator)
    left = dora.post("{path}/steps", scope_json(["sky"])).text_at("id")
    own_step = dora.post("{own}/steps", scope_json(["sky"])).text_at("id")
    _ = olga.delete("{path}/team/dora")

    secret = worlds.secretly(owner: olga, outsiders: [dora], () => {
      _ = olga.post("{path}/regions", `{"name":"signature"}`)
      proposed = olga.post("{path}/steps", scope_json(["sky", "signature"], method: "Retouch"))
      _ = olga.put("{path}/steps/{left}/consent", consent_json(true))
      _ = olga.put(
        "{path}/steps/{left}/compatibility",
        compatibility_json(proposed.text_at("id"), true),
      )
      proposed
    })

    // These need several inputs to agree, so `two_worlds` wouldn't find them.
    for step in ["{path}/steps/{left}", "{own}/steps/{own_step}"] {
      _ = dora.put("{step}/compatibility", compatibility_json(secret.text_at("id"), true))
      _ = dora.put("{step}/proposer", name_json("olga"))
      _ = dora.post("{step}/begin", begin_json())
      _ = dora.post("{step}/end", end_json(false))
    }

    _ = dora.post("{own}/steps", scope_json(["signature"]))
    _ = dora.delete("{path}/team/olga")
  })
}

test "nobody off the team can tell that an artwork exists" with scenarios {
  set_time_limit(5m)
  two_worlds.run(with_server, worlds => {
    (olga, sam) = (sign_up("olga"), sign_up("sam"))
    _ = sam.post("/artworks", `{"title":"Orchard"}`)
    outsiders = [sam, log_in("registrar"), anonymous()]
    secret =
      worlds.secretly(owner: olga, outsiders, () => olga.post("/artworks", `{"title":"Harbor"}`))
    for outsider in outsiders {
      _ = outsider.delete("/artworks/{secret.text_at("id")}/team/olga")
    }
  })
}

test "a repeated write shows nothing to someone who has since been dismissed" with scenarios {
  with_server(() => {
    Studio { path, olga, cora, .. } = new_studio()
    keyed = with_key(cora, "k")
    expect keyed.post("{path}/steps", scope_json(["sky"])).status() == 201
    expect olga.delete("{path}/team/cora").status() == 204
    expect_conflict(keyed.post("{path}/steps", scope_json(["sky"])), "already_done")
  })
}
