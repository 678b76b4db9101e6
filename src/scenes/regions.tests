// Adding a region, and naming one.
import json
import server/scenarios
import ../main { with_server }
import ./replies { expect_conflict, ids_in }
import ./studio { new_studio, Studio }

test "the owner and conservators add regions, and no two have the same name" with scenarios {
  with_server(() => {
    Studio { path, olga, cora, remy } = new_studio()
    expect olga.post("{path}/regions", `{"name":"Café","description":"lower left"}`).status() == 201
    expect remy.post("{path}/regions", `{"name":"frame"}`).status() == 403
    for same in [`{"name":"Café"}`, `{"name":" CAFÉ "}`, `{"name":"cafe\u0301"}`] {
      expect_conflict(cora.post("{path}/regions", same), "region_exists")
    }

    listed = remy.get("{path}/regions")
    expect listed.int_at("items.size") == 4
    expect listed.json_at("items.1") == `{"name":"Café","description":"lower left"}`
  })
}

test "a region's name that was pasted with an unseen character is still that region"
    with scenarios {
  with_server(() => {
    studio = new_studio()
    regions = "{studio.path}/regions"
    pasted = each("upper sky\u{200b}", "upper\u{a0}sky", "up\u{ad}per sky", "upper  sky")
    expect studio.olga.post(regions, `{"name":"upper sky"}`).status() == 201
    added = studio.cora.post(regions, json.object().put("name", pasted).finish())

    ids = [studio.propose(["upper sky"]), studio.propose([pasted])]
    for id in ids { expect studio.consent(id).text_at("status") == "waiting" }
    expect_conflict(added, "region_exists")
  })
}

test "a region is the same whichever i, quotation mark, dash or blank it's typed with"
    with scenarios {
  with_server(() => {
    studio = new_studio()
    for name in ["Mary's robe", "Kırmızı", "İkon", "upper-left", `the "halo"`] {
      expect studio.add_region(name).status() == 201
    }

    for name in [
      "Mary’s robe",
      "KIRMIZI",
      "ikon",
      "upper\u{2013}left",
      "the “halo”",
      "sky\u{2800}",
      "sky\u{fff9}",
      "sky\u{fffc}",
    ] {
      expect_conflict(studio.add_region(name), "region_exists")
    }

    for name in ["upper left", "Marys robe"] { expect studio.add_region(name).status() == 201 }

    (x, y) = (studio.consented_step(["Mary's robe"]), studio.consented_step(["Mary’s robe"]))
    expect studio.cora.get(studio.step_path(y)).text_at("scope.regions.0") == "Mary's robe"
    studio.expect_held_up(x, "waiting", [y])
    studio.expect_held_up(y, "waiting", [x])
    expect ids_in(studio.remy.get("{studio.path}/steps?region=Mary%E2%80%99s%20robe")) == [x, y]
  })
}
