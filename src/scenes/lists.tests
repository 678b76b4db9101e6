// Paging through a list, and filtering the steps.
import server/scenarios
import ../main { with_server }
import ./clients { sign_up }
import ./replies { ids_in }
import ./studio { new_studio, Studio }

test "a list comes in pages" with scenarios {
  with_server(() => {
    Studio { path, olga, .. } = new_studio()
    first = olga.get("{path}/team?limit=2")
    expect first.json_at("items.1") == `{"name":"cora","conservator":true,"reviewer":false}`
    expect olga.get("{path}/team?from={first.text_at("next")}").body
      == `{"items":[{"name":"remy","conservator":false,"reviewer":true}],"next":null}`
  })
}

test "a page has 50 items, unless the client asks for 1 to 100" with scenarios {
  with_server(() => {
    studio = new_studio()
    regions = "{studio.path}/regions"
    for i in 3..61 { expect studio.add_region("patch {i}").status() == 201 }

    first = studio.olga.get(regions)
    rest = studio.olga.get("{regions}?from={first.text_at("next")}")
    expect first.int_at("items.size") == 50
    expect rest.int_at("items.size") == 11 and rest.json_at("next") == "null"
    expect studio.olga.get("{regions}?limit=100").int_at("items.size") == 61
    for limit in ["0", "101", "x"] {
      expect studio.olga.get("{regions}?limit={limit}").status() == 400
    }
  })
}

test "steps are listed by status and region, alone or together" with scenarios {
  with_server(() => {
    studio = new_studio()
    steps = "{studio.path}/steps"
    a = studio.end(studio.begun_step(["sky"])).text_at("id")
    b = studio.end(studio.begun_step(["sea"])).text_at("id")
    c = studio.end(studio.begun_step(["sky", "sea"]), completed: false).text_at("id")
    (d, e) = (studio.consented_step(["sky"]), studio.propose(["sea"]))

    expect ids_in(studio.remy.get("{steps}?region=SKY")) == [a, c, d]
    expect ids_in(studio.remy.get("{steps}?region=%20sk%C2%ADy")) == [a, c, d]
    expect ids_in(studio.remy.get("{steps}?status=completed")) == [a, b]
    expect ids_in(studio.remy.get("{steps}?region=sea&status=stopped")) == [c]
    expect ids_in(studio.remy.get("{steps}?status=waiting")) == [e]
    expect studio.remy.get("{steps}?status=halted").body == `{"items":[],"next":null}`

    cleared = studio.remy.get("{steps}?status=cleared&limit=1")
    expect ids_in(cleared) == [d] and cleared.json_at("next") == "null"
    first = studio.remy.get("{steps}?region=sky&limit=2")
    expect ids_in(first) == [a, c]
    expect ids_in(studio.remy.get("{steps}?region=sky&from={first.text_at("next")}")) == [d]
  })
}

test "an unknown status or region is refused, but an outsider can't tell which regions exist"
    with scenarios {
  with_server(() => {
    (studio, sam) = (new_studio(), sign_up("sam"))
    steps = "{studio.path}/steps"
    for query in ["status=done", "status=", "region=moon", "region="] {
      expect studio.olga.get("{steps}?{query}").status() == 400
    }

    unknown = sam.get("{steps}?region=moon")
    expect unknown.status() == 404 and unknown.body == sam.get("{steps}?region=sky").body
  })
}

test "a misspelled filter is ignored" with scenarios {
  with_server(() => {
    studio = new_studio()
    id = studio.propose(["sky"])
    expect ids_in(studio.olga.get("{studio.path}/steps?status=cleared")).is_empty()

    listed = studio.olga.get("{studio.path}/steps?staus=cleared")
    expect listed.status() == 200 and ids_in(listed) == [id]
  })
}
