// Artworks and their teams.
import server/scenarios { anonymous, kill, start }
import ../main { with_server }
import ./bodies { conservator, no_roles, reviewer }
import ./clients { sign_up }
import ./replies { expect_forbidden, summarize }
import ./studio { new_studio, one_person_studio, Studio }

test "an artwork needs a title, and someone who is signed in" with scenarios {
  with_server(() => {
    olga = sign_up("olga")
    expect olga.post("/artworks", `{"title":"Harbor"}`).text_at("title") == "Harbor"
    expect olga.post("/artworks", `{"title":" "}`).status() == 400
    expect anonymous().post("/artworks", `{"title":"Harbor"}`).status() == 401
  })
}

test "only the team sees an artwork, and only its owner changes the team" with scenarios {
  with_server(() => {
    Studio { path, olga, cora, remy } = new_studio()
    stranger = sign_up("sam")
    expect cora.get(path).text_at("owner") == "olga"
    expect cora.get("/artworks").text_at("items.0.title") == "Harbor"
    expect stranger.get(path).status() == 404
    expect stranger.get("/artworks").int_at("items.size") == 0
    expect stranger.put("{path}/team/sam", reviewer).status() == 404
    expect cora.put("{path}/team/cora", reviewer).status() == 403
    expect cora.delete("{path}/team/remy").status() == 403
    expect olga.put("{path}/team/nobody", no_roles).status() == 404
    expect olga.delete("{path}/team/sam").status() == 404
    expect olga.delete("{path}/team/olga").status() == 409

    expect olga.delete("{path}/team/remy").status() == 204
    expect remy.get(path).status() == 404
    expect remy.get("/artworks").int_at("items.size") == 0
  })
}

test "dismissing someone again succeeds, but naming someone who was never on the team doesn't"
    with scenarios {
  with_server(() => {
    studio = new_studio()
    (Studio { path, olga, .. }, carl) = (studio, studio.add_member("carl", conservator))
    _ = sign_up("xena")
    elsewhere = "{one_person_studio(olga)}/team/xena"
    expect olga.put(elsewhere, no_roles).status() == 200 and olga.delete(elsewhere).status() == 204

    for _ in 0..2 {
      for name in ["cora", "CORA"] { expect olga.delete("{path}/team/{name}").status() == 204 }
      for name in ["xena", "nobody"] { expect olga.delete("{path}/team/{name}").status() == 404 }
      expect_forbidden(carl.delete("{path}/team/cora"), "not_owner")
      expect summarize(studio.history()).count(line => line == "olga member_dismissed") == 1
      kill()
      start([])
    }
  })
}
