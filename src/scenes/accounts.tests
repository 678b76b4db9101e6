// Joining, signing in and being admitted.
import json
import server/scenarios { anonymous, as_user, kill, start }
import ../main { with_server }
import ./bodies { conservator, scope_json }
import ./clients { join, log_in, sign_up }
import ./replies { expect_forbidden }
import ./studio { new_studio }

test "an account works only while the registrar has admitted it" with scenarios {
  with_server(() => {
    (registrar, olga, twin) = (log_in("registrar"), sign_up("olga"), join("twin"))
    expect twin.post("/artworks", `{"title":"Harbor"}`).status() == 403
    expect twin.put("/admissions/twin", "").status() == 403
    expect olga.put("/admissions/twin", "").status() == 403
    expect registrar.put("/admissions/nobody", "").status() == 404
    for method in ["PUT", "DELETE"] {
      expect_forbidden(registrar.call(method, "/admissions/registrar", ""), "outranked")
    }

    expect olga.post("/artworks", `{"title":"Harbor"}`).status() == 201
    expect registrar.delete("/admissions/olga").status() == 204
    expect olga.post("/artworks", `{"title":"Harbor"}`).status() == 403
  })
}

test "a new password ends the old tokens" with scenarios {
  with_server(() => {
    olga = sign_up("olga")
    reply = olga.put("/password", `{"old_password":"olga password","new_password":"a longer one"}`)
    expect olga.post("/artworks", `{"title":"Harbor"}`).status() == 401
    expect as_user("olga").with_login(reply).post("/artworks", `{"title":"Harbor"}`).status() == 201
  })
}

test "signing out ends just the token that was sent, even after a restart" with scenarios {
  with_server(() => {
    studio = new_studio()
    (first, second) = (studio.cora, log_in("cora"))
    expect first.post("/logout", "").status() == 204
    for _ in 0..2 {
      expect first.get(studio.path).status() == 401
      expect second.get(studio.path).status() == 200
      kill()
      start([])
    }
  })
}

// ## Names

test "someone who joins with an email address is admitted, seated and handed a step by it"
    with scenarios {
  with_server(() => {
    (studio, registrar, dora) = (new_studio(), log_in("registrar"), join("dora@museum.org"))
    (id, seat) = (studio.propose(["sky"]), "{studio.path}/team/dora@museum.org")
    expect registrar.put("/admissions/Dora@Museum.org", "").status() == 204
    expect studio.olga.put(seat, conservator).status() == 200
    expect studio.hand_over(id, "dora@museum.org").text_at("proposed_by") == "dora@museum.org"
    expect dora.put(studio.step_path(id), scope_json(["sea"])).status() == 200

    expect studio.olga.delete(seat).status() == 204
    expect registrar.delete("/admissions/dora@museum.org").status() == 204
    expect dora.post("/artworks", `{"title":"Harbor"}`).status() == 403
  })
}

// A name is made of these, so that it often looks like an address or has a meaning in a path.
type NamePart = word | address | punctuation(u8) | any(Char)
type NameParts = List<NamePart> where 1 <= it.size <= 4

fn NamePart.typed(self) -> Text {
  marks = ` !"#$%&'()*+,-./:;<=>?@[\]^_{|}~`
  match self {
    :word => "Dora"
    :address => "d@museum.org"
    :punctuation(which) => "{Char(marks[Int(which) % marks.size])}"
    :any(char) => "{char}"
  }
}

test "whatever name is accepted at joining finds that person on every route" (parts: NameParts)
    with scenarios {
  set_time_limit(5m)
  with_server(() => {
    name = parts.map(part => part.typed()).join("")
    login = json.object().put("name", name).put("password", "a long password").finish()
    joined = anonymous().post("/join", login)
    if joined.status() != 200 {
      expect joined.status() == 400
      return
    }

    (studio, registrar) = (new_studio(), log_in("registrar"))
    person = as_user("newcomer").with_login(anonymous().post("/login", login))
    (admission, seat) =
      ("/admissions/{name.percent_encode()}", "{studio.path}/team/{name.percent_encode()}")
    expect registrar.put(admission, "").status() == 204
    expect studio.olga.put(seat, conservator).status() == 200
    expect person.get(studio.path).status() == 200
    expect studio.hand_over(studio.propose(["sky"]), name).text_at("proposed_by") == name

    expect studio.olga.delete(seat).status() == 204
    expect person.get(studio.path).status() == 404
    expect registrar.delete(admission).status() == 204
    expect person.get(studio.path).status() == 403
  })
}
