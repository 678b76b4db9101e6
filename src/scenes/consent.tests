// An owner's consent, and taking it back.
import server/scenarios
import ../main { with_server }
import ./bodies { consent_json }
import ./clients { join, log_in, with_key }
import ./replies { expect_conflict, expect_forbidden, summarize }
import ./studio { new_studio }

test "a reversible step is cleared while its owner consents" with scenarios {
  with_server(() => {
    studio = new_studio()
    id = studio.propose(["sky"])
    expect studio.status(id) == "waiting"
    expect studio.cora.get(studio.step_path(id)).json_at("waiting_for.owner_consent") == "true"

    expect studio.decline(id).text_at("status") == "declined"
    expect studio.withdraw(id).text_at("status") == "declined"
    expect studio.consent(id).text_at("status") == "cleared"
    expect studio.withdraw(id).text_at("consent") == "withdrawn"
    expect studio.status(id) == "waiting"
    expect studio.consent(id).json_at("waiting_for.owner_consent") == "false"
    expect studio.status(id) == "cleared"
  })
}

test "only the owner consents, in so many words, and to a revision that exists" with scenarios {
  with_server(() => {
    studio = new_studio()
    id = studio.propose(["sky"])
    consent = "{studio.step_path(id)}/consent"
    for other in [studio.cora, studio.remy] {
      expect_forbidden(other.put(consent, consent_json(true)), "not_owner")
      expect_forbidden(studio.withdraw(id, by: other), "not_owner")
    }

    expect studio.olga.put(consent, `{"revision":1}`).status() == 400
    expect studio.olga.put(consent, `{"consents":true}`).status() == 400
    expect_conflict(studio.consent(id, revision: 2), "wrong_revision")
    expect studio.status(id) == "waiting"
  })
}

test "a suspended owner can withdraw their consent, but can't give it or read the step"
    with scenarios {
  with_server(() => {
    (studio, registrar) = (new_studio(), log_in("registrar"))
    id = studio.propose(["sky"])
    _ = studio.consent(id)
    expect registrar.delete("/admissions/olga").status() == 204
    expect studio.status(id) == "cleared"

    expect studio.withdraw(id).status() == 204
    expect studio.consent(id).status() == 403
    expect studio.olga.get(studio.step_path(id)).status() == 403
    expect studio.status(id) == "waiting"
    history = summarize(studio.cora.get("{studio.path}/history"))
    expect history.last() == "olga consent_withdrawn"

    expect registrar.put("/admissions/olga", "").status() == 204
    expect studio.withdraw(id).text_at("status") == "waiting"
  })
}

test "a withdrawal shows nothing of a record to someone who isn't admitted" with scenarios {
  with_server(() => {
    (studio, registrar, twin) = (new_studio(), log_in("registrar"), join("twin"))
    id = studio.propose(["sky"])
    consent = "{studio.step_path(id)}/consent"
    keyed = with_key(studio.olga, "k")
    expect studio.withdraw(id, by: keyed).contains("sky")
    expect keyed.put(consent, consent_json(true)).contains("sky")
    for name in ["olga", "cora"] {
      expect registrar.delete("/admissions/{name}").status() == 204
    }

    usual = twin.get(studio.path).body
    for person in [twin, studio.cora] {
      for path in [
        consent,
        "{studio.step_path("nothing")}/consent",
        "/artworks/a/steps/b/consent",
      ] {
        refusal = person.delete(path)
        expect refusal.status() == 403 and refusal.body == usual
      }
    }

    expect studio.remy.get(studio.step_path(id)).text_at("status") == "cleared"

    expect keyed.put(consent, consent_json(true)).body == usual
    again = studio.withdraw(id, by: keyed)
    expect again.status() == 204 and again.body == ""
    expect studio.remy.get(studio.step_path(id)).text_at("status") == "waiting"
  })
}
