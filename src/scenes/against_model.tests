// The server and a plain model of the spec play the same generated turns.
import codec
import server/scenarios
import ../main { with_server }
import ./cast { Cast, new_cast }
import ./model { Action, every_role, Finish, Move, Person, Plan, Turn, Which }
import ./replies { summarize }

type Actions = List<(Person, Action)> where it.size <= 20

test "the server agrees with the model, even after a restart" (plans: [Plan; 3], actions: Actions)
    with scenarios {
  set_time_limit(5m)
  with_server(() => {
    var cast = new_cast()
    for step in 0..3 {
      cast.play_usual(:cora, :on_step(:describe(step, plans[step])))
    }

    cast.all_agree()
    for (person, action) in actions { cast.play_usual(person, :on_step(action)) }
    cast.all_agree()
    cast.expect_same_after_restart()
  })
}

// A step gets a new scope, each reviewer answers any number of times, and anything else happens.
data Draft { plan: Plan, by_remy: Answers, by_ruth: Answers, other: (Person, Action) }
type Answers = List<Bool> where it.size <= 2

test "the server agrees with the model while a step is reviewed and revised" (drafts: [Draft; 4])
    with scenarios {
  set_time_limit(5m)
  with_server(() => {
    var cast = new_cast()
    for draft in drafts {
      cast.play_usual(:cora, :on_step(:describe(0, draft.plan)))
      cast.play_usual(:olga, :on_step(:consent(0, true)))
      for answer in draft.by_remy { cast.play_usual(:remy, :on_step(:approve(0, answer))) }
      for answer in draft.by_ruth { cast.play_usual(:ruth, :on_step(:approve(0, answer))) }
      cast.play_usual(draft.other.0, :on_step(draft.other.1))
    }

    cast.expect_same_after_restart()
  })
}

// Olga hands a step over, it may be revised, some people approve it, and anything else happens.
data Stint { successor: Person, plan: Plan?, approvers: [Person; 2], other: (Person, Action) }

// This doesn't go by the model. Work that can't be undone is cleared only with a yes from someone
// who isn't the owner or the proposer, and whom the history doesn't show writing any scope.
fn expect_second_opinion(cast: Cast) {
  shown = cast.reader.get(cast.step_path(0))
  if shown.text_at("status") != "cleared" or shown.json_at("scope.reversible") == "true" { return }

  entries = summarize(cast.reader.get("{cast.path}/history?limit=100"))
  expect ["cora", "remy", "ruth"].any(name => {
    shown.json_at("approvals").contains("\"{name}\":true")
      and shown.text_at("proposed_by") != name
      and not entries.has("{name} step_proposed")
      and not entries.has("{name} step_revised")
  })
}

test "the server agrees with the model while a step changes hands" (stints: [Stint; 5])
    with scenarios {
  set_time_limit(5m)
  with_server(() => {
    var cast = new_cast()
    cast.play_usual(:cora, :on_step(:describe(0, Plan { area: :sky, is_reversible: false })))
    for Stint { successor, plan, approvers, other: (person, action) } in stints {
      cast.play_usual(:olga, :on_step(:hand_over(0, successor)))
      expect_second_opinion(cast)
      if plan is some(next) { cast.play_usual(successor, :on_step(:describe(0, next))) }
      cast.play_usual(:olga, :on_step(:consent(0, true)))
      for approver in approvers { cast.play_usual(approver, :on_step(:approve(0, true))) }
      expect_second_opinion(cast)

      // Only step 0 is ever proposed, so that every scope in the history is its own.
      if action is not :describe(1 | 2, _) { cast.play_usual(person, :on_step(action)) }
    }

    cast.expect_same_after_restart()
  })
}

// One step gets further, Remy may object to it and another, and then anyone tries anything.
data Shift { step: Which, plan: Plan, finish: Finish, rival: Which?, other: (Person, Action) }

test "the server agrees with the model while work begins and ends" (shifts: [Shift; 10])
    with scenarios {
  set_time_limit(5m)
  with_server(() => {
    var cast = new_cast()
    for Shift { step, plan, finish, rival, other: (person, action) } in shifts {
      halted = cast.ids_with("halted")
      cast.advance(step, plan, finish)

      // This doesn't go by the model. Nobody has said no, so no more work is halted.
      expect cast.ids_with("halted").all(id => halted.has(id))

      if rival is some(which) {
        cast.play_usual(:remy, :on_step(:review(step, which, false)))
      }

      cast.play_usual(person, :on_step(action))
    }

    cast.expect_lists()
    cast.expect_same_after_restart()
  })
}

// Someone's standing changes, they try something, and then anyone tries anything.
data Round { person: Person, change: Change, action: Action, other_turn: Turn }
type Change = give(model.Roles) | dismiss | suspend | readmit
type Rounds = List<Round> where it.size <= 8

test "the server agrees with the model while the team changes" (
  proposals: [(Person, Plan); 2],
  rounds: Rounds,
) with scenarios {
  set_time_limit(5m)
  with_server(() => {
    var cast = new_cast()
    for step in 0..2 {
      (proposer, plan) = proposals[step]
      cast.play_usual(proposer, :on_step(:describe(step, plan)))
    }

    cast.all_agree()
    for round in rounds {
      cast.play_usual(:olga, match round.change {
        :give(roles) => :appoint(round.person, roles)
        :dismiss => :dismiss(round.person)
        :suspend => :admit(round.person, false)
        :readmit => :admit(round.person, true)
      })

      cast.play(Turn { by: round.person, move: :on_step(round.action) })
      cast.play(round.other_turn)
    }

    for person in Person.all {
      cast.play_usual(:olga, :admit(person, true))
      cast.play_usual(:olga, :appoint(person, every_role))
    }

    cast.all_agree()
    cast.expect_same_after_restart()
  })
}

// Something that can be given and taken back.
type Matter = consent | withdrawal | approval | compatibility | seat | admission

fn Matter.turn(self, is_yes: Bool) -> Turn {
  (by, move): (Person, Move) = match self {
    :withdrawal if not is_yes => (:olga, :on_step(:withdraw(0)))
    :consent | :withdrawal => (:olga, :on_step(:consent(0, is_yes)))
    :approval => (:remy, :on_step(:approve(0, is_yes)))
    :compatibility => (:remy, :on_step(:review(0, 1, is_yes)))
    :seat => (:olga, if is_yes { :appoint(:ruth, every_role) } else { :dismiss(:ruth) })
    :admission => (:olga, :admit(:ruth, is_yes))
  }

  Turn { by, move }
}

// How a client chooses its idempotency key.
type Keying = no_key | always_the_same | from_the_request

fn Keying.key_for(self, turn: Turn) -> Text? {
  match self {
    :no_key => none
    :always_the_same => "k"
    :from_the_request => codec.hex("{turn.move}")
  }
}

// Someone says yes and no in any order, and then anyone tries anything.
data Wavering { matter: Matter, answers: [(Bool, Keying); 5], other: (Turn, Keying) }

test "the server agrees with the model whatever keys are sent" (waverings: [Wavering; 4])
    with scenarios {
  set_time_limit(5m)
  with_server(() => {
    var cast = new_cast()
    for step in 0..2 {
      cast.play_usual(:cora, :on_step(:describe(step, Plan { area: :sky, is_reversible: false })))
    }

    cast.all_agree()
    for Wavering { matter, answers, other } in waverings {
      for (is_yes, keying) in answers {
        turn = matter.turn(is_yes)
        cast.play(turn, keying.key_for(turn))
      }

      cast.play(other.0, other.1.key_for(other.0))
    }

    cast.expect_same_after_restart()
  })
}

test "whatever has just succeeded succeeds again, and adds nothing to the history" (
  moves: [(Person, Move); 16],
) with scenarios {
  set_time_limit(5m)
  with_server(() => {
    var cast = new_cast()
    for step in 0..2 {
      cast.play_usual(:cora, :on_step(:describe(step, Plan { area: :sky, is_reversible: false })))
    }

    cast.all_agree()
    history = "{cast.path}/history?limit=100"
    for (person, move) in moves {
      turn = cast.usual_turn(person, move)
      is_accepted = cast.model.refusals(turn).is_empty()
      cast.play(turn)
      if not is_accepted { continue }

      // The model doesn't say how this is answered. A proposal is sent again as a revision.
      before = cast.reader.get(history).body
      (again, accepted) = cast.send(turn)
      expect again.status() == accepted and cast.reader.get(history).body == before
    }
  })
}

type FewActions = List<(Person, Action)> where it.size <= 4

test "whatever has happened to an owner or their steps, they can take their consent back" (
  plans: [Plan; 2],
  actions: FewActions,
) with scenarios {
  set_time_limit(5m)
  with_server(() => {
    var cast = new_cast()
    for step in 0..2 {
      cast.play_usual(:cora, :on_step(:describe(step, plans[step])))
    }

    cast.all_agree()
    for (person, action) in actions { cast.play_usual(person, :on_step(action)) }

    // The changes to her standing add up, and she consents again wherever she still can.
    read_only = model.Roles { conservator: false, reviewer: false }
    for change in [Move.appoint(:olga, read_only), :dismiss(:olga), :admit(:olga, false)] {
      cast.all_agree()
      cast.play_usual(:olga, change)
      for step in 0..2 {
        cast.play_usual(:olga, :on_step(:withdraw(step)))

        // This doesn't go by the model, which could share a mistake with the server.
        shown = cast.reader.get(cast.step_path(step))
        expect shown.text_at("consent") != "given"
          and shown.text_at("status") is not "cleared" | "in_progress"
      }
    }
  })
}

// Random rounds may miss some of these.
test "whoever loses a role or their place can do no more, and what they did stands" with scenarios {
  set_time_limit(5m)
  with_server(() => {
    var cast = new_cast()
    plan = Plan { area: :sky, is_reversible: false }
    cast.play_usual(:cora, :on_step(:describe(0, plan)))
    cast.play_usual(:remy, :on_step(:describe(1, plan)))
    cast.all_agree()
    expect cast.model.status(0) == "cleared" and cast.model.status(1) == "cleared"

    // Remy has proposed one step, approved the other, and found them compatible.
    cast.play_usual(
      :olga,
      each(
        Move.appoint(:remy, model.Roles { conservator: false, reviewer: false }),
        :appoint(:remy, model.Roles { conservator: true, reviewer: false }),
        :appoint(:remy, model.Roles { conservator: false, reviewer: true }),
        :dismiss(:remy),
        :admit(:remy, false),
      ),
    )
    expect cast.model.status(0) == "cleared" and cast.model.status(1) == "cleared"

    for action in [
      Action.approve(0, false),
      :review(0, 1, false),
      :describe(1, Plan { ..plan, area: :both }),
      :describe(2, plan),
      :cancel(1),
      :begin(0),
    ] {
      cast.play(Turn { by: :remy, move: :on_step(action) })
    }

    cast.expect_same_after_restart()
  })
}
