// A slow, plain reading of the spec, which main.tests compares the server with. It only keeps the
// actions that were accepted, and works out each answer by going through them.

// Olga is the owner, and Cora proposes every step. All four are reviewers.
pub type Person = olga | cora | remy | ruth

pub type Which = Int where 0 <= it <= 2
pub type Area = sky | sea | both
pub data Plan { area: Area, is_reversible: Bool }

pub type Action =
  | describe(Which, Plan)
  | cancel(Which)
  | consent(Which, Bool)
  | withdraw(Which)
  | approve(Person, Which, Bool)
  | review(Person, Which, Which, Bool)

// It starts with a `describe` of each step.
pub data Model { log: List<Action> }

pub fn Model.plan(self, step: Which) -> Plan {
  :describe(_, plan) = @log[@last_change(step)] else panic("that's a description")
  plan
}

pub fn Model.revision(self, step: Which) -> Int {
  @log.count(action => action is :describe(which, _) and which == step)
}

fn Model.last_change(self, step: Which) -> Int {
  @log.find_last_where(action => action is :describe(which, _) and which == step)
    else panic("each step is described at the start")
}

pub fn Model.is_open(self, step: Which) -> Bool { not @log.has(:cancel(step)) }

fn Model.overlap(self, one: Which, other: Which) -> Bool {
  areas = [@plan(one).area, @plan(other).area]
  one != other and @is_open(one) and @is_open(other) and (areas[0] == areas[1] or areas.has(:both))
}

// Returns whether the action is accepted.
pub fn Model.apply(edit self, action: Action) -> Bool {
  is_accepted = match action {
    :describe(step, _) | :consent(step, _) => @is_open(step)
    :cancel(_) | :withdraw(_) => true
    :approve(person, step, _) =>
      @is_open(step) and not @plan(step).is_reversible and person is :remy | :ruth
    :review(_, one, other, _) => @overlap(one, other)
  }

  is_same_plan = action is :describe(step, plan) and plan == @plan(step)
  if is_accepted and not is_same_plan { @log.push(action) }
  is_accepted
}

pub fn Model.lacks_consent(self, step: Which) -> Bool {
  last = @log[@last_change(step)..].last_where(action => {
    action is :consent(which, _) | :withdraw(which) and which == step
  })

  last is not some(:consent(_, true))
}

pub fn Model.lacks_approval(self, step: Which) -> Bool {
  var answers = Map<Person, Bool>()
  for action in @log[@last_change(step)..] {
    if action is :approve(person, which, answer) and which == step { answers[person] = answer }
  }

  not @plan(step).is_reversible and not is_agreed(answers)
}

pub fn Model.clashes(self, step: Which) -> List<Which> {
  steps: List<Which> = [0, 1, 2]
  steps.filter(other => {
    var answers = Map<Person, Bool>()
    for action in @log[max(@last_change(step), @last_change(other))..] {
      if action is :review(person, a, b, answer)
          and ((a, b) == (step, other) or (b, a) == (step, other)) {
        answers[person] = answer
      }
    }

    @overlap(step, other) and not is_agreed(answers)
  })
}

fn is_agreed(answers: Map<Person, Bool>) -> Bool {
  answers.values().has(true) and not answers.values().has(false)
}

pub fn Model.is_cleared(self, step: Which) -> Bool {
  @is_open(step)
    and not @lacks_consent(step)
    and not @lacks_approval(step)
    and @clashes(step).is_empty()
}
