// A slow, plain reading of the spec, which against_model.tests compares the server with. It only
// keeps the turns that changed something, and works out each answer by going through them.

// Olga is the owner. All four start as both conservators and reviewers.
pub type Person = olga | cora | remy | ruth
pub data Roles { conservator: Bool, reviewer: Bool }
pub const every_role = Roles { conservator: true, reviewer: true }

pub type Which = Int where 0 <= it <= 2
pub type Area = sky | sea | both
pub data Plan { area: Area, is_reversible: Bool }
pub type Remark = cleaned | retouched
pub data Finish { is_completed: Bool, note: Remark }

// The first `describe` of a step proposes it, and the others revise it.
pub type Action =
  | describe(Which, Plan)
  | hand_over(Which, Person)
  | cancel(Which)
  | consent(Which, Bool)
  | withdraw(Which)
  | approve(Which, Bool)
  | review(Which, Which, Bool)
  | begin(Which)
  | end(Which, Finish)

// `admit` is always the registrar's move, and with false it suspends.
pub type Move = on_step(Action) | appoint(Person, Roles) | dismiss(Person) | admit(Person, Bool)

// A late decision names the revision before the current one.
pub data Turn { by: Person, move: Move, is_late: Bool = false }

// `used_keys` has each idempotency key with its sender, who is none if it's the registrar.
pub data Model {
  log: List<Turn> = [],
  suspended: Set<Person> = Set(),
  used_keys: Set<(Person?, Text)> = Set(),
}

// ## The team

pub fn Model.roles(self, person: Person) -> Roles? {
  var roles: Roles? = every_role
  for turn in @log {
    if turn.move is :appoint(who, given) and who == person { roles = given }
    if turn.move == :dismiss(person) { roles = none }
  }

  roles
}

// The status that this person gets when they ask for the artwork.
pub fn Model.access(self, person: Person) -> Int {
  if @suspended.has(person) { 403 } else if @roles(person) is none { 404 } else { 200 }
}

// ## Steps

fn Turn.describes(self, step: Which) -> Bool {
  @move is :on_step(:describe(which, _)) and which == step
}

pub fn Model.proposer(self, step: Which) -> Person? {
  var proposer = @log.first_where(turn => turn.describes(step))?.by
  for turn in @log {
    if turn.move is :on_step(:hand_over(which, person)) and which == step { proposer = person }
  }

  proposer
}

pub fn Model.is_independent(self, person: Person, step: Which) -> Bool {
  person != :olga
    and @proposer(step) != person
    and not @log.any(turn => turn.describes(step) and turn.by == person)
}

pub fn Model.plan(self, step: Which) -> Plan? {
  if @log.last_where(turn => turn.describes(step))?.move is some(:on_step(:describe(_, plan))) {
    plan
  } else {
    none
  }
}

pub fn Model.revision(self, step: Which) -> Int { @log.count(turn => turn.describes(step)) }

fn Model.last_change(self, step: Which) -> Int {
  @log.find_last_where(turn => turn.describes(step)) else 0
}

fn Model.is_canceled(self, step: Which) -> Bool {
  @log.any(turn => turn.move == :on_step(:cancel(step)))
}

pub fn Model.beginner(self, step: Which) -> Person? {
  @log.first_where(turn => turn.move == :on_step(:begin(step)))?.by
}

fn Model.has_begun(self, step: Which) -> Bool { @beginner(step) is not none }

pub fn Model.ending(self, step: Which) -> (Person, Finish)? {
  for turn in @log {
    if turn.move is :on_step(:end(which, finish)) and which == step { return (turn.by, finish) }
  }

  none
}

fn Model.came_after(self, step: Which, earlier: Which) -> Bool {
  proposed_at = @log.find_where(turn => turn.describes(step)) else return false
  until_then = Model { log: @log[..proposed_at] }
  until_then.ending(earlier) is not none
}

fn Model.stands(self, step: Which) -> Bool { @revision(step) > 0 and not @is_canceled(step) }

pub fn Model.is_open(self, step: Which) -> Bool { @stands(step) and @ending(step) is none }

fn Model.overlap(self, one: Which, other: Which) -> Bool {
  (some(first), some(second)) = (@plan(one), @plan(other)) else return false
  areas = [first.area, second.area]
  one != other and @stands(one) and @stands(other) and (areas[0] == areas[1] or areas.has(:both))
}

fn Model.can_be_reviewed(self, one: Which, other: Which) -> Bool {
  @overlap(one, other)
    and (@is_open(one) or @is_open(other))
    and not @came_after(one, other)
    and not @came_after(other, one)
}

pub fn Model.consent(self, step: Which) -> Text {
  var consent = "pending"
  for turn in @log[@last_change(step)..] {
    if turn.move == :on_step(:consent(step, true)) { consent = "given" }
    if turn.move == :on_step(:consent(step, false)) { consent = "declined" }
    if turn.move == :on_step(:withdraw(step)) { consent = "withdrawn" }
  }

  consent
}

pub fn Model.approvals(self, step: Which) -> Map<Text, Bool> {
  var answers = Map<Text, Bool>()
  for turn in @log[@last_change(step)..] {
    if turn.move is :on_step(:approve(which, answer)) and which == step {
      answers[turn.by.name] = answer
    }
  }

  answers
}

pub fn Model.reviews(self, step: Which, other: Which) -> Map<Text, Bool> {
  var answers = Map<Text, Bool>()
  for turn in @log[max(@last_change(step), @last_change(other))..] {
    if turn.move is :on_step(:review(a, b, answer))
        and ((a, b) == (step, other) or (b, a) == (step, other)) {
      answers[turn.by.name] = answer
    }
  }

  answers
}

fn is_agreed(answers: Map<Text, Bool>) -> Bool {
  answers.values().has(true) and not answers.values().has(false)
}

// Whether the step is irreversible, or was ever revised while a refusal of it was in force.
fn Model.needs_approval(self, step: Which) -> Bool {
  for at, turn in @log {
    if turn.describes(step) {
      until_then = Model { log: @log[..at] }
      if until_then.approvals(step).values().has(false) { return true }
    }
  }

  @plan(step)?.is_reversible == false
}

pub fn Model.lacks_approval(self, step: Which) -> Bool {
  answers = @approvals(step)
  has_second_opinion =
    Person.all.any(person => answers.get(person.name) == true and @is_independent(person, step))
  @needs_approval(step) and not (is_agreed(answers) and has_second_opinion)
}

// These are in the order that they were proposed.
pub fn Model.clashes(self, step: Which) -> List<Which> {
  var steps: List<Which> = [0, 1, 2]
  steps.retain(other => @overlap(step, other) and not is_agreed(@reviews(step, other)))
  steps.retain(other => not @came_after(step, other))
  if @has_begun(step) { steps.retain(other => @has_begun(other)) }
  steps.sorted_by(other => @log.find_where(turn => turn.describes(other)) else panic("it exists"))
}

pub fn Model.status(self, step: Which) -> Text {
  if @is_canceled(step) { return "canceled" }
  if @ending(step) is some((_, finish)) {
    return if finish.is_completed { "completed" } else { "stopped" }
  }

  has_all = @consent(step) == "given" and not @lacks_approval(step) and @clashes(step).is_empty()
  if @has_begun(step) {
    return if has_all { "in_progress" } else { "halted" }
  }

  if @consent(step) == "declined" { return "declined" }

  if has_all { "cleared" } else { "waiting" }
}

// ## Turns

// The key that this turn uses up. A withdrawal, a decline, a refusal, an objection, a dismissal and
// a suspension are each just as if they had none.
fn Turn.key_used(self, key: Text?) -> (Person?, Text)? {
  match @move {
    :on_step(:withdraw(_) | :consent(_, false) | :approve(_, false) | :review(_, _, false))
      | :dismiss(_)
      | :admit(_, false) => none
    :admit(_, true) => (none, try key)
    else => (some(@by), try key)
  }
}

// Whether the turn does nothing, because its key has been used.
pub fn Model.skips(self, turn: Turn, key: Text?) -> Bool {
  turn.key_used(key) is some(used) and @used_keys.has(used)
}

// The status for each reason to refuse this turn. The spec doesn't say which of them comes first.
pub fn Model.refusals(self, turn: Turn) -> List<Int> {
  Turn { by, move, is_late } = turn
  if move is :admit(_, _) { return [] }

  is_owner_withdrawing = by == :olga and move is :on_step(:withdraw(_))
  if @access(by) != 200 and not is_owner_withdrawing { return [@access(by)] }

  roles = @roles(by) else panic("they have access")
  (is_allowed, exists, fits) = match move {
    :admit(_, _) | :appoint(_, _) => (by == :olga, true, true)
    :dismiss(person) => (by == :olga, true, person != :olga)  // All four have been on the team.
    :on_step(:describe(step, _)) => (
      roles.conservator and (@proposer(step) else by) == by,
      true,
      not @is_canceled(step) and not @has_begun(step),
    )
    :on_step(:hand_over(step, person)) => (
      by == :olga,
      @revision(step) > 0,
      not @is_canceled(step) and not @has_begun(step) and @roles(person)?.conservator == true,
    )
    :on_step(:cancel(step)) =>
      (by == :olga or @proposer(step) == by, @revision(step) > 0, not @has_begun(step))
    :on_step(:withdraw(step)) => (by == :olga, @revision(step) > 0, true)
    :on_step(:consent(step, _)) =>
      (by == :olga, @revision(step) > 0, @is_open(step) and not is_late)
    :on_step(:approve(step, _)) => (
      roles.reviewer and @is_independent(by, step),
      @revision(step) > 0,
      @is_open(step) and not is_late and @needs_approval(step),
    )
    :on_step(:review(one, other, _)) => (
      roles.reviewer,
      @revision(one) > 0 and @revision(other) > 0,
      @can_be_reviewed(one, other) and not is_late,
    )
    :on_step(:begin(step)) => (
      roles.conservator,
      @revision(step) > 0,
      @status(step) is "cleared" | "in_progress" and not is_late,
    )
    :on_step(:end(step, finish)) => (
      roles.conservator or (by == :olga and not finish.is_completed),
      @revision(step) > 0,
      match @status(step) {
        "in_progress" => true
        "halted" => not finish.is_completed
        else => @ending(step)?.1 == finish
      },
    )
  }

  [(is_allowed, 403), (exists, 404), (fits, 409)].filter(((holds, _)) => not holds).map(it => it.1)
}

// Takes a turn that nothing refuses.
pub fn Model.apply(edit self, turn: Turn, key: Text?) {
  if turn.key_used(key) is some(used) { @used_keys.add(used) }

  is_already_so = match turn.move {
    :admit(person, is_admitted) => {
      if is_admitted { _ = @suspended.swap_remove(person) } else { @suspended.add(person) }
      return
    }
    :appoint(person, roles) => @roles(person) == roles
    :dismiss(person) => @roles(person) is none
    :on_step(:describe(step, plan)) => @plan(step) == plan
    :on_step(:hand_over(step, person)) => @proposer(step) == person
    :on_step(:cancel(step)) => @is_canceled(step)
    :on_step(:consent(step, answer)) => @consent(step) == if answer { "given" } else { "declined" }
    :on_step(:withdraw(step)) => @consent(step) != "given"
    :on_step(:approve(step, answer)) => @approvals(step).get(turn.by.name) == answer
    :on_step(:review(one, other, answer)) => @reviews(one, other).get(turn.by.name) == answer
    :on_step(:begin(step)) => @has_begun(step)
    :on_step(:end(step, _)) => @ending(step) is not none
  }

  if not is_already_so { @log.push(turn) }
}

// Each entry as "who what", with a star if it's void.
pub fn Model.history(self) -> List<Text> {
  List.filled_by(@log.size, at => {
    (what, about): (Str, List<Which>) = match @log[at].move {
      :admit(_, _) => panic("that's no part of an artwork's record")
      :appoint(_, _) => ("member_appointed", [])
      :dismiss(_) => ("member_dismissed", [])
      :on_step(:describe(step, _)) if @log[..at].any(turn => turn.describes(step)) =>
        ("step_revised", [])
      :on_step(:describe(_, _)) => ("step_proposed", [])
      :on_step(:hand_over(_, _)) => ("step_handed_over", [])
      :on_step(:cancel(_)) => ("step_canceled", [])
      :on_step(:consent(step, true)) => ("consent_given", [step])
      :on_step(:consent(step, false)) => ("consent_declined", [step])
      :on_step(:withdraw(step)) => ("consent_withdrawn", [step])
      :on_step(:approve(step, true)) => ("approval_given", [step])
      :on_step(:approve(step, false)) => ("approval_refused", [step])
      :on_step(:review(one, other, true)) => ("found_compatible", [one, other])
      :on_step(:review(one, other, false)) => ("found_incompatible", [one, other])
      :on_step(:begin(_)) => ("work_begun", [])
      :on_step(:end(_, finish)) if finish.is_completed => ("work_completed", [])
      :on_step(:end(_, _)) => ("work_stopped", [])
    }

    star = if about.any(step => @last_change(step) > at) { "*" } else { "" }
    "{@log[at].by.name} {what}{star}"
  })
}
