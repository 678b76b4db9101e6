// What reviewers have said on one question, such as whether to approve a step.

// Each reviewer's latest answer, by their id.
pub data Verdicts { answers: Map<Text, Bool> = Map() }

pub fn Verdicts.have_a_yes(self) -> Bool { @answers.any((_, is_yes) => is_yes) }
pub fn Verdicts.have_a_no(self) -> Bool { @answers.any((_, is_yes) => not is_yes) }

pub fn Verdicts.have_a_yes_besides(self, reviewer: Str) -> Bool {
  @answers.any((id, is_yes) => is_yes and id != reviewer)
}

// One reviewer's yes is enough, but it doesn't overrule another's no.
pub fn Verdicts.are_in_favor(self) -> Bool { @have_a_yes() and not @have_a_no() }

// Whether everyone but `reviewer` has the same answer, or none, in both.
pub fn Verdicts.differ_only_for(self, other: Verdicts, reviewer: Str) -> Bool {
  @answers.all((id, is_yes) => id == reviewer or other.answers.get(id) == is_yes)
    and other.answers.all((id, _) => id == reviewer or @answers.has(id))
}
