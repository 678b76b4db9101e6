fn verdicts(answers: [(Text, Bool)]) -> Verdicts { Verdicts { answers: Map.of_pairs(answers) } }

test "it takes a yes and no objection" {
  expect not verdicts([]).are_in_favor()
  expect verdicts([("remy", true)]).are_in_favor()
  expect not verdicts([("remy", false), ("ruth", true)]).are_in_favor()
}

test "adding, changing or removing someone else's answer is noticed" {
  earlier = verdicts([("ruth", false)])
  expect verdicts([("ruth", false), ("remy", true)]).differ_only_for(earlier, "remy")
  expect not verdicts([("ruth", false), ("rex", true)]).differ_only_for(earlier, "remy")
  expect not verdicts([("ruth", true)]).differ_only_for(earlier, "remy")
  expect not verdicts([]).differ_only_for(earlier, "remy")
}
