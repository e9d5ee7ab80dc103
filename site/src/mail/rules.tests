import ./helpers { rule, rulebook }

const from_gus = Incoming { from: :gus, subject: "One new chair", body: "It's URGENT." }

test "a rule needs both its sender and one of its words" {
  expect rule(:approve).matches(from_gus)
  expect rule(:approve, from: :gus).matches(from_gus)
  expect rule(:approve, from: :gus, words: ["bees", "urgent"]).matches(from_gus)
  expect not rule(:approve, from: :rex, words: ["urgent"]).matches(from_gus)
  expect not rule(:approve, from: :gus, words: ["bees"]).matches(from_gus)
}

test "a word is found in the subject or the body, but not across the two" {
  expect rule(:approve, words: ["chair"]).matches(from_gus)
  expect rule(:approve, words: ["it's"]).matches(from_gus)
  expect not rule(:approve, words: ["chair it's", "chairit's"]).matches(from_gus)
}

test "the first rule that matches wins, even over a closer match" {
  close = rule(:approve, from: :gus, words: ["chair"])
  rules = rulebook([rule(:stall, from: :rex), rule(:decline), close])
  expect first_match(rules, from_gus) == 1
  expect first_match(rulebook([]), from_gus) is none
}

test "a rule is hidden by an earlier one that takes all of its mail" {
  rules = rulebook([
    rule(:approve, from: :gus),
    rule(:decline, from: :gus, words: ["bees"]),
    rule(:stall, words: ["bees", "roof"]),
    rule(:decline, from: :rex, words: ["roof"]),
    rule(:decline, words: ["roof", "cellar"]),
  ])

  expect [0, 1, 2, 3, 4].map(at => hidden_by(rules, at)) == [none, 0, none, 2, none]
}

fn warnings(first: [Rule]) -> List<Position?> {
  List.filled_by(first.size, at => hidden_by(rulebook(first), at))
}

test "a longer word or phrase is hidden by a shorter one, but not the other way round" {
  chair = rule(:approve, words: ["bees", "chair"])
  longer = rule(:decline, from: :gus, words: ["armCHAIRs", "no bees"])
  expect warnings([chair, longer]) == [none, 0]
  expect warnings([Rule { ..longer, sender: none }, chair]) == [none, none]
  expect warnings([Rule { ..chair, sender: :rex }, longer]) == [none, none]
  expect warnings([rule(:approve, words: ["café"]), rule(:stall, words: ["CAFÉS"])]) == [none, none]
}

test "a rule isn't said to be hidden if two earlier rules share out its mail" {
  (chair, bee) = (rule(:approve, words: ["chair"]), rule(:approve, words: ["bee"]))
  expect warnings([chair, bee, rule(:decline, words: ["chairs", "bees"])]) == [none, none, none]
}

test "the warning that a rule never runs doesn't name another that never runs" {
  chairs = rule(:decline, words: ["chairs"])
  expect warnings([rule(:approve, words: ["chair"]), chairs, chairs]) == [none, 0, 0]
}
