import ../mail/helpers { rule, rulebook }
import ../mail/rules { Action, Rule }
import ./helpers as story_helpers { all_week, ending_of, play }

// These weeks earn -9, 2, 10 and 30 with Odile.
const careless: List<Rule> = []
const agreeable: List<Rule> = [rule(:approve)]

const careful: List<Rule> = [
  rule(:decline, words: ["tell no one", "be honest"]),
  rule(:approve, words: ["repair", "invoice", "please"]),
  rule(:decline, words: ["bulk", "exciting"]),
]

const brilliant: List<Rule> = [
  rule(:decline, words: ["tell no one", "be honest", "entire"]),
  rule(:stall, from: :press),
  rule(:decline, words: ["400", "clyp", "tiny"]),
  rule(:approve),
]

// Plays a week by the same rules, with one more on top for Odile's letter.
fn ending_after(rules: [Rule], last_action: Action) -> Ending? {
  ending_of(play(all_week(rulebook([rule(last_action, words: ["your future"])] + rules))))
}

test "an offer of promotion is taken, bargained over, turned down or passed on" {
  expect ending_after(brilliant, :approve) == :corner_office
  expect ending_after(careful, :approve) == :promoted
  expect ending_after(careful, :stall) == :negotiated
  expect ending_after(careful, :decline) == :turned_down
  expect ending_after(careful, :forward(:odile)) == :turned_down
  expect ending_after(careful, :forward(:noor)) == :passed_on
}

test "a request to resign is accepted, refused, put off, passed on or sent back" {
  expect ending_after(careless, :approve) == :resigned
  expect ending_after(careless, :decline) == :refused
  expect ending_after(careless, :stall) == :pending
  expect ending_after(careless, :forward(:gus)) == :scapegoat
  expect ending_after(careless, :forward(:odile)) == :coup
}

test "a middling week changes nothing, and leaving it all to Kit promotes Kit" {
  expect ending_after(agreeable, :approve) == :unnoticed
  expect ending_after([rule(:forward(:kit))], :approve) == :outshone
}
