import ../mail/helpers { rule, rulebook }
import ../mail/rules { Action, Rule }
import ./office
import ./plots

// These weeks earn -9, 2, 10 and 30 with Odile.
const careless: List<Rule> = []
const agreeable: List<Rule> = [rule(:approve)]

const careful: List<Rule> = [
  rule(:decline, words: ["tell no one", "be honest"]),
  rule(:approve, words: ["repair", "invoice", "please"]),
  rule(:decline, words: ["bulk", "exciting"]),
]

const brilliant: List<Rule> = [
  rule(:decline, words: ["tell no one", "be honest", "entire"]),
  rule(:stall, from: :press),
  rule(:decline, words: ["400", "clyp", "tiny"]),
  rule(:approve),
]

// Plays a week by the same rules, with one more on top for Odile's letter.
fn ending_of(rules: [Rule], last_action: Action) -> Ending? {
  book = rulebook([rule(last_action, words: ["your future"])] + rules)
  post = office.run(plots.all, "Sam", List.filled(8, book)).post
  if post.messages.last()?.kind is some(:ending(it)) { it } else { none }
}

test "an offer is taken, bargained over, turned down or passed on" {
  expect ending_of(brilliant, :approve) == :corner_office
  expect ending_of(careful, :approve) == :promoted
  expect ending_of(careful, :stall) == :negotiated
  expect ending_of(careful, :decline) == :turned_down
  expect ending_of(careful, :forward(:odile)) == :turned_down
  expect ending_of(careful, :forward(:noor)) == :passed_on
}

test "so is a request to resign" {
  expect ending_of(careless, :approve) == :resigned
  expect ending_of(careless, :decline) == :refused
  expect ending_of(careless, :stall) == :pending
  expect ending_of(careless, :forward(:gus)) == :scapegoat
  expect ending_of(careless, :forward(:odile)) == :coup
}

test "a middling week changes nothing, and leaving it all to Kit promotes Kit" {
  expect ending_of(agreeable, :approve) == :unnoticed
  expect ending_of([rule(:forward(:kit))], :approve) == :outshone
}
