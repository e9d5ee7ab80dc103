import ../mail/helpers { rule, rulebook }
import ../mail/rules { Rule }
import ./helpers as story_helpers { play }

fn scene_on(day: Size, only: Rule) -> Scene {
  scene_after(play(List.filled(day + 1, rulebook([only]))))
}

test "the chairs arrive on Tuesday, and are gone once they're sold on Friday" {
  agreeable = rule(:approve, words: ["chair"])
  has_chairs = [0, 1, 3, 4].map(day => scene_on(day, agreeable).props.has(:chairs))
  expect has_chairs == [false, true, true, false]
}

test "each circle adds a committee, and its return trip adds to your inbox" {
  monday = scene_on(0, rule(:forward(:odile)))
  expect (monday.description(), monday.inbox) == ("Spotted: 4 committees.", 8)
}
