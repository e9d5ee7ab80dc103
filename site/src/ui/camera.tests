import test_tabs { BrowserTab, css, wait }
import ../screens/helpers { next_july_with, tab_on, trip_on }
import ../story/handover

with test_tabs

test "the day's mail flies from desk to desk, in order" {
  tab = tab_on(0)
  expect tab.texts(css(".caption > *")) == ["9:00", "The building to Gus"]
  wait(1s)
  expect tab.texts(css(".caption > *")) == ["9:04", "Gus to you", "Rule 5 · Approve"]
  expect tab.attribute(css(".trail"), "d") == "M505 330L330 165"
  expect tab.count(css(".sheet")) == 0
  wait(1s)
  expect tab.count(css(".sheet")) == 1
  wait(20s)
  expect tab.texts(css(".caption")) == ["Spotted: a committee."]
  expect tab.count(css(".sheet")) == 5 and tab.count(css(".envelope")) == 0
}

test "a day starts with what the last one left, and can be skipped and replayed" {
  tab = tab_on(1)
  expect tab.count(css("[data-prop=committee]")) == 1 and tab.count(css("[data-prop=chairs]")) == 0
  tab.click("Skip")
  expect tab.texts(css(".caption")) == ["Spotted: a committee, a great many chairs."]
  expect tab.count(css("[data-prop=chairs]")) == 1
  tab.click("Replay")
  expect tab.count(css("[data-prop=chairs]")) == 0
  wait(30s)
  expect tab.count(css("[data-prop=chairs]")) == 1
}

fn moody_faces(tab: BrowserTab) -> List<Int> {
  [tab.count(css("[data-mood=loyal]")), tab.count(css("[data-mood=fed_up]"))]
}

// Monday's one forward is to Noor, who begins at -2.
test "in the second year, faces show both moods, and change as the mail lands" {
  tab = next_july_with(trip_on(0, handover.first_draft))
  expect moody_faces(tab) == [1, 1]
  tab.click("Skip")
  expect moody_faces(tab) == [1, 2]
  expect tab.name_of(css(".building"))
    .ends_with("ducks. Noor looks fed up. Gus looks loyal. Rex looks fed up.")
}

test "in the first year, faces show no moods, whatever your rules have done" {
  expect moody_faces(tab_on(6)) == [0, 0]
}
