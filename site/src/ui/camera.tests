import test_tabs { css, wait }
import ../screens/helpers { tab_on }

with test_tabs

test "the day's mail flies from desk to desk, in order" {
  tab = tab_on(0)
  expect tab.texts(css(".caption > *")) == ["9:00", "The building to Gus"]
  wait(1s)
  expect tab.texts(css(".caption > *")) == ["9:04", "Gus to you", "Rule 5 · Approve"]
  expect tab.attribute(css(".trail"), "d") == "M505 330L330 165"
  expect tab.count(css(".sheet")) == 0
  wait(1s)
  expect tab.count(css(".sheet")) == 1
  wait(20s)
  expect tab.texts(css(".caption")) == ["Spotted: a committee."]
  expect tab.count(css(".sheet")) == 5 and tab.count(css(".envelope")) == 0
}

test "a day starts with what the last one left, and can be skipped and replayed" {
  tab = tab_on(1)
  expect tab.count(css("[data-prop=committee]")) == 1 and tab.count(css("[data-prop=chairs]")) == 0
  tab.click("Skip")
  expect tab.texts(css(".caption")) == ["Spotted: a committee, a great many chairs."]
  expect tab.count(css("[data-prop=chairs]")) == 1
  tab.click("Replay")
  expect tab.count(css("[data-prop=chairs]")) == 0
  wait(30s)
  expect tab.count(css("[data-prop=chairs]")) == 1
}
