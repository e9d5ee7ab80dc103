import test_tabs { css }
import ./helpers { read_verdict, tab_on }

with test_tabs

test "the story lists each headline with its score, and opens its thread" {
  set_time_limit(120s)
  tab = tab_on(7)
  tab.click("The story")
  expect tab.texts(css(".days .merit")).join(" ") == "+2 −1 −2 +1 +3 −2 −3 0 −1 −3 +4 −2 −2 +1"
  expect tab.texts(css(".days section:first-child .headline span"))
    == ["A fraudster reconsiders his life", "A working group is asked to define “wire”"]
  expect tab.texts(css(".days section:last-child > *"))
    == ["Still waiting for you", "Tiny gathering"]
  tab.click(css(".headline", showing: "The fire is allowed to stay"))
  expect tab.texts(css("dialog h2")) == ["Server is warm"]
}

test "a thread that's still waiting for you ends with your rules' stall, and has no news" {
  set_time_limit(120s)
  tab = tab_on(7)
  read_verdict(tab)
  tab.click(css(".days section:last-child .headline", text: "Tiny gathering"))
  expect tab.texts(css("dialog .day")).last() == "Sunday the 18th"
  expect tab.texts(css("dialog li:last-child :is(.route, time, .body)"))
    == ["Your rules to Rex", "11:34", "Let me sit with this."]
  expect tab.texts(css("dialog .stamp")) == ["Rule 4 · Stall"] and tab.count(css(".news")) == 0
}

// The running total goes 2, 1, -1, 0, 3, 1, -2, -2, -3, -6, -2, -4, -6, -5. So the chart runs from
// 13 down to -8, which is 21 points in 150 pixels.
test "the chart draws the running total against the score for a promotion" {
  set_time_limit(120s)
  tab = tab_on(7)
  tab.click("The story")
  expect (tab.attribute(css(".bar"), "y1"), tab.attribute(css(".zero"), "y1")) == ("21", "92")
  expect tab.count(css(".gazette circle")) == 14
  expect tab.attribute(css(".gazette circle:first-of-type"), "cy") == "78"
  expect tab.attribute(css(".gazette circle:last-of-type"), "cy") == "128"

  // The first report came at 10:37 on Monday, which is 157 of that day's 720 minutes.
  expect tab.attribute(css(".gazette circle:first-of-type"), "cx") == "3.12%"
}

test "each headline has the running total beside it" {
  set_time_limit(120s)
  tab = tab_on(7)
  tab.click("The story")
  expect tab.texts(css(".days .total")).map(it => it.replace("making ", "")).join(" ")
    == "+2 +1 −1 0 +3 +1 −2 −2 −3 −6 −2 −4 −6 −5"
}
