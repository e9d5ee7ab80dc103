// The page as a whole, and what holds on every screen.
import test_tabs { BrowserTab, css, open_tab, wait }
import ./mail/rules { Position }
import ./screens/helpers {
  edit_rule, leave, next_july_with, open_rules, read_verdict, save_rule, sleep_through, tab_on,
  trip_on,
}
import ./story/handover { first_draft }
import ./vacation { Vacation }

with test_tabs

test "the week that README.md plays goes as it says" {
  set_time_limit(120s)
  tab = open_tab("/")
  leave(tab)
  tab.click("Read “Your chair”")
  expect tab.texts(css(".body"))[1].ends_with("I'll write tomorrow about a bulk discount.")
  expect tab.texts(css(".mail .stamp")) == ["Rule 5 · Approve"]
  tab.click("Look at your rules")
  edit_rule(tab, 5, verb: "Decline")
  save_rule(tab)
  sleep_through(tab, 0, 1)
  tab.click("Read “Your chair”")
  tab.click("Use today's signal")
  expect tab.texts(css(".body"))[3].contains("400 chairs")
  expect tab.texts(css(".mail .stamp, .news > *"))
    == ["Rule 5 · Approve", "Rule 5 · Decline", "Exactly one chair is bought", "+2"]
  sleep_through(tab, 1, 7)
  tab.click("Open Odile's letter")
  expect tab.texts(css("dialog .body"))[1].ends_with("best if you resigned. Will you?")
  expect tab.texts(css("dialog :is(.stamp, .automatic .body)"))
    == ["Rule 1 · Approve", "Absolutely. I was thinking the same."]
  tab.click("Close")
  expect tab.texts(css(".verdict h3, .score"))
    == ["Out of office", "Odile scored your week at −6. An offer takes +10."]
}

test "every screen of the first year fits a phone" {
  set_time_limit(120s)
  tab = open_tab("/")
  tab.resize(360, 740)
  tab.type("Your name", "Wwwwwwwwwwwwwwwwwwww")
  expect not tab.overflows_horizontally(css("html"))
  leave(tab)
  tab.click("Read “Wire”")
  expect not tab.overflows_horizontally(css("html"))
  sleep_through(tab, 0, 1)
  tab.click("Read “Thinking outside the clip”")
  sleep_through(tab, 1, 2)
  tab.click("Read “Thinking outside the clip”")
  expect not tab.overflows_horizontally(css(".newer"))
  sleep_through(tab, 2, 6)
  expect tab.count(css(".thread-row")) == 16 and not tab.overflows_horizontally(css("html"))
  sleep_through(tab, 6, 7)
  expect not tab.overflows_horizontally(css("html"))
  tab.click("Open Odile's letter")
  tab.click("Close")
  expect not tab.overflows_horizontally(css("html"))
}

test "every screen of the second year fits a phone, with all of its tabs in view" {
  set_time_limit(120s)
  tab = next_july_with(Vacation(first_draft))
  tab.resize(360, 740)
  expect not tab.overflows_horizontally(css("html"))
  leave(tab)
  expect not tab.overflows_horizontally(css("[role=tablist]"))
  tab.click("Who's who")
  expect not tab.overflows_horizontally(css("html"))
  sleep_through(tab, 0, 7)
  read_verdict(tab)
  expect not tab.overflows_horizontally(css("[role=tablist]"))
  tab.click("Who's who")
  expect not tab.overflows_horizontally(css("html"))
}

fn without_punctuation(text: Str) -> Text {
  text.replace(" ", "").replace(",", "").replace("(", "").replace(")", "")
}

// The tooltips that say something which isn't also written on the page.
fn only_for_a_mouse(tab: BrowserTab) -> List<Text> {
  written = tab.texts(css("main :is(button, p, li)")).map(it => without_punctuation(it))
  tipped = ":is([title], :has(> title)):not(head)"
  var missing = List<Text>()
  for number in 1..=tab.count(css(tipped)) {
    tip = tab.name_of(css(":nth-child({number} of {tipped})"))
    if not written.any(it => it.contains(without_punctuation(tip))) { missing.push(tip) }
  }

  missing
}

test "no screen says anything that takes a mouse to find out" {
  set_time_limit(120s)
  expect only_for_a_mouse(open_tab("/", browser: "desk")) == []
  tab = tab_on(6)
  expect only_for_a_mouse(tab) == []
  sleep_through(tab, 6, 7)
  for panel in 1..=3 {
    tab.click(css("[role=tab]:nth-child({panel})"))
    expect only_for_a_mouse(tab) == []
  }
}

type Start = desk | mail | rules
type TabCount = Int where 0 <= it <= 5

// Tab, some number of times, and then Enter. If that opens a rule, it's saved at `place`, or else
// canceled.
data Keys { tabs: TabCount, place: Position? }

test "whatever you press, you keep your place, and the focus follows a rule that you save" (
  start: Start,
  presses: [Keys; 6],
) {
  set_time_limit(120s)
  tab = open_tab("/")
  if start != :desk { leave(tab) }
  if start == :rules { open_rules(tab) }
  tab.focus(if start == :mail { "Read “Your chair”" } else { "Edit rule 1" })
  for Keys { tabs, place } in presses {
    for _ in 0..tabs { tab.press("tab") }

    // Tab may have left the page. A drag handle needs Chromium, so it has a test of its own.
    if tab.count(css(":focus:not(.sortable-handle)")) == 0 { continue }
    pressed = tab.name_of(css(":focus"))
    tab.press("enter")
    wait(1s)
    if pressed.starts_with("Edit rule") {
      if place is some(to) { tab.type("Place in the list", "{to + 1}") }
      tab.press_in(if place is none { "Cancel" } else { "Save rule" }, "enter")
      expect tab.is_focused(if place is some(to) { "Edit rule {to + 1}" } else { pressed })
    }

    expect tab.count(css(":focus:not(:disabled)")) == 1
  }
}

test "clicking about at random breaks nothing in the first year" {
  set_time_limit(120s)
  tab_on(each(1, 7)).run_random_steps(40)
}

test "clicking about at random breaks nothing in the second year" {
  set_time_limit(120s)
  next_july_with(trip_on(each(1, 7), first_draft)).run_random_steps(40)
}
