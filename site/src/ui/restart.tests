import test_tabs { BrowserTab, css, open_tab }
import ../screens/helpers {
  edit_rule, go_on_to_next_july, leave, next_july_with, open_rules, read_verdict, save_rule,
  sleep_through, tab_on, tab_with, trip_on,
}
import ../story/handover { first_draft }

with test_tabs

test "starting over asks first, and keeps the rules as they stand" {
  tab = tab_on(1)
  open_rules(tab)
  edit_rule(tab, 5, verb: "Decline")
  save_rule(tab)
  tab.click("Start over")
  tab.click("Cancel")
  expect tab.texts(css("h1")) == ["Tuesday the 13th"]
  tab.click("Start over")
  tab.click("Start again")
  expect tab.is_visible("Leave for the beach")
  expect tab.texts(css(".effect b"))[4] == "Decline"
}

// Goes on from the starting rules to the second year's Wednesday, and has rule 5 stall.
fn second_wednesday() -> BrowserTab {
  tab = tab_with(trip_on(7, first_draft))
  read_verdict(tab)
  go_on_to_next_july(tab)
  leave(tab)
  sleep_through(tab, 0, 2)
  open_rules(tab)
  edit_rule(tab, 5, verb: "Stall")
  save_rule(tab)
  tab.click("Start over")
  tab
}

fn expect_rules_and_endings(tab: BrowserTab) {
  expect tab.texts(css(".effect b")) == ["Approve", "Forward to Noor", "Decline", "Stall", "Stall"]
  leave(tab)
  sleep_through(tab, 0, 7)
  expect tab.is_visible("Open Odile's letter") and tab.is_visible("Endings (1 of 12)")
}

test "replaying the second year starts from what the first one left" {
  set_time_limit(120s)
  tab = second_wednesday()
  tab.click("Replay this year")
  expect tab.is_disabled("Your name") and tab.count(css(".prop")) == 7
  expect tab.texts(css("[data-prop=committee] text")) == ["2"]
  expect tab.texts(css(".goodwill")) == ["0", "−2", "+3 Loyal", "−2", "−3 Fed up", "0"]
  expect tab.texts(css(".memo"))[0].starts_with("Your post was advertised")
  expect_rules_and_endings(tab)
}

test "beginning again from the first year forgets both years" {
  set_time_limit(120s)
  tab = second_wednesday()
  tab.click("Begin again from the first year")
  tab.type("Your name", "Ada")
  tab.reload()
  expect tab.value("Your name") == "Ada" and tab.count(css(".prop, .memo, .goodwill")) == 0
  expect_rules_and_endings(tab)
}

test "canceling a second year's Start over changes nothing, even after an earlier answer" {
  tab = next_july_with(trip_on(2, first_draft))
  tab.click("Start over")
  tab.click("Replay this year")
  leave(tab)
  tab.press_in("Start over", "enter")
  tab.press(each("enter", "escape"))
  expect tab.texts(css("h1")) == ["Monday the 12th"] and tab.is_focused("Start over")
}

test "starting a second year over doesn't throw away another tab's next week" {
  (tab, other) = (next_july_with(trip_on(2, first_draft)), open_tab("/"))
  tab.click("Start over")
  other.click("Start over")
  other.click("Replay this year")
  leave(other)
  tab.click(each("Replay this year", "Begin again from the first year"))
  expect other.is_visible("Read “Seating audit”")
  expect tab.is_visible("That wasn't done, since you've played on in another tab.")
}
