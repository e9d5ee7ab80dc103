// Going on from the first year to the second.
import test_tabs { css, open_tab }
import ./mail/helpers as mail_helpers { rule, rulebook }
import ./screens/helpers {
  edit_rule, fall_behind, go_on_to_next_july, leave, next_july_with, open_rules, put_save,
  read_verdict, save_in, save_rule, sleep_through, tab_on, tab_with, trip_on,
}

with test_tabs

const left_by_the_starting_rules = "Spotted: 2 committees, your chair on a magazine cover, bees, a modest fire, no coffee, a picket line, ducks."

test "next July comes after Odile's letter, with your rules, your name and what was left" {
  set_time_limit(120s)
  tab = tab_on(6)
  open_rules(tab)
  edit_rule(tab, 5, verb: "Stall")
  save_rule(tab)
  sleep_through(tab, 6, 7)
  expect not tab.is_visible("Next July")
  read_verdict(tab)
  go_on_to_next_july(tab)
  expect tab.texts(css(".effect b")) == ["Approve", "Forward to Noor", "Decline", "Stall", "Stall"]
  expect tab.value("Your name") == "Sam" and tab.is_disabled("Your name")
  expect tab.is_visible(left_by_the_starting_rules) and tab.count(css(".sheet")) == 0
  expect tab.count(css(".prop")) == 7 and tab.is_focused(css("h1"))
  desk = tab.screen()
  tab.reload()
  expect tab.screen() == desk
}

test "next July's phone has only that year's mail, and the office starts as it was left" {
  tab = next_july_with(trip_on(0, handover.first_draft))
  expect tab.texts(css("h1")) == ["Monday the 12th"]
  expect tab.texts(css(".subject"))
    == ["Seating audit", "Sonic identity", "Routine matter", "The bees in Finance"]
  expect tab.texts(css("[data-prop=committee] text")) == ["2"]

  // Rule 2 sends the fraudster's invoice in a circle.
  tab.click("Skip")
  expect tab.is_visible(left_by_the_starting_rules.replace("2 committees", "3 committees"))
}

test "the second year is scored from zero, and its ending offers no further July" {
  set_time_limit(120s)
  rules = rulebook([rule(:forward(:kit))])
  tab = next_july_with(trip_on(7, rules), last_rules: rules)
  expect tab.is_visible("Inbox (25)") and tab.count(css(".sheet")) == 25
  read_verdict(tab)
  expect tab.texts(css(".verdict h3, .score"))
    == ["One for you, I think", "Odile scored your week at −12. An offer takes +10."]
  expect tab.texts(css(".days .merit")) == List.filled(12, "−1")
  expect not tab.is_visible("Next July") and tab.is_visible("Take another vacation")
}

test "two years of the starting rules end in your resignation, at −13" {
  set_time_limit(120s)
  tab = tab_on(7)
  read_verdict(tab)
  go_on_to_next_july(tab)
  leave(tab)
  sleep_through(tab, 0, 7)
  expect tab.is_visible("Inbox (20)")
  read_verdict(tab)
  expect tab.texts(css(".verdict h3, .score"))
    == ["Out of office", "Odile scored your week at −13. An offer takes +10."]
  expect tab.texts(css(".days .merit")).join(" ") == "−1 −3 −3 0 −1 −1 0 −1 +3 −1 −3 −2"
  tab.click("Copy my week")
  expect tab.copied()
    == "Back on the Nineteenth: “Out of office”. I left five mail rules in charge, and came back to “Position vacant” on my door. Spotted: 5 committees, your chair on a magazine cover, bees, a modest fire, no coffee, a picket line, ducks, plastic balls, a goose, a slide, an airship."
}

test "a tab that has fallen behind can't go on to next July a second time" {
  set_time_limit(120s)
  (tab, ahead) = (tab_with(trip_on(7, handover.first_draft)), open_tab("/", browser: "ahead"))
  read_verdict(tab)
  put_save(ahead, save_in(tab))
  go_on_to_next_july(ahead)
  leave(ahead)
  fall_behind(tab, ahead)
  go_on_to_next_july(tab)
  expect tab.texts(css("h1")) == ["Monday the 12th"] and tab.is_visible("Read “Seating audit”")
}
