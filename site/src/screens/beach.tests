// Sleeping from one evening to the next.
import test_tabs { css, wait }
import ./helpers { edit_rule, open_rules, save_rule, sleep_through, tab_on }

with test_tabs

test "a change handles tomorrow's mail, and yesterday's still shows the old rule" {
  tab = tab_on(0)
  open_rules(tab)
  edit_rule(tab, 5, verb: "Decline")
  save_rule(tab)
  sleep_through(tab, 0, 1)
  tab.click("Read “Your chair”")
  expect tab.texts(css(".mail .stamp")) == ["Rule 5 · Approve", "Rule 5 · Decline"]
  expect tab.is_visible("Exactly one chair is bought")
}

test "an impatient second click doesn't skip a day" {
  tab = tab_on(0)
  tab.click("Sleep until Tuesday")
  tab.press_in("Sleep until Wednesday", "enter")
  wait(2s)
  expect tab.texts(css("h1")) == ["Tuesday the 13th"]
}

test "each day's mail is stamped by the rules that the phone showed the night before" {
  tab = tab_on(0)
  open_rules(tab)
  edit_rule(tab, 5, from: "Anyone", place: 1)
  save_rule(tab)
  edit_rule(tab, 1, verb: "Stall")
  save_rule(tab)
  shown = tab.texts(css(".wording"))
  expect tab.texts(css(".effect b")) == ["Stall", "Approve", "Forward to Noor", "Decline", "Stall"]
  tab.reload()
  sleep_through(tab, 0, 1)
  expect tab.texts(css(".thread-row:not(.earlier ~ *) .stamp")) == List.filled(4, "Rule 1 · Stall")
  open_rules(tab)
  expect tab.texts(css(".wording")) == shown
}
