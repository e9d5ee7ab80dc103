// Two tabs on one saved week.
import test_tabs { BrowserTab, css, open_tab }
import ./screens/helpers {
  ahead_on, edit_rule, fall_behind, leave, save_rule, sleep_through, tab_on,
}

with test_tabs

fn start_again(tab: BrowserTab) {
  tab.click("Start over")
  tab.click("Start again")
}

test "leaving from a tab that's still at the desk doesn't cost you Monday evening" {
  tab = open_tab("/")
  fall_behind(tab, ahead_on(0))
  leave(tab)
  expect tab.texts(css("h1")) == ["Monday the 12th"]
  expect tab.is_visible("That wasn't done, since you've played on in another tab.")
}

test "a tab that has fallen behind doesn't spend today's reading on another day's thread" {
  tab = tab_on(0)
  fall_behind(tab, ahead_on(1))
  tab.click("Read “Wire”")
  expect tab.texts(css(".allowance")) == ["1 to read", "1 to change"]
}

test "a tab that has fallen behind doesn't write over a rule that has moved" {
  (tab, ahead) = (open_tab("/"), open_tab("/", browser: "ahead"))
  edit_rule(ahead, 5, place: 1)
  save_rule(ahead)
  fall_behind(tab, ahead)
  edit_rule(tab, 5, place: 1)
  save_rule(tab)
  expect tab.texts(css(".effect b"))
    == ["Approve", "Approve", "Forward to Noor", "Decline", "Stall"]
}

test "a tab that's been left at the desk can't change the name in mail that has been sent" {
  (tab, ahead) = (open_tab("/"), open_tab("/", browser: "ahead"))
  leave(ahead)
  ahead.click("Read “Quick favor”")
  fall_behind(tab, ahead)
  tab.paste("Your name", "Ada")
  tab.reload()
  expect tab.texts(css(".body"))[2].ends_with("Thank Sam for me.")
}

test "a rule that's written in a tab that had fallen behind can be saved at the second try" {
  (tab, ahead) = (open_tab("/"), open_tab("/", browser: "ahead"))
  ahead.type("Your name", "Ada")
  fall_behind(tab, ahead)
  edit_rule(tab, 1)
  tab.type("With the reply", "By all means.")
  save_rule(tab)
  save_rule(tab)
  expect tab.texts(css(".effect"))[0] == "Approve By all means."
  expect tab.value("Your name") == "Ada"
}

test "closing last week's letter doesn't give away this week's verdict" {
  set_time_limit(120s)
  tab = tab_on(7)
  tab.click("Open Odile's letter")
  fall_behind(tab, ahead_on(0))
  tab.click("Close")
  sleep_through(tab, 0, 7)
  expect tab.is_visible("Open Odile's letter")
}

test "agreeing to throw away one week doesn't throw away the next" {
  (tab, other) = (tab_on(2), open_tab("/"))
  tab.click("Start over")
  start_again(other)
  leave(other)
  tab.click("Start again")
  expect other.texts(css("h1")) == ["Monday the 12th"]
}

test "a rule that's open while another tab moves it doesn't write over a different one" {
  (tab, other) = (open_tab("/"), open_tab("/"))
  edit_rule(tab, 1)
  edit_rule(other, 5, place: 1)
  save_rule(other)
  save_rule(tab)
  expect other.texts(css(".condition"))[..2] == ["From Gus", "From Odile"]
  expect tab.is_visible("That rule has been moved or changed in another tab.")
  expect tab.value("With the reply") == "Absolutely. I was thinking the same."
}

test "two tabs at the desk can each rewrite a different rule at once" {
  (tab, other) = (open_tab("/"), open_tab("/"))
  edit_rule(tab, 1, verb: "Stall")
  edit_rule(other, 5, verb: "Decline")
  save_rule(other)
  save_rule(tab)
  expect other.texts(css(".effect b"))
    == ["Stall", "Forward to Noor", "Decline", "Stall", "Decline"]
}
