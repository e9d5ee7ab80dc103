import test_tabs { BrowserTab, css, open_tab }
import ../mail/helpers as mail_helpers { rule, rulebook }
import ../screens/helpers { next_july_with, save_in, tab_with, trip_on }
import ../story/handover { first_draft }
import ../vacation { Vacation }

with test_tabs

fn counts(tab: BrowserTab) -> Text {
  tab.texts(css(".directory li:has(.goodwill) :is(p b, .goodwill)")).join(" ")
}

test "at next July's desk, Who's who gives each count but Odile's, and names the moods" {
  expect counts(next_july_with(Vacation(first_draft)))
    == "Bernard 0 Noor −2 Gus +3 Loyal Wen −2 Rex −3 Fed up Kit 0"
}

// On Monday, Gus and Rex are each refused once.
test "the phone's Who's who has the counts after today's mail, and looking uses up nothing" {
  tab = next_july_with(trip_on(0, rulebook([rule(:decline)])))
  saved = save_in(tab)
  tab.click("Who's who")
  expect counts(tab) == "Bernard 0 Noor −2 Gus +2 Wen −2 Rex −3 Fed up Kit 0"
  expect tab.texts(css(".allowance")) == ["1 to read", "1 to change"]
  expect save_in(tab) == saved
}

// Bernard and Kit have three approvals each, Noor and Wen two and one, and Rex three.
test "Who's who has the counts on the second nineteenth" {
  set_time_limit(120s)
  tab = next_july_with(trip_on(7, rulebook([rule(:approve)])))
  tab.click("Who's who")
  expect counts(tab) == "Bernard +3 Loyal Noor 0 Gus +3 Loyal Wen −1 Rex 0 Kit +3 Loyal"
}

test "the first year shows no goodwill" {
  set_time_limit(120s)
  desk = open_tab("/", browser: "desk")
  expect desk.count(css(".directory li")) == 7 and counts(desk) == ""
  expect not tab_with(trip_on(each(6, 7), first_draft)).is_visible("Who's who")
}

test "next July has new notes on Gus and Wen, since the old ones would mislead" {
  notes = next_july_with(Vacation(first_draft)).texts(css(".directory p"))
  expect notes[1].ends_with("Sound on money. Forwards anything else to Noor.")
  expect notes[3].ends_with("not always in that order.") and notes[4].contains("Has found out")
}
