// The phone's list of threads, and its one thread and one change a day.
import test_tabs { BrowserTab, css, open_tab }
import ../story/helpers as story_helpers { all_week, play }
import ./helpers {
  edit_rule, fall_behind, leave, open_rules, save_rule, sleep_through, tab_on, trip_on,
  varied_weeks,
}

with test_tabs

test "the phone lists the day's threads, and which rules ran in each" {
  tab = tab_on(0)
  expect tab.texts(css(".subject"))
    == ["Your chair", "Quick favor", "Wire", "Thinking outside the clip", "Bees"]
  expect tab.texts(css(".count"))
    == ["3 messages", "3 messages", "6 messages", "3 messages", "1 message"]
  expect tab.texts(css(".thread-row .stamp")) == [
    "Rule 5 · Approve",
    "Rule 3 · Decline",
    "Rule 2 · Forward to Noor",
    "Circle · Stopped",
    "Rule 4 · Stall",
  ]
  expect tab.texts(css(".progress"))
    == ["More to come", "Settled", "Settled", "More to come", "More to come"]
  expect tab.count(css(".mail")) == 0
}

test "threads that had no mail today are listed under Earlier, with all of their mail" {
  tab = tab_on(0)
  expect not tab.is_visible("Earlier")
  sleep_through(tab, 0, 2)
  expect tab.texts(css(".phone :is(.subject, h2)")) == [
    "Thinking outside the clip", "Bees", "Server is warm", "Nine million clips",
    "Request for comment", "Morale", "Just a formality",
    "Earlier", "Your chair", "Quick favor", "Wire",
  ]
  expect tab.texts(css(".earlier ~ * .count")) == ["6 messages", "3 messages", "6 messages"]
  expect tab.texts(css(".earlier ~ * .stamp")) == [
    "Rule 5 · Approve", "Rule 5 · Approve", "Rule 3 · Decline",
    "Rule 2 · Forward to Noor", "Circle · Stopped",
  ]
}

// This goes by when each plot opens, and by the mail of the whole week.
test "the phone lists each thread that has begun, today's first, and no other" {
  set_time_limit(120s)
  (week, day) = (varied_weeks[each(0, 1, 2)], each(0..7))
  mail = play(all_week(week.rules), year: week.year)
  var todays = List<Text>(), earlier = List<Text>()
  for plot in week.year.plots().filter(it => it.opens.day <= day).sorted_by(it => it.opens) {
    so_far = mail.filter(it => it.subject == plot.subject and it.sent.day <= day)
    new = so_far.count(it => it.sent.day == day)
    if new > 0 {
      todays.extend([plot.subject, new.with_noun("message", "messages")])
    } else {
      earlier.extend([plot.subject, so_far.size.with_noun("message", "messages")])
    }
  }

  if not earlier.is_empty() { earlier.insert(0, "Earlier") }
  tab = week.open(trip_on(day, week.rules))
  expect tab.texts(css(".phone :is(.subject, .count, h2)")) == todays + earlier
}

fn readable(tab: BrowserTab) -> List<Text> { tab.texts(css(".thread-row:enabled .subject")) }

test "an earlier thread is the day's one thread, unless you've read it before" {
  tab = tab_on(2)
  tab.click("Read “Wire”")
  expect tab.count(css(".mail")) == 6
  tab.click("All threads")
  expect readable(tab) == ["Wire"] and tab.count(css(".thread-row")) == 10
  tab.reload()
  tab.click("All threads")
  expect readable(tab) == ["Wire"]
  sleep_through(tab, 2, 3)
  expect readable(tab).size == 12 and tab.count(css(".thread-row")) == 12
  tab.click("Read “Wire”")
  tab.click("All threads")
  expect readable(tab).size == 12
  tab.click("Read “Quick favor”")
  tab.click("All threads")
  expect readable(tab) == ["Quick favor", "Wire"]
}

test "only one thread can be read each day, even after a reload or in another tab" {
  tab = tab_on(0)
  other = open_tab("/")
  tab.click("Read “Bees”")
  tab.reload()
  tab.click("All threads")
  expect tab.is_disabled("Read “Wire”") and not tab.is_disabled("Read “Bees”")
  expect other.is_disabled("Read “Wire”")
  sleep_through(tab, 0, 1)
  expect not tab.is_disabled("Read “Your chair”")
}

test "a tab that has fallen behind can't read a second thread" {
  (tab, ahead) = (tab_on(0), open_tab("/", browser: "ahead"))
  leave(ahead)
  ahead.click("Read “Bees”")
  fall_behind(tab, ahead)
  tab.click("Read “Wire”")
  expect tab.count(css(".mail")) == 0 and tab.is_disabled("Read “Wire”")
}

test "one rule can be changed each day, and Undo frees the change" {
  tab = tab_on(0)
  expect tab.is_visible("Rules 1 to change")
  open_rules(tab)
  edit_rule(tab, 5, verb: "Decline")
  save_rule(tab)
  expect tab.is_visible("Rule 5 is today's change, and starts tomorrow.")
  expect tab.is_disabled("Edit rule 1") and not tab.is_disabled("Edit rule 5")
  tab.click("Undo")
  expect tab.texts(css(".effect"))[4] == "Approve Make it so."
  expect not tab.is_disabled("Edit rule 1")
}

test "two tabs that are both editing get one change between them" {
  tab = tab_on(0)
  other = open_tab("/")
  open_rules(tab)
  open_rules(other)
  edit_rule(other, 1, verb: "Stall")
  edit_rule(tab, 5, verb: "Decline")
  save_rule(tab)
  save_rule(other)
  expect other.is_visible("That rule can't be changed today.")
  expect other.texts(css(".effect b"))
    == ["Approve", "Forward to Noor", "Decline", "Stall", "Decline"]
}

test "moving a rule by keyboard leaves the focus on its Edit button" {
  tab = tab_on(0)
  open_rules(tab)
  tab.press_in("Edit rule 5", "enter")
  tab.type("Place in the list", "1")
  tab.press_in("Save rule", "enter")
  expect tab.is_focused("Edit rule 1")
}

test "turning from a thread to your rules by keyboard keeps the focus in the phone" {
  tab = tab_on(0)
  tab.press_in("Read “Wire”", "enter")
  tab.press_in("Look at your rules", "enter")
  expect tab.is_focused(css("[role=tabpanel]")) and tab.is_visible("Edit rule 1")
}
