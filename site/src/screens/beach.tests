import test_tabs { BrowserTab, css, open_tab, wait }
import ./helpers {
  edit_rule, fall_behind, leave, open_mail, open_rules, save_rule, sleep_through, tab_on,
}

with test_tabs

test "the phone lists the day's threads, and which rules ran in each" {
  tab = tab_on(0)
  expect tab.texts(css(".subject"))
    == ["Your chair", "Quick favor", "Wire", "Thinking outside the clip", "Bees"]
  expect tab.texts(css(".count"))
    == ["3 messages", "3 messages", "6 messages", "3 messages", "1 message"]
  expect tab.texts(css(".thread-row .stamp")) == [
    "Rule 5 · Approve",
    "Rule 3 · Decline",
    "Rule 2 · Forward to Noor",
    "Circle · Stopped",
    "Rule 4 · Stall",
  ]
  expect tab.texts(css(".progress"))
    == ["More to come", "Settled", "Settled", "More to come", "More to come"]
  expect tab.count(css(".mail")) == 0
}

test "threads that had no mail today are listed under Earlier, with all of their mail" {
  tab = tab_on(0)
  expect not tab.is_visible("Earlier")
  sleep_through(tab, 0, 2)
  expect tab.texts(css(".phone :is(.subject, h2)")) == [
    "Thinking outside the clip", "Bees", "Server is warm", "Nine million clips",
    "Request for comment", "Morale", "Just a formality",
    "Earlier", "Your chair", "Quick favor", "Wire",
  ]
  expect tab.texts(css(".earlier ~ * .count")) == ["6 messages", "3 messages", "6 messages"]
  expect tab.texts(css(".earlier ~ * .stamp")) == [
    "Rule 5 · Approve", "Rule 5 · Approve", "Rule 3 · Decline",
    "Rule 2 · Forward to Noor", "Circle · Stopped",
  ]
}

fn readable(tab: BrowserTab) -> List<Text> { tab.texts(css(".thread-row:enabled .subject")) }

test "an earlier thread is the day's one thread, unless you've read it before" {
  tab = tab_on(2)
  tab.click("Read “Wire”")
  expect tab.count(css(".mail")) == 6
  tab.click("All threads")
  expect readable(tab) == ["Wire"] and tab.count(css(".thread-row")) == 10
  tab.reload()
  tab.click("All threads")
  expect readable(tab) == ["Wire"]
  sleep_through(tab, 2, 3)
  expect readable(tab).size == 12 and tab.count(css(".thread-row")) == 12
  tab.click("Read “Wire”")
  tab.click("All threads")
  expect readable(tab).size == 12
  tab.click("Read “Quick favor”")
  tab.click("All threads")
  expect readable(tab) == ["Quick favor", "Wire"]
}

test "a rule is tried on an earlier thread that you've read" {
  tab = tab_on(2)
  tab.click("Read “Wire”")
  tab.click("Look at your rules")
  edit_rule(tab, 2)
  expect tab.texts(css(".preview"))[0].ends_with("this would get 1: “Wire”.")
}

test "a thread shows each message, its rule and the word that set the rule off" {
  tab = open_tab("/")
  tab.type("Your name", " Ada ")
  leave(tab)
  tab.click("Read “Quick favor”")
  expect tab.texts(css(".route"))
    == ["0dile (personal) to you", "Your rules to 0dile (personal)", "0dile (personal) to Odile"]
  expect tab.texts(css(".mail time")) == ["10:20", "10:20", "10:37"]
  expect tab.texts(css(".mail .stamp")) == ["Rule 3 · Decline"]
  expect tab.texts(css("mark")) == ["Urgent"]
  expect tab.texts(css(".body"))[2].ends_with(
    "“Nothing is as urgent as it seems.” I am going back to dentistry. Thank Ada for me."
  )
  expect tab.texts(css(".news .merit")) == ["+2"]
}

test "a circle is shown where it stopped, and then as news" {
  tab = tab_on(0)
  tab.click("Read “Wire”")
  expect tab.texts(css(".route"))[2..]
    == ["Your rules to Noor", "Noor to Bernard", "Bernard to you", "Postmaster to Odile"]
  expect tab.is_visible("You had already had this message.")
  expect tab.is_visible("A working group is asked to define “wire”")
}

test "a request that's forwarded to its own writer comes back as a circle" {
  tab = open_tab("/")
  edit_rule(tab, 5, verb: "Forward", to: "Gus · Facilities")
  save_rule(tab)
  leave(tab)
  tab.click("Read “Your chair”")
  expect tab.texts(css(".route"))[1..4] == ["Gus to you", "Your rules to Gus", "Gus to you"]
  expect tab.texts(css(".mail .stamp")) == ["Rule 5 · Forward to Gus", "Circle · Stopped"]
  expect tab.texts(css(".mail:has(.circled) .body"))
    == ["Forwarded: I think this is my own message?"]
  expect tab.texts(css(".news > *"))
    == ["The Standing Committee on Seating is formed, and remains standing", "−1"]
}

test "only one thread can be read each day, even after a reload or in another tab" {
  tab = tab_on(0)
  other = open_tab("/")
  tab.click("Read “Bees”")
  tab.reload()
  tab.click("All threads")
  expect tab.is_disabled("Read “Wire”") and not tab.is_disabled("Read “Bees”")
  expect other.is_disabled("Read “Wire”")
  sleep_through(tab, 0, 1)
  expect not tab.is_disabled("Read “Your chair”")
}

test "one rule can be changed each day, and Undo frees the change" {
  tab = tab_on(0)
  expect tab.is_visible("Rules 1 to change")
  open_rules(tab)
  edit_rule(tab, 5, verb: "Decline")
  save_rule(tab)
  expect tab.is_visible("Rule 5 is today's change, and starts tomorrow.")
  expect tab.is_disabled("Edit rule 1") and not tab.is_disabled("Edit rule 5")
  tab.click("Undo")
  expect tab.texts(css(".effect"))[4] == "Approve Make it so."
  expect not tab.is_disabled("Edit rule 1")
}

test "a change handles tomorrow's mail, and yesterday's still shows the old rule" {
  tab = tab_on(0)
  open_rules(tab)
  edit_rule(tab, 5, verb: "Decline")
  save_rule(tab)
  sleep_through(tab, 0, 1)
  tab.click("Read “Your chair”")
  expect tab.texts(css(".mail .stamp")) == ["Rule 5 · Approve", "Rule 5 · Decline"]
  expect tab.is_visible("Exactly one chair is bought")
}

test "two tabs that are both editing get one change between them" {
  tab = tab_on(0)
  other = open_tab("/")
  open_rules(tab)
  open_rules(other)
  edit_rule(other, 1, verb: "Stall")
  edit_rule(tab, 5, verb: "Decline")
  save_rule(tab)
  save_rule(other)
  expect other.is_visible("That rule can't be changed today.")
  expect other.texts(css(".effect b"))
    == ["Approve", "Forward to Noor", "Decline", "Stall", "Decline"]
}

test "an impatient second click doesn't skip a day" {
  tab = tab_on(0)
  tab.click("Sleep until Tuesday")
  tab.press_in("Sleep until Wednesday", "enter")
  wait(2s)
  expect tab.texts(css("h1")) == ["Tuesday the 13th"]
}

test "starting over asks first, and keeps the rules as they stand" {
  tab = tab_on(1)
  open_rules(tab)
  edit_rule(tab, 5, verb: "Decline")
  save_rule(tab)
  tab.click("Start over")
  tab.click("Cancel")
  expect tab.texts(css("h1")) == ["Tuesday the 13th"]
  tab.click("Start over")
  tab.click("Start again")
  expect tab.is_visible("Leave for the beach")
  expect tab.texts(css(".effect b"))[4] == "Decline"
}

test "a message is explained by the rule that had its place on that day" {
  tab = tab_on(0)
  open_rules(tab)
  edit_rule(tab, 5, place: 1)
  save_rule(tab)
  sleep_through(tab, 0, 1)
  tab.click("Read “Your chair”")
  expect tab.texts(css(".mail footer > *"))
    == ["Rule 5 · Approve", "From Gus", "Rule 1 · Approve", "From Gus"]
}

test "a rule is tried only on the mail to you in the thread that you've read" {
  tab = tab_on(1)
  open_rules(tab)
  edit_rule(tab, 5)
  expect tab.count(css(".preview")) == 0
  tab.click("Cancel")
  open_mail(tab)
  tab.click("Read “Your chair”")
  tab.click("Look at your rules")
  edit_rule(tab, 5)
  expect tab.texts(css(".preview"))[0]
    .ends_with("would get 2: “Your chair” (Mon 9:04), “Your chair” (Tue 11:33).")
}

test "a tab that has fallen behind can't read a second thread" {
  (tab, ahead) = (tab_on(0), open_tab("/", browser: "ahead"))
  leave(ahead)
  ahead.click("Read “Bees”")
  fall_behind(tab, ahead)
  tab.click("Read “Wire”")
  expect tab.count(css(".mail")) == 0 and tab.is_disabled("Read “Wire”")
}

test "a tab that's been left at the desk can't change the name in mail that has been sent" {
  (tab, ahead) = (open_tab("/"), open_tab("/", browser: "ahead"))
  leave(ahead)
  ahead.click("Read “Quick favor”")
  fall_behind(tab, ahead)
  tab.paste("Your name", "Ada")
  tab.reload()
  expect tab.texts(css(".body"))[2].ends_with("Thank Sam for me.")
}

test "each day's mail is stamped by the rules that the phone showed the night before" {
  tab = tab_on(0)
  open_rules(tab)
  edit_rule(tab, 5, from: "Anyone", place: 1)
  save_rule(tab)
  edit_rule(tab, 1, verb: "Stall")
  save_rule(tab)
  shown = tab.texts(css(".wording"))
  expect tab.texts(css(".effect b")) == ["Stall", "Approve", "Forward to Noor", "Decline", "Stall"]
  tab.reload()
  sleep_through(tab, 0, 1)
  expect tab.texts(css(".thread-row:not(.earlier ~ *) .stamp")) == List.filled(4, "Rule 1 · Stall")
  open_rules(tab)
  expect tab.texts(css(".wording")) == shown
}

test "moving a rule by keyboard leaves the focus on its Edit button" {
  tab = tab_on(0)
  open_rules(tab)
  tab.press_in("Edit rule 5", "enter")
  tab.type("Place in the list", "1")
  tab.press_in("Save rule", "enter")
  expect tab.is_focused("Edit rule 1")
}

test "turning from a thread to your rules by keyboard keeps the focus in the phone" {
  tab = tab_on(0)
  tab.press_in("Read “Wire”", "enter")
  tab.press_in("Look at your rules", "enter")
  expect tab.is_focused(css("[role=tabpanel]")) and tab.is_visible("Edit rule 1")
}
