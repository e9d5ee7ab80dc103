import test_tabs { BrowserTab, css, open_tab }
import ../mail/helpers as mail_helpers { rule, rulebook }
import ../mail/rules { Rule }
import ../screens/helpers {
  edit_rule, leave, next_july_with, open_rules, put_save, save_in, save_rule, sleep_through, tab_on,
  trip_on,
}
import ../story/handover { first_draft }
import ../story/helpers as story_helpers { starting_with }

with test_tabs

test "a thread shows each message, its rule and the word that set the rule off" {
  tab = open_tab("/")
  tab.type("Your name", " Ada ")
  leave(tab)
  tab.click("Read “Quick favor”")
  expect tab.texts(css(".route"))
    == ["0dile (personal) to you", "Your rules to 0dile (personal)", "0dile (personal) to Odile"]
  expect tab.texts(css(".mail time")) == ["10:20", "10:20", "10:37"]
  expect tab.texts(css(".mail .stamp")) == ["Rule 3 · Decline"]
  expect tab.texts(css("mark")) == ["Urgent"]
  expect tab.texts(css(".body"))[2].ends_with(
    "“Nothing is as urgent as it seems.” I am going back to dentistry. Thank Ada for me."
  )
  expect tab.texts(css(".news .merit")) == ["+2"]
}

test "a message is explained by the rule that had its place on that day" {
  tab = tab_on(0)
  open_rules(tab)
  edit_rule(tab, 5, place: 1)
  save_rule(tab)
  sleep_through(tab, 0, 1)
  tab.click("Read “Your chair”")
  expect tab.texts(css(".mail footer > *"))
    == ["Rule 5 · Approve", "From Gus", "Rule 1 · Approve", "From Gus"]
}

test "a circle is shown where it stopped, and then as news" {
  tab = tab_on(0)
  tab.click("Read “Wire”")
  expect tab.texts(css(".route"))[2..]
    == ["Your rules to Noor", "Noor to Bernard", "Bernard to you", "Postmaster to Odile"]
  expect tab.is_visible("You had already had this message.")
  expect tab.is_visible("A working group is asked to define “wire”")
}

test "a request that's forwarded to its own writer comes back as a circle" {
  tab = open_tab("/")
  edit_rule(tab, 5, verb: "Forward", to: "Gus · Facilities")
  save_rule(tab)
  leave(tab)
  tab.click("Read “Your chair”")
  expect tab.texts(css(".route"))[1..4] == ["Gus to you", "Your rules to Gus", "Gus to you"]
  expect tab.texts(css(".mail .stamp")) == ["Rule 5 · Forward to Gus", "Circle · Stopped"]
  expect tab.texts(css(".mail:has(.circled) .body"))
    == ["Forwarded: I think this is my own message?"]
  expect tab.texts(css(".news > *"))
    == ["The Standing Committee on Seating is formed, and remains standing", "−1"]
}

// After a first year by the starting rules, in which Gus ends at +3 and Rex at -3.
fn second_monday(first_rule: Rule = first_draft[0]) -> BrowserTab {
  next_july_with(trip_on(0, starting_with([first_rule])))
}

fn gus_count(tab: BrowserTab) -> Text {
  tab.click("Who's who")
  tab.texts(css(".goodwill"))[2]
}

test "Gus has doubts about the worse answer, and follows the rule that you change" {
  tab = second_monday()
  expect tab.texts(css(".progress")) == ["Having doubts", "More to come", "Settled", "More to come"]
  open_rules(tab)
  edit_rule(tab, 5, verb: "Decline")
  save_rule(tab)
  sleep_through(tab, 0, 1)
  expect tab.texts(css(".progress"))[0] == "Settled" and not tab.is_visible("Having doubts")
  tab.click("Read “Seating audit”")
  expect tab.texts(css(".body"))[3].starts_with("Are you sure? I've been going about seating")
  expect tab.texts(css(".mail .stamp")) == ["Rule 5 · Approve", "Rule 5 · Decline"]
  expect tab.texts(css(".news > *")) == ["The floor stays where people can find it", "+2"]
  expect tab.texts(css(".mail .shift")) == ["Gus: +3 to +2"] and gus_count(tab) == "+2"
}

test "Gus follows the worse answer if your rule gives it again, and doesn't ask a third time" {
  tab = second_monday()
  sleep_through(tab, 0, 2)
  tab.click("Read “Seating audit”")
  expect tab.texts(css(".mail .stamp")) == ["Rule 5 · Approve", "Rule 5 · Approve"]
  expect tab.texts(css(".news > *")) == ["The ground floor is now a ball pit", "−3"]
  expect tab.count(css(".mail .shift")) == 0 and gus_count(tab) == "+3 Loyal"
}

test "when Gus asks twice, both answers say what they did to his count" {
  tab = next_july_with(trip_on(4, rulebook([rule(:decline, words: ["ducklings"])])))
  tab.click("Read “Ducklings”")
  expect tab.texts(css(".automatic .shift")) == ["Gus: +3 to +2", "Gus: +2 to +1"]
}

test "the thread shows that Rex took a stall as a yes, and his report doesn't say that you agreed" {
  tab = second_monday(rule(:stall, from: :rex))
  sleep_through(tab, 0, 1)
  tab.click("Read “Sonic identity”")
  expect tab.texts(css(".overruled")) == List.filled(2, "Rex was fed up, and took this as a yes.")
  expect tab.texts(css(".body")).last()
    == "No green light from Sam, so I brought my own. The critics say that it didn't hold together. The ice is ours to keep."
  expect tab.count(css(".mail .shift")) == 0
}

test "an approval says that it moved Rex's count, in the thread and as it flies" {
  tab = second_monday(rule(:approve, from: :rex))
  expect test_tabs.becomes_true(20s, () => tab.texts(css(".caption .shift")) == ["Rex: −3 to −2"])
  tab.click("Read “Sonic identity”")
  expect tab.texts(css(".automatic .shift")) == ["Rex: −3 to −2"]
  expect tab.count(css(".overruled")) == 0
}

test "a forward says what it cost you with whoever got it" {
  tab = second_monday()
  tab.click("Read “Routine matter”")
  expect tab.texts(css(".automatic .shift")) == ["Noor: −2 to −3"]
}

// By Wednesday, Rex has been stalled three times.
test "the first year's threads say nothing of goodwill" {
  tab = tab_on(4)
  tab.click("Read “Nine million clips”")
  expect tab.count(css(".shift, .overruled")) == 0 and tab.count(css(".automatic")) == 3
}

test "a thread that's open follows another tab's replay of the same evening" {
  tab = second_monday(rule(:decline, from: :rex))
  tab.click("Read “Sonic identity”")
  saved = save_in(tab)
  put_save(tab, saved.replace(`"decline","reply":"Noted."`, `"approve","reply":"Noted."`))
  expect tab.texts(css(".automatic .shift")) == ["Rex: −3 to −2"]
  expect tab.count(css(".overruled")) == 0
}
