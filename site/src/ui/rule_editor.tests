import test_tabs { css, open_tab }
import ../screens/helpers { add_word, edit_rule, save_rule }

with test_tabs

test "a rule's sender, words, action, reply and place can all be changed" {
  tab = open_tab("/")
  edit_rule(tab, 5, from: "Anyone")
  add_word(tab, "  BULK ")
  add_word(tab, "it’s an app")
  tab.click("Forward")
  tab.type("Forward it to", "Kit · Intern")
  tab.type("With the note", "Good practice for you.")
  tab.type("Place in the list", "1")
  expect tab.is_visible("Of last week's mail, this would get 2: “Hall lights”, “Idea”.")
  save_rule(tab)
  expect tab.texts(css(".condition"))[..2]
    == ["From anyone, mentioning “bulk” or “it's an app”", "From Odile"]
  expect tab.texts(css(".effect"))[0] == "Forward to Kit Good practice for you."
  expect tab.texts(css(".samples .stamp"))[1..3]
    == ["No rule · Out of office", "Rule 1 · Forward to Kit"]
}

test "canceling leaves the rule alone, and the next edit starts afresh" {
  tab = open_tab("/")
  edit_rule(tab, 1, verb: "Decline")
  tab.click("Cancel")
  expect tab.texts(css(".effect"))[0] == "Approve Absolutely. I was thinking the same."
  edit_rule(tab, 1)
  expect tab.attribute("Approve", "aria-pressed") == "true"
}

test "a new action brings its own reply, unless one has been typed" {
  tab = open_tab("/")
  edit_rule(tab, 1, verb: "Decline")
  expect tab.value("With the reply") == "Not on my watch."
  tab.type("With the reply", "Hmm.")
  tab.click("Stall")
  expect tab.value("With the reply") == "Hmm."
  tab.type("With the reply", "  ")
  save_rule(tab)
  expect tab.texts(css(".effect"))[0] == "Stall Let me sit with this."
}

test "a rule that can never run says so" {
  tab = open_tab("/")
  edit_rule(tab, 4)
  expect tab.count(css(".caution")) == 0
  tab.type("When mail is from", "Gus · Facilities")
  save_rule(tab)
  expect tab.texts(css(".caution")) == ["This never runs, since rule 4 gets its mail first."]
}

fn warnings_with(words: [Text]) -> List<Text> {
  tab = open_tab("/", browser: words.join(" "))
  edit_rule(tab, 5, words: words)
  save_rule(tab)
  tab.texts(css(".caution"))
}

test "a rule whose words all contain an earlier rule's says that it never runs" {
  expect warnings_with(["urgently"]) == ["This never runs, since rule 3 gets its mail first."]
  expect warnings_with(["urgently", "bees"]) == []
  expect warnings_with(["urge"]) == []
}

test "trying another action and coming back keeps the rule's own reply" {
  tab = open_tab("/")
  edit_rule(tab, 1, verb: "Decline")
  tab.click("Approve")
  expect tab.value("With the reply") == "Absolutely. I was thinking the same."
}

test "a click beside the dialog doesn't throw away what you've written, but Escape cancels" {
  tab = open_tab("/")
  edit_rule(tab, 1)
  tab.type("With the reply", "By all means.")
  tab.point_at(css("dialog[open]"), -30.0, 100.0)
  tab.pointer_down()
  tab.pointer_up()
  expect tab.count(css("dialog form")) == 1 and tab.value("With the reply") == "By all means."
  tab.press("escape")
  expect tab.count(css("dialog form")) == 0
}
