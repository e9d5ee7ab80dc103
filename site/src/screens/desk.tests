import test_tabs { css, open_tab }
import ../mail/helpers as mail_helpers { rule, rulebook }
import ../story/endings { Ending }
import ../story/handover { first_draft }
import ../vacation { Vacation }
import ./helpers { edit_rule, next_july_with }

with test_tabs

test "last week's mail shows which rule would handle it, and why" {
  tab = open_tab("/")
  expect tab.texts(css(".samples .stamp")) == [
    "Rule 2 · Forward to Noor", "Rule 5 · Approve", "Rule 5 · Approve", "Rule 4 · Stall",
    "Rule 3 · Decline", "Rule 3 · Decline", "Rule 1 · Approve",
  ]
  expect tab.texts(css(".samples mark")) == ["invoice", "Urgent", "Urgent"]
}

test "a rule can be dragged to another place, which is kept after a reload" {
  tab = open_tab("/")
  tab.drag(css(".condition", text: "From Gus"), css(".condition", text: "From Odile"))
  tab.reload()
  expect tab.texts(css(".condition"))[..2] == ["From Gus", "From Odile"]
  expect tab.texts(css(".samples .stamp"))[1] == "Rule 1 · Approve"
}

test "by keyboard, the focus follows a rule that's moved by its editor or by its handle" {
  tab = open_tab("/")
  tab.press_in("Edit rule 5", "enter")
  tab.type("Place in the list", "1")
  tab.press_in("Save rule", "enter")
  expect tab.is_focused("Edit rule 1")
  tab.press("shift+tab")
  for key in ["enter", "down", "enter"] { tab.press(key) }
  expect tab.texts(css(".condition"))[..2] == ["From Odile", "From Gus"]
  expect tab.is_focused("Move From Gus")
}

test "next July's desk has a memo about your ending, and new mail to try your rules on" {
  tab = next_july_with(Vacation(first_draft))
  expect tab.texts(css(".memo"))[0].starts_with("Your post was advertised for a year. The only")
  expect tab.texts(css(".samples b")) == [
    "Bernard: Envelopes", "Gus: Hinge", "Gus: Hinges", "Rex: Idea", "Wen: Mice",
    "0dile (personal): Kind regards", "Odile: Meetings",
  ]
  edit_rule(tab, 5)
  expect tab.texts(css(".preview")) == ["Of last week's mail, this would get 2: “Hinge”, “Hinges”."]
}

test "each ending has a memo of its own, and the first year has none" {
  expect Set.of(Ending.all.map(handover.memo)).size == 12
  tab = next_july_with(Vacation(first_draft), last_rules: rulebook([rule(:forward(:kit))]))
  expect tab.texts(css(".memo"))[0].starts_with("Kit ran Operations superbly")
  expect open_tab("/", browser: "new").count(css(".memo")) == 0
}
