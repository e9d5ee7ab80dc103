import test_tabs { css, open_tab }

with test_tabs

test "last week's mail shows which rule would handle it, and why" {
  tab = open_tab("/")
  expect tab.texts(css(".samples .stamp")) == [
    "Rule 2 · Forward to Noor", "Rule 5 · Approve", "Rule 5 · Approve", "Rule 4 · Stall",
    "Rule 3 · Decline", "Rule 3 · Decline", "Rule 1 · Approve",
  ]
  expect tab.texts(css(".samples mark")) == ["invoice", "Urgent", "Urgent"]
}

test "a rule can be dragged to another place, which is kept after a reload" {
  tab = open_tab("/")
  tab.drag(css(".condition", text: "From Gus"), css(".condition", text: "From Odile"))
  tab.reload()
  expect tab.texts(css(".condition"))[..2] == ["From Gus", "From Odile"]
  expect tab.texts(css(".samples .stamp"))[1] == "Rule 1 · Approve"
}

test "by keyboard, the focus follows a rule that's moved by its editor or by its handle" {
  tab = open_tab("/")
  tab.press_in("Edit rule 5", "enter")
  tab.type("Place in the list", "1")
  tab.press_in("Save rule", "enter")
  expect tab.is_focused("Edit rule 1")
  tab.press("shift+tab")
  for key in ["enter", "down", "enter"] { tab.press(key) }
  expect tab.texts(css(".condition"))[..2] == ["From Odile", "From Gus"]
  expect tab.is_focused("Move From Gus")
}
