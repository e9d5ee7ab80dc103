import test_tabs { css, open_tab }

with test_tabs

test "last week's mail shows which rule would handle it, and why" {
  tab = open_tab("/")
  expect tab.texts(css(".samples .stamp")) == [
    "Rule 2 · Forward to Noor", "Rule 5 · Approve", "Rule 5 · Approve", "Rule 4 · Stall",
    "Rule 3 · Decline", "Rule 3 · Decline", "Rule 1 · Approve",
  ]
  expect tab.texts(css(".samples mark")) == ["invoice", "Urgent", "Urgent"]
}

test "a rule can be dragged to another place, which is kept after a reload" {
  tab = open_tab("/")
  tab.drag(css(".condition", text: "From Gus"), css(".condition", text: "From Odile"))
  tab.reload()
  expect tab.texts(css(".condition"))[..2] == ["From Gus", "From Odile"]
  expect tab.texts(css(".samples .stamp"))[1] == "Rule 1 · Approve"
}
