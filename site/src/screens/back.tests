import test_tabs { BrowserTab, css, open_tab }
import ./helpers { leave, sleep_through, tab_on }

with test_tabs

fn read_verdict(tab: BrowserTab) {
  tab.click("Open Odile's letter")
  tab.click("Close")
}

test "the rules that you start with approve your own resignation" {
  tab = tab_on(7)
  tab.click("Open Odile's letter")
  expect tab.texts(css("dialog .stamp")) == ["Rule 1 · Approve"]
  expect tab.count(css(".verdict")) == 0
  tab.click("Close")
  expect tab.texts(css(".verdict h3")) == ["Out of office"]
  expect tab.texts(css(".result")) == ["Not promoted"]
  expect tab.texts(css(".nameplate > *")) == ["Sam", "Position vacant"]
  expect tab.texts(css(".score")) == ["Odile scored your week at −5. An offer takes +10."]
  tab.click("Copy my week")
  expect (tab.copied() else "").contains(
    "“Position vacant” on my door. Spotted: 2 committees, your chair on a magazine cover, bees"
  )
}

test "the last evening's change decides what becomes of Odile's letter" {
  tab = tab_on(6)
  tab.click(css("[role=tab]:last-child"))
  tab.click("Edit rule 1")
  tab.click("Forward")
  tab.type("Forward it to", "Odile · Managing Director")
  tab.click("Save rule")
  sleep_through(tab, 6, 7)
  read_verdict(tab)
  expect tab.texts(css(".result")) == ["Promoted"]
  expect tab.texts(css(".nameplate span")) == ["Acting Managing Director"]
  tab.click("Take another vacation")
  tab.click("Start again")
  expect tab.texts(css(".effect b"))[0] == "Forward to Odile"
}

test "the inbox lists each message with its rule, and opens its thread" {
  tab = tab_on(7)
  expect tab.texts(css("tbody .opener b"))[..4] == ["Your chair", "Quick favor", "Wire", "Wire"]
  expect tab.texts(css("tbody .stamp"))[..4]
    == ["Rule 5 · Approve", "Rule 3 · Decline", "Rule 2 · Forward to Noor", "Circle · Stopped"]
  expect tab.texts(css("tbody time"))[..2] == ["Mon 12, 9:04", "Mon 12, 10:20"]
  tab.click(css("tbody .opener", showing: "May I please order one replacement?"))
  expect tab.is_visible("Four hundred chairs are delivered") and tab.is_disabled("Previous")
  tab.click("Next")
  expect tab.texts(css("dialog h2")) == ["Quick favor"]
}

test "an ending is kept, and counted once, and the next verdict is sealed again" {
  set_time_limit(120s)
  tab = tab_on(7)
  expect tab.is_visible("Endings (0 of 12)")
  read_verdict(tab)
  tab.reload()
  tab.click("Take another vacation")
  tab.click("Start again")
  leave(tab)
  sleep_through(tab, 0, 7)
  expect tab.count(css(".verdict")) == 0
  read_verdict(tab)
  tab.click("Endings (1 of 12)")
  expect tab.texts(css(".found b")) == ["Out of office"]
}
