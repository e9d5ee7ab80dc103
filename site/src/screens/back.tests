import test_tabs { css, open_tab }
import ./helpers { edit_rule, leave, open_rules, read_verdict, save_rule, sleep_through, tab_on }

with test_tabs

test "the rules that you start with approve your own resignation" {
  set_time_limit(120s)
  tab = tab_on(7)
  tab.click("Open Odile's letter")
  expect tab.texts(css("dialog .stamp")) == ["Rule 1 · Approve"]
  expect tab.count(css(".verdict")) == 0
  tab.click("Close")
  expect tab.texts(css(".verdict h3")) == ["Out of office"]
  expect tab.texts(css(".result")) == ["Not promoted"]
  expect tab.texts(css(".nameplate > *")) == ["Sam", "Position vacant"]
  expect tab.texts(css(".score")) == ["Odile scored your week at −5. An offer takes +10."]
  tab.click("Copy my week")
  expect (tab.copied() else "").contains(
    "“Position vacant” on my door. Spotted: 2 committees, your chair on a magazine cover, bees"
  )
}

test "the last evening's change decides what becomes of Odile's letter" {
  set_time_limit(120s)
  tab = tab_on(6)
  open_rules(tab)
  edit_rule(tab, 1, verb: "Forward", to: "Odile · Managing Director")
  save_rule(tab)
  sleep_through(tab, 6, 7)
  read_verdict(tab)
  expect tab.texts(css(".result")) == ["Promoted"]
  expect tab.texts(css(".nameplate span")) == ["Acting Managing Director"]
  tab.click("Take another vacation")
  tab.click("Start again")
  expect tab.texts(css(".effect b"))[0] == "Forward to Odile"
}

test "an ending is kept, and counted once, and the next verdict is sealed again" {
  set_time_limit(120s)
  tab = tab_on(7)
  expect tab.is_visible("Endings (0 of 12)")
  read_verdict(tab)
  tab.reload()
  tab.click("Take another vacation")
  tab.click("Start again")
  leave(tab)
  sleep_through(tab, 0, 7)
  expect tab.count(css(".verdict")) == 0
  read_verdict(tab)
  tab.click("Endings (1 of 12)")
  expect tab.texts(css(".found b")) == ["Out of office"]
}

test "good rules win a promotion, even if Kit helps once" {
  set_time_limit(120s)
  tab = open_tab("/")
  tab.type("Your name", "Ada")
  edit_rule(tab, 1, from: "Anyone", words: ["tell no one", "be honest", "entire"], verb: "Decline")
  save_rule(tab)
  edit_rule(tab, 4, from: "Anyone", words: ["400"], verb: "Forward", to: "Kit · Intern")
  save_rule(tab)
  for number in [2, 3, 5] {
    edit_rule(tab, number, from: "Anyone", verb: "Approve")
    save_rule(tab)
  }

  leave(tab)
  sleep_through(tab, 0, 7)
  expect tab.texts(css("h1")) == ["Welcome back, Ada"]
  read_verdict(tab)

  // In the plots' order, they score 2, 2, 2, -1, 2, 2, 4, -2, 2, 2, 1, 3, 1, 2 and -2.
  expect tab.texts(css(".score"))
    == ["Odile scored your week at +20. An offer takes +10. Kit took the credit 1 time."]
  expect tab.texts(css(".result")) == ["Promoted"]
  expect tab.texts(css(".nameplate > *")) == ["Ada", "Head of Operations"]
  expect tab.texts(css(".building text")).has("CLYP")
  expect tab.count(css("[data-prop=alpaca], [data-prop=statue], [data-prop=hive]")) == 3
}

test "the counts and the pile on your desk agree with the inbox" {
  set_time_limit(120s)
  tab = tab_on(7)
  expect tab.is_visible("Inbox (27)") and tab.count(css(".sheet")) == 27
  expect tab.texts(css("[data-prop=committee] text")) == ["2"]
  expect tab.texts(css(".building text")).count(text => text == "zZ") == 7
}

test "Odile's letter is the last thread, and has a heading for each of its days" {
  set_time_limit(120s)
  tab = tab_on(7)
  tab.click("Open Odile's letter")
  expect tab.texts(css("dialog .day")) == ["Sunday the 18th", "Monday the 19th"]
  expect tab.is_disabled("Next")
}

test "the list of endings names the one that you've found, and hints at the others" {
  set_time_limit(120s)
  tab = tab_on(7)
  read_verdict(tab)
  tab.click("Endings (1 of 12)")
  expect tab.texts(css(".endings b")).join(" ") == "? ? ? ? ? ? ? Out of office ? ? ? ?"
  notes = tab.texts(css(".endings small"))
  expect Set.of(notes).size == 12 and notes[7] == "Position vacant"
  expect notes.first() == "Have a nearly perfect week."
  expect notes.last() == "Have a bad week, and ask who's really to blame."
}
