// A thread that you've read stays on your phone.
import test_tabs { css, open_tab }
import ./helpers {
  allowances, downloads, edit_rule, fall_behind, go_on_to_next_july, leave, open_mail, open_rules,
  put_save, read_thread, read_verdict, save_in, save_rule, sleep_through, tab_after_reading, tab_on,
}

with test_tabs

test "a thread that you read on Monday is downloaded, and opens for free on Tuesday" {
  tab = tab_on(0)
  expect downloads(tab) == [] and not tab.is_visible("Downloaded")
  _ = read_thread(tab, "Quick favor")
  sleep_through(tab, 0, 1)
  expect tab.texts(css(".earlier ~ * .subject")) == ["Quick favor", "Wire"]
  expect downloads(tab) == ["Quick favor"] and tab.texts(css(".downloaded")) == ["Downloaded"]
  expect tab.attribute("Read “Quick favor”", "aria-description") == "Downloaded"
  expect tab.attribute("Read “Wire”", "aria-description") is none
  expect tab.texts(css(".phone .hint"))[0].ends_with("to read one. Downloads are free to open.")
  tab.click("Read “Quick favor”")
  expect tab.count(css(".mail")) == 3 and tab.count(css(".newer")) == 0
  expect tab.texts(css(".mail .stamp, .news .merit")) == ["Rule 3 · Decline", "+2"]
  expect allowances(tab) == ["1 to read", "1 to change"]
}

test "once the signal is used, you can go back and forth between downloads, and change a rule" {
  tab = tab_after_reading(["Quick favor"])
  expect ["Quick favor", "Wire", "Quick favor", "Wire"].map(it => read_thread(tab, it))
    == [3, 6, 3, 6]
  expect allowances(tab) == ["done", "1 to change"] and downloads(tab) == ["Quick favor", "Wire"]
  expect tab.is_disabled("Read “Bees”")
  expect tab.texts(css(".phone .hint"))[0].ends_with("tomorrow. Downloads are free to open.")
  open_rules(tab)
  edit_rule(tab, 5, verb: "Stall")
  save_rule(tab)
  expect allowances(tab) == ["done", "done"]
}

test "coming back from your rules shows the download that you were reading" {
  tab = tab_after_reading(["Quick favor"])
  _ = read_thread(tab, "Wire")
  tab.click("Read “Quick favor”")
  tab.click("Look at your rules")
  expect tab.is_visible("Mail done")
  open_mail(tab)
  expect tab.texts(css(".toolbar h2")) == ["Quick favor"]
}

test "downloads survive a reload" {
  tab = tab_after_reading(["Quick favor", "Wire"])
  tab.reload()
  expect downloads(tab) == ["Quick favor", "Wire"]
  expect (read_thread(tab, "Quick favor"), read_thread(tab, "Wire")) == (3, 6)
  expect allowances(tab) == ["1 to read", "1 to change"]
}

test "seven downloads all open on Sunday, the week ends as it did, and next July has none" {
  set_time_limit(120s)
  subjects: List<Text> = [
    "Quick favor",
    "Wire",
    "Request for comment",
    "Morale",
    "Just a formality",
    "Savings",
    "Payday",
  ]
  tab = tab_after_reading(subjects[..6])
  _ = read_thread(tab, "Payday")
  expect downloads(tab) == subjects
  expect subjects.map(it => read_thread(tab, it)) == [3, 6, 3, 4, 5, 4, 6]
  sleep_through(tab, 6, 7)
  read_verdict(tab)
  expect tab.texts(css(".verdict h3, .score"))
    == ["Out of office", "Odile scored your week at −5. An offer takes +10."]

  go_on_to_next_july(tab)
  leave(tab)
  expect downloads(tab) == []
  _ = read_thread(tab, "Routine matter")
  sleep_through(tab, 0, 2)
  tab.click("Read “Routine matter”")
  expect tab.count(css(".mail")) == 5 and tab.texts(css(".mail .shift")) == ["Noor: −2 to −3"]
  expect allowances(tab) == ["1 to read", "1 to change"]
  tab.click("Start over")
  tab.click(each("Replay this year", "Begin again from the first year"))
  leave(tab)
  expect tab.texts(css("h1")) == ["Monday the 12th"] and downloads(tab) == []
}

test "mail that has come since a download takes the day's signal, but only if you ask for it" {
  tab = tab_after_reading(["Your chair"])
  expect tab.texts(css(".subject"))[0] == "Your chair" and downloads(tab) == ["Your chair"]
  tab.click("Read “Your chair”")
  expect tab.count(css(".mail")) == 3 and tab.count(css(".news")) == 0
  expect tab.is_visible("3 newer messages aren't downloaded.")
  expect allowances(tab) == ["1 to read", "1 to change"]
  tab.press_in("Use today's signal", "enter")
  expect tab.count(css(".mail")) == 6 and tab.count(css(".newer")) == 0
  expect allowances(tab) == ["done", "1 to change"] and tab.is_focused(css("[role=tabpanel]"))
  sleep_through(tab, 1, 2)
  expect read_thread(tab, "Your chair") == 6 and allowances(tab) == ["1 to read", "1 to change"]
}

test "a download's newer mail can't be a second thread of the day, even from another tab" {
  (tab, other) = (tab_after_reading(["Your chair"]), open_tab("/"))
  tab.click("Read “Your chair”")
  expect read_thread(other, "Bees") == 3
  expect tab.is_disabled("No signal left today") and tab.count(css(".mail")) == 3
}

test "a tab that has fallen behind can't get newer mail with signal that's been used" {
  (tab, ahead) = (tab_after_reading(["Your chair"]), open_tab("/", browser: "ahead"))
  tab.click("Read “Your chair”")
  put_save(ahead, save_in(tab))
  _ = read_thread(ahead, "Bees")
  fall_behind(tab, ahead)
  tab.click("Use today's signal")
  expect tab.is_disabled("No signal left today") and tab.count(css(".mail")) == 3
}

test "an open download closes if another tab replays the week without it" {
  tab = tab_after_reading(["Quick favor"])
  tab.click("Read “Quick favor”")
  other = open_tab("/", browser: "other")
  leave(other)
  sleep_through(other, 0, 1)
  put_save(tab, save_in(other))
  expect tab.count(css(".toolbar")) == 0 and downloads(tab) == []
}

// The button for newer mail is drawn where the top of the first row was.
test "a double click on a download doesn't use the signal" {
  tab = tab_after_reading(["Your chair"])
  tab.resize(1280, 800)
  row = tab.bounding_box("Read “Your chair”")
  tab.point_at("Read “Your chair”", row.width - 70.0, 8.0)
  tab.double_click("Read “Your chair”")
  expect tab.count(css(".mail")) == 3 and allowances(tab) == ["1 to read", "1 to change"]
  tab.click("Use today's signal")
  expect tab.count(css(".mail")) == 6
}
