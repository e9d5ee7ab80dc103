// Weeks that an earlier build saved, and saves that are damaged or can't be written.
import test_tabs { BrowserTab, css, open_tab, wait }
import ./screens/helpers {
  ahead_on, downloads, edit_rule, fall_behind, go_on_to_next_july, leave, open_save, put_save,
  read_verdict, save_in, save_of, save_rule, sleep_through, tab_on, trip_on,
}
import ./story/handover

with test_tabs

// An earlier build saved this on a Tuesday evening, and went on to the score and ending below.
const old_save = [
  `{"vacation":{"first_rules":[`,
  `{"sender":"odile","words":[],"action":"approve","reply":"Absolutely. I was thinking the same."},`,
  `{"words":["invoice","contract"],"action":{"forward":"noor"},"reply":"One for you, I think."},`,
  `{"words":["urgent"],"action":"decline","reply":"Nothing is as urgent as it seems."},`,
  `{"sender":"rex","words":[],"action":"stall","reply":"Let me sit with this."},`,
  `{"sender":"gus","words":[],"action":"approve","reply":"Make it so."}],`,
  `"evenings":[{"read":2,"change":{"from":4,"to":0,"rule":`,
  `{"sender":"gus","words":[],"action":"stall","reply":"Let me sit with this."}}},{"read":4}]},`,
  `"name":"Ada","knows_ending":false,"endings_found":[]}`,
].join("")

test "a week that an earlier build saved still opens, and ends as it did" {
  set_time_limit(120s)
  tab = open_save(old_save)
  expect tab.texts(css("h1, .toolbar h2")) == ["Tuesday the 13th", "Bees"]
  sleep_through(tab, 1, 7)
  tab.click("Open Odile's letter")
  tab.click("Close")
  expect tab.texts(css(".verdict h3, .score"))
    == ["Out of office", "Odile scored your week at −4. An offer takes +10."]
  go_on_to_next_july(tab)
  expect tab.value("Your name") == "Ada" and tab.is_disabled("Your name")
}

test "the threads that you read under an earlier build count as downloaded" {
  (first_rules, _) = old_save.cut_text(`"evenings"`)
  tab = open_save(first_rules + `"evenings":[{"read":1},{"read":2},{}]}}`)
  expect downloads(tab) == ["Quick favor", "Wire"]
  tab.click("Read “Quick favor”")
  expect tab.count(css(".mail")) == 3
  tab.click("All threads")
  tab.click("Read “Wire”")
  expect tab.count(css(".mail")) == 6 and tab.is_visible("Mail 1 to read")
}

// An earlier build saved this on the second year's Tuesday. On Monday, "Routine matter" was read
// and rule 5 was made to decline.
const old_second_year = [
  `{"vacation":{"first_rules":[`,
  `{"sender":"odile","words":[],"action":"approve","reply":"Absolutely. I was thinking the same."},`,
  `{"words":["invoice","contract"],"action":{"forward":"noor"},"reply":"One for you, I think."},`,
  `{"words":["urgent"],"action":"decline","reply":"Nothing is as urgent as it seems."},`,
  `{"sender":"rex","words":[],"action":"stall","reply":"Let me sit with this."},`,
  `{"sender":"gus","words":[],"action":"approve","reply":"Make it so."}],`,
  `"evenings":[{"read":2,"change":{"from":4,"to":4,"rule":`,
  `{"sender":"gus","words":[],"action":"decline","reply":"Not on my watch."}}},{}]},`,
  `"name":"","knows_ending":false,"endings_found":["resigned"],"last_year":{"first_rules":[`,
  `{"sender":"odile","words":[],"action":"approve","reply":"Absolutely. I was thinking the same."},`,
  `{"words":["invoice","contract"],"action":{"forward":"noor"},"reply":"One for you, I think."},`,
  `{"words":["urgent"],"action":"decline","reply":"Nothing is as urgent as it seems."},`,
  `{"sender":"rex","words":[],"action":"stall","reply":"Let me sit with this."},`,
  `{"sender":"gus","words":[],"action":"approve","reply":"Make it so."}],`,
  `"evenings":[{},{},{},{},{},{},{},{}]}}`,
].join("")

test "a second year that an earlier build saved still opens, and ends as it did" {
  set_time_limit(120s)
  tab = open_save(old_second_year)
  expect tab.texts(css("h1")) == ["Tuesday the 13th"]
  expect downloads(tab) == ["Routine matter"]
  sleep_through(tab, 1, 7)
  expect tab.is_visible("Inbox (18)")
  read_verdict(tab)
  expect tab.texts(css(".verdict h3, .score"))
    == ["Out of office", "Odile scored your week at −6. An offer takes +10."]
}

test "a week can still be played when nothing can be saved" {
  tab = open_tab("/")
  tab.set_storage_full(true)
  leave(tab)
  sleep_through(tab, 0, 1)
  expect tab.texts(css("h1")) == ["Tuesday the 13th"]
  expect tab.is_visible("Your changes couldn't be saved on this device.")
}

const damage_notice = "Your saved week couldn't be read, so you're starting afresh."

fn damaged_tab(saved: Str = `{"vacation":`) -> BrowserTab {
  tab = open_save(saved)
  expect tab.is_visible(damage_notice)
  tab
}

test "a saved week that's been damaged starts you at your desk" {
  tab = tab_on(2)
  saved = save_in(tab)
  put_save(tab, saved.replace(`"noor"`, `"you"`))
  tab.reload()
  expect tab.texts(css("h1")) == ["Back on the Nineteenth"]
  expect tab.is_visible(damage_notice)
}

test "a second year whose first wasn't finished is a damaged save" {
  week = trip_on(3, handover.first_draft)
  expect open_save(save_of(week, last_year: week)).is_visible(damage_notice)
}

test "a week that's been cut off starts you afresh with a notice, until you leave" {
  tab = open_tab("/")
  starting_rules = tab.texts(css(".wording"))
  edit_rule(tab, 5, place: 1)
  save_rule(tab)
  leave(tab)
  sleep_through(tab, 0, 2)
  saved = save_in(tab)
  put_save(tab, saved.first_bytes(saved.size / 2), is_heard: false)
  tab.reload()
  expect tab.is_visible(damage_notice) and tab.texts(css(".wording")) == starting_rules
  leave(tab)
  expect not tab.is_visible(damage_notice)
  tab.reload()
  expect tab.texts(css("h1")) == ["Monday the 12th"] and not tab.is_visible(damage_notice)
}

test "a first visit has no notice of a damaged save" {
  tab = open_tab("/")
  expect not tab.is_visible(damage_notice)
  tab.reload()
  expect not tab.is_visible(damage_notice)
}

test "the notice of a damaged save outlasts time, a reload and a rule that isn't saved" {
  tab = damaged_tab(each("", "null", `{}`, `{"vacation":{"first_rules":[],"evenings":[]}}`))
  wait(1h)
  expect tab.is_visible(damage_notice)
  tab.reload()
  edit_rule(tab, 1)
  tab.click("Cancel")
  expect tab.is_visible(damage_notice)
}

test "the notice of a damaged save doesn't come back once you've dismissed it" {
  tab = damaged_tab()
  tab.click(each("OK", "Dismiss"))
  wait(1s)
  expect not tab.is_visible(damage_notice)
  tab.reload()
  expect not tab.is_visible(damage_notice) and tab.is_visible("Leave for the beach")
}

test "the notice of a damaged save goes when another tab saves" {
  (tab, other) = (damaged_tab(), open_tab("/"))
  other.type("Your name", "Ada")
  wait(1s)
  expect not tab.is_visible(damage_notice) and not other.is_visible(damage_notice)
}

test "dismissing a damaged save in a tab that has fallen behind doesn't throw away a newer week" {
  tab = damaged_tab()
  fall_behind(tab, ahead_on(1))
  tab.click("OK")
  tab.reload()
  expect tab.texts(css("h1")) == ["Tuesday the 13th"]
}

test "when nothing can be saved, the notice of a damaged save stays until it's dismissed" {
  tab = damaged_tab()
  tab.set_storage_full(true)
  leave(tab)
  expect tab.is_visible(damage_notice)
  tab.click("OK")
  wait(1s)
  expect not tab.is_visible(damage_notice) and tab.texts(css("h1")) == ["Monday the 12th"]
}
