// The rule editor's line about the mail that a rule would get.
import test_tabs { BrowserTab, css, open_tab, wait }
import ../mail/helpers as mail_helpers { rule }
import ../mail/week { clock, weekday }
import ../screens/helpers {
  edit_rule, open_mail, open_rules, read_thread, sleep_through, tab_after_reading, tab_on, tab_with,
  trip_on, varied_weeks, word_field,
}
import ../story/helpers as story_helpers { all_week, play, starting_with }
import ../vacation { Vacation }

with test_tabs

test "last week's mail is named by its subjects alone" {
  tab = open_tab("/")
  edit_rule(tab, 5)
  expect tab.texts(css(".preview"))
    == ["Of last week's mail, this would get 2: “Hall light”, “Hall lights”."]
}

const tried = "Of the mail to you that you've downloaded, this would get"

// Gus doesn't write to you about the bees until Tuesday.
test "there's no line about trying a rule until you've downloaded some mail to you" {
  tab = if each(true, false) { tab_on(0) } else { tab_after_reading(["Bees"]) }
  open_rules(tab)
  edit_rule(tab, 1, from: "Anyone")
  expect tab.count(css(".preview")) == 0
}

test "a rule is tried on the mail to you in a thread as soon as you've downloaded it" {
  tab = tab_on(1)
  open_rules(tab)
  edit_rule(tab, 5)
  expect tab.count(css(".preview")) == 0
  tab.click("Cancel")
  open_mail(tab)
  tab.click("Read “Your chair”")
  tab.click("Look at your rules")
  edit_rule(tab, 5)
  expect tab.texts(css(".preview"))[0]
    .ends_with("would get 2: “Your chair” (Mon 9:04), “Your chair” (Tue 11:33).")
}

test "a rule is tried on a download that had no mail today" {
  tab = tab_on(2)
  tab.click("Read “Wire”")
  tab.click("Look at your rules")
  edit_rule(tab, 2)
  expect tab.texts(css(".preview"))[0].ends_with("this would get 1: “Wire”.")
}

test "a rule is tried on all of your downloads, on an evening when you've read nothing" {
  tab = tab_after_reading(["Quick favor", "Wire"])
  open_rules(tab)
  edit_rule(tab, 1, from: "Anyone", words: ["gift cards", "invoice"])
  expect tab.texts(css(".preview")) == ["{tried} 2: “Quick favor”, “Wire”."]
  tab.type("Place in the list", "4")
  expect tab.texts(css(".preview")) == ["{tried} none."]
}

// Gus's two messages about your chair came before and after the other two.
test "the mail that a rule would get is named oldest first, whichever thread you read first" {
  tab = tab_after_reading(["Wire", "Your chair", "Quick favor"])
  open_rules(tab)
  edit_rule(tab, 1, from: "Anyone")
  expect tab.texts(css(".preview"))
    == ["{tried} 4: “Your chair” (Mon 9:04), “Quick favor”, “Wire”, “Your chair” (Tue 11:33)."]
}

test "a rule isn't tried on mail that has come since a download" {
  tab = tab_after_reading(["Your chair"])
  open_rules(tab)
  edit_rule(tab, 1, from: "Anyone")
  expect tab.texts(css(".preview")) == ["{tried} 1: “Your chair”."]
}

// Rule 1 stalls anyone's mail, and one of `subjects` is read each evening from Tuesday.
fn stalling_tab(subjects: [Text]) -> BrowserTab {
  tab = tab_with(trip_on(0, starting_with([rule(:stall)])))
  for day, subject in subjects {
    sleep_through(tab, day, day + 1)
    _ = read_thread(tab, subject)
  }

  tab
}

test "messages of one thread are named by its subject, and told apart by their day and time" {
  tab = stalling_tab(["Your chair", "Wire"])
  open_rules(tab)
  edit_rule(tab, 1, from: "Anyone")
  expect tab.texts(css(".preview")) == [
    "{tried} 5: “Your chair” (Mon 9:04), “Wire” (Mon 11:56), “Wire” (Tue 11:27), "
      + "“Your chair” (Tue 11:33), “Wire” (Wed 10:58).",
  ]
}

// Every message has an "e". The other word is in chasers, and so in only part of a thread.
test "each message that a rule would get has its thread's subject, and a name of its own" {
  set_time_limit(120s)
  (week, first, word) = (varied_weeks[each(0, 1, 2)], each(0, 2), each("e", "said"))
  var trip = Vacation(week.rules)
  for day in 0..7 {
    trip.next_day()
    expect trip.read_thread(first + day)
  }

  tab = week.open(trip)
  open_rules(tab)
  edit_rule(tab, 1, from: "Anyone")
  if tab.is_visible("Remove: please") { tab.click("Remove: please") }
  tab.paste(word_field, "{word},")
  samples = trip.downloaded(play(all_week(week.rules), year: week.year))
    .filter(it => it.to == :you and it.fate != :circled)
  names = samples.filter(it => "{it.subject} {it.body}".lower_ascii().contains(word)).map(it => {
    is_alone = samples.count(other => other.thread == it.thread) == 1
    if is_alone {
      "“{it.subject}”"
    } else {
      "“{it.subject}” ({weekday(it.sent.day)[..3]} {clock(it.sent)})"
    }
  })

  expect Set.of(names).size == names.size
  line = if names.is_empty() { "none" } else { "{names.size}: {names.join(", ")}" }
  expect tab.texts(css(".preview")) == ["{tried} {line}."]
}

test "a rule can be saved on a small phone, however much mail it's tried on" {
  set_time_limit(120s)
  tab = tab_after_reading([
    "Your chair",
    "Wire",
    "Thinking outside the clip",
    "Bees",
    "Nine million clips",
    "Server is warm",
  ])
  _ = read_thread(tab, "Small leak")
  tab.resize(360, 640)
  open_rules(tab)
  edit_rule(tab, 1, from: "Anyone")
  expect tab.texts(css(".preview"))[0].starts_with("{tried} 14:")
  tab.scroll_by(css(".verbs"), 0.0, 1000.0)
  wait(1s)
  (window, save) = (tab.bounding_box(css("dialog[open]")), tab.bounding_box("Save rule"))
  expect save.y + save.height <= window.y + window.height
}
