import test_tabs { BrowserTab, css, open_tab, wait }
import ../mail/helpers as mail_helpers { rule, rulebook }
import ../mail/message { Message }
import ../mail/rules { Rulebook }
import ../mail/week { clock, weekday }
import ../story/handover
import ../story/helpers as story_helpers { all_week, play, starting_with, year_after }
import ../story/year { Year }
import ../vacation { Vacation }
import ./helpers {
  edit_rule, fall_behind, go_on_to_next_july, leave, next_july_with, open_mail, open_rules,
  put_save, read_verdict, save_in, save_rule, sleep_through, tab_on, tab_with, trip_on, word_field,
}

with test_tabs

data Week { rules: Rulebook, year: Year = :first }

// Between them, these get every kind of answer, forwards, boasts, circles and both moods.
const weeks: List<Week> = [
  Week { rules: handover.first_draft },
  Week {
    rules: rulebook([
      rule(:forward(:kit), words: ["please"]),
      rule(:forward(:gus), from: :rex),
      rule(:decline),
    ]),
  },
  Week { rules: handover.first_draft, year: year_after(handover.first_draft) },
]

fn Week.open_on(self, day: Size) -> BrowserTab {
  trip = trip_on(day, @rules)
  if @year is :first { tab_with(trip) } else { next_july_with(trip) }
}

// All that a message says, which is more than its body.
fn texts_of(message: Message) -> List<Text> {
  match message.kind {
    :forward(note) => [message.body, note]
    :report(news) => [message.body, news.headline]
    else => [message.body]
  }
}

// Each run of three words, so that a snippet is noticed as well as a whole message.
fn phrases(text: Str) -> List<Text> {
  words = text.words().list().map(word => "{word}")
  var found = List<Text>()
  for start in 0..words.size - 2 { found.push(words[start..start + 3].join(" ")) }
  found
}

// What's said anywhere in the whole week, apart from in the mail that's been read and in the
// words that you may always see: the subjects and your own replies.
fn secrets(week: Week, read: [Message]) -> List<Text> {
  mail = play(all_week(week.rules), year: week.year)
  known = read.flat_map(texts_of)
    + week.year.plots().map(plot => plot.subject)
    + week.rules.map(rule => rule.reply)
  open = known.join("\n")
  Set.of(mail.flat_map(texts_of).flat_map(text => phrases(text)))
    .keys()
    .filter(it => not open.contains(it))
}

// A control is listed on the screen by its label, which would hide the text that's inside it.
fn shown(tab: BrowserTab, secrets: [Text]) -> List<Text> {
  everything = "{tab.screen()} {tab.texts(css("body")).join(" ")}"
  has_tooltips = tab.count(css("[title]")) > 0
  secrets.filter(
    it => everything.contains(it) or (has_tooltips and tab.count(css("[title*=\"{it}\"]")) > 0)
  )
}

test "the beach shows no text of any thread but the one that you chose" {
  set_time_limit(120s)
  (week, day) = (weeks[each(0, 1, 2)], each(0..7))
  tab = week.open_on(day)
  unread = secrets(week, [])
  while tab.is_visible("Skip") {
    expect shown(tab, unread) == []
    wait(1s)
  }

  expect shown(tab, unread) == []
  open_rules(tab)
  edit_rule(tab, 1)
  expect shown(tab, unread) == []
  tab.click("Cancel")
  open_mail(tab)

  // On most days, the last is one of the earlier threads.
  subjects = tab.texts(css(".subject"))
  subject = subjects[each(0, subjects.size - 1)]
  others =
    secrets(week, play(all_week(week.rules), year: week.year).filter(it => it.subject == subject))
  tab.click("Read “{subject}”")
  expect not shown(tab, unread).is_empty()
  expect shown(tab, others) == []
  tab.click("All threads")
  expect shown(tab, others) == []
  open_rules(tab)
  edit_rule(tab, 1)
  expect shown(tab, others) == []
}

// Each evening reads the last of the day's threads, which has usually just begun.
test "nor does it show mail that has come since you downloaded its thread" {
  set_time_limit(120s)
  week = weeks[each(0, 1, 2)]
  tab = week.open_on(0)
  var known = List<Message>()
  for day in 0..7 {
    subject = tab.texts(css(".thread-row:not(.earlier ~ *) .subject")).last() else panic("no mail")
    tab.click("Read “{subject}”")
    if tab.is_visible("Use today's signal") { tab.click("Use today's signal") }
    tab.click("All threads")
    known += play(all_week(week.rules), year: week.year)
      .filter(it => it.subject == subject and it.sent.day <= day)
    unread = secrets(week, known)
    for download in downloads(tab) {
      tab.click("Read “{download}”")
      expect shown(tab, unread) == []
      tab.click("All threads")
    }

    open_rules(tab)
    edit_rule(tab, 1)
    expect shown(tab, unread) == []
    tab.click("Cancel")
    if day < 6 { sleep_through(tab, day, day + 1) }
  }
}

// This goes by when each plot opens, and by the mail of the whole week.
test "the phone lists each thread that has begun, today's first, and no other" {
  set_time_limit(120s)
  (week, day) = (weeks[each(0, 1, 2)], each(0..7))
  mail = play(all_week(week.rules), year: week.year)
  var todays = List<Text>(), earlier = List<Text>()
  for plot in week.year.plots().filter(it => it.opens.day <= day).sorted_by(it => it.opens) {
    so_far = mail.filter(it => it.subject == plot.subject and it.sent.day <= day)
    new = so_far.count(it => it.sent.day == day)
    if new > 0 {
      todays.extend([plot.subject, new.with_noun("message", "messages")])
    } else {
      earlier.extend([plot.subject, so_far.size.with_noun("message", "messages")])
    }
  }

  if not earlier.is_empty() { earlier.insert(0, "Earlier") }
  tab = week.open_on(day)
  expect tab.texts(css(".phone :is(.subject, .count, h2)")) == todays + earlier
}

fn downloads(tab: BrowserTab) -> List<Text> {
  tab.texts(css(".thread-row:has(.downloaded) .subject"))
}

fn allowances(tab: BrowserTab) -> List<Text> { tab.texts(css(".allowance")) }

// Opens a thread from the list, counts its messages, and goes back.
fn read(tab: BrowserTab, subject: Str) -> Int {
  tab.click("Read “{subject}”")
  expect tab.texts(css(".toolbar h2")) == [subject]
  count = tab.count(css(".mail"))
  tab.click("All threads")
  count
}

// Reads one of these each evening from Monday, and ends on the morning after the last.
fn tab_after_reading(subjects: [Text]) -> BrowserTab {
  tab = tab_on(0)
  for day, subject in subjects {
    _ = read(tab, subject)
    sleep_through(tab, day, day + 1)
  }

  tab
}

test "a thread that you read on Monday is downloaded, and opens for free on Tuesday" {
  tab = tab_on(0)
  expect downloads(tab) == [] and not tab.is_visible("Downloaded")
  _ = read(tab, "Quick favor")
  sleep_through(tab, 0, 1)
  expect tab.texts(css(".earlier ~ * .subject")) == ["Quick favor", "Wire"]
  expect downloads(tab) == ["Quick favor"] and tab.texts(css(".downloaded")) == ["Downloaded"]
  expect tab.attribute("Read “Quick favor”", "aria-description") == "Downloaded"
  expect tab.attribute("Read “Wire”", "aria-description") is none
  expect tab.texts(css(".phone .hint"))[0].ends_with("to read one. Downloads are free to open.")
  tab.click("Read “Quick favor”")
  expect tab.count(css(".mail")) == 3 and tab.count(css(".newer")) == 0
  expect tab.texts(css(".mail .stamp, .news .merit")) == ["Rule 3 · Decline", "+2"]
  expect allowances(tab) == ["1 to read", "1 to change"]
}

test "once the signal is used, you can go back and forth between downloads, and change a rule" {
  tab = tab_after_reading(["Quick favor"])
  expect ["Quick favor", "Wire", "Quick favor", "Wire"].map(it => read(tab, it)) == [3, 6, 3, 6]
  expect allowances(tab) == ["done", "1 to change"] and downloads(tab) == ["Quick favor", "Wire"]
  expect tab.is_disabled("Read “Bees”")
  expect tab.texts(css(".phone .hint"))[0].ends_with("tomorrow. Downloads are free to open.")
  open_rules(tab)
  edit_rule(tab, 5, verb: "Stall")
  save_rule(tab)
  expect allowances(tab) == ["done", "done"]
}

test "coming back from your rules shows the download that you were reading" {
  tab = tab_after_reading(["Quick favor"])
  _ = read(tab, "Wire")
  tab.click("Read “Quick favor”")
  tab.click("Look at your rules")
  expect tab.is_visible("Mail done")
  open_mail(tab)
  expect tab.texts(css(".toolbar h2")) == ["Quick favor"]
}

test "downloads survive a reload" {
  tab = tab_after_reading(["Quick favor", "Wire"])
  tab.reload()
  expect downloads(tab) == ["Quick favor", "Wire"]
  expect (read(tab, "Quick favor"), read(tab, "Wire")) == (3, 6)
  expect allowances(tab) == ["1 to read", "1 to change"]
}

test "seven downloads all open on Sunday, the week ends as it did, and next July has none" {
  set_time_limit(120s)
  subjects: List<Text> = [
    "Quick favor",
    "Wire",
    "Request for comment",
    "Morale",
    "Just a formality",
    "Savings",
    "Payday",
  ]
  tab = tab_after_reading(subjects[..6])
  _ = read(tab, "Payday")
  expect downloads(tab) == subjects
  expect subjects.map(it => read(tab, it)) == [3, 6, 3, 4, 5, 4, 6]
  sleep_through(tab, 6, 7)
  read_verdict(tab)
  expect tab.texts(css(".verdict h3, .score"))
    == ["Out of office", "Odile scored your week at −5. An offer takes +10."]

  go_on_to_next_july(tab)
  leave(tab)
  expect downloads(tab) == []
  _ = read(tab, "Routine matter")
  sleep_through(tab, 0, 2)
  tab.click("Read “Routine matter”")
  expect tab.count(css(".mail")) == 5 and tab.texts(css(".mail .shift")) == ["Noor: −2 to −3"]
  expect allowances(tab) == ["1 to read", "1 to change"]
  tab.click("Start over")
  tab.click(each("Replay this year", "Begin again from the first year"))
  leave(tab)
  expect tab.texts(css("h1")) == ["Monday the 12th"] and downloads(tab) == []
}

test "mail that has come since a download takes the day's signal, but only if you ask for it" {
  tab = tab_after_reading(["Your chair"])
  expect tab.texts(css(".subject"))[0] == "Your chair" and downloads(tab) == ["Your chair"]
  tab.click("Read “Your chair”")
  expect tab.count(css(".mail")) == 3 and tab.count(css(".news")) == 0
  expect tab.is_visible("3 newer messages aren't downloaded.")
  expect allowances(tab) == ["1 to read", "1 to change"]
  tab.press_in("Use today's signal", "enter")
  expect tab.count(css(".mail")) == 6 and tab.count(css(".newer")) == 0
  expect allowances(tab) == ["done", "1 to change"] and tab.is_focused(css("[role=tabpanel]"))
  sleep_through(tab, 1, 2)
  expect read(tab, "Your chair") == 6 and allowances(tab) == ["1 to read", "1 to change"]
}

test "a download's newer mail can't be a second thread of the day, even from another tab" {
  (tab, other) = (tab_after_reading(["Your chair"]), open_tab("/"))
  tab.click("Read “Your chair”")
  expect read(other, "Bees") == 3
  expect tab.is_disabled("No signal left today") and tab.count(css(".mail")) == 3
}

test "a tab that has fallen behind can't get newer mail with signal that's been used" {
  (tab, ahead) = (tab_after_reading(["Your chair"]), open_tab("/", browser: "ahead"))
  tab.click("Read “Your chair”")
  put_save(ahead, save_in(tab))
  _ = read(ahead, "Bees")
  fall_behind(tab, ahead)
  tab.click("Use today's signal")
  expect tab.is_disabled("No signal left today") and tab.count(css(".mail")) == 3
}

test "an open download closes if another tab replays the week without it" {
  tab = tab_after_reading(["Quick favor"])
  tab.click("Read “Quick favor”")
  other = open_tab("/", browser: "other")
  leave(other)
  sleep_through(other, 0, 1)
  put_save(tab, save_in(other))
  expect tab.count(css(".toolbar")) == 0 and downloads(tab) == []
}

const tried = "Of the mail to you that you've downloaded, this would get"

test "a rule is tried on all of your downloads, on an evening when you've read nothing" {
  tab = tab_after_reading(["Quick favor", "Wire"])
  open_rules(tab)
  edit_rule(tab, 1, from: "Anyone", words: ["gift cards", "invoice"])
  expect tab.texts(css(".preview")) == ["{tried} 2: “Quick favor”, “Wire”."]
  tab.type("Place in the list", "4")
  expect tab.texts(css(".preview")) == ["{tried} none."]
}

// Gus's two messages about your chair came before and after the other two.
test "the mail that a rule would get is named oldest first, whichever thread you read first" {
  tab = tab_after_reading(["Wire", "Your chair", "Quick favor"])
  open_rules(tab)
  edit_rule(tab, 1, from: "Anyone")
  expect tab.texts(css(".preview"))
    == ["{tried} 4: “Your chair” (Mon 9:04), “Quick favor”, “Wire”, “Your chair” (Tue 11:33)."]
}

test "a rule isn't tried on mail that has come since a download" {
  tab = tab_after_reading(["Your chair"])
  open_rules(tab)
  edit_rule(tab, 1, from: "Anyone")
  expect tab.texts(css(".preview")) == ["{tried} 1: “Your chair”."]
}

// Gus doesn't write to you about the bees until Tuesday.
test "there's no line about trying a rule until you've downloaded some mail to you" {
  tab = if each(true, false) { tab_on(0) } else { tab_after_reading(["Bees"]) }
  open_rules(tab)
  edit_rule(tab, 1, from: "Anyone")
  expect tab.count(css(".preview")) == 0
}

// The button for newer mail is drawn where the top of the first row was.
test "a double click on a download doesn't use the signal" {
  tab = tab_after_reading(["Your chair"])
  tab.resize(1280, 800)
  row = tab.bounding_box("Read “Your chair”")
  tab.point_at("Read “Your chair”", row.width - 70.0, 8.0)
  tab.double_click("Read “Your chair”")
  expect tab.count(css(".mail")) == 3 and allowances(tab) == ["1 to read", "1 to change"]
  tab.click("Use today's signal")
  expect tab.count(css(".mail")) == 6
}

test "a rule can be saved on a small phone, however much mail it's tried on" {
  set_time_limit(120s)
  tab = tab_after_reading([
    "Your chair",
    "Wire",
    "Thinking outside the clip",
    "Bees",
    "Nine million clips",
    "Server is warm",
  ])
  _ = read(tab, "Small leak")
  tab.resize(360, 640)
  open_rules(tab)
  edit_rule(tab, 1, from: "Anyone")
  expect tab.texts(css(".preview"))[0].starts_with("{tried} 14:")
  tab.scroll_by(css(".verbs"), 0.0, 1000.0)
  wait(1s)
  (window, save) = (tab.bounding_box(css("dialog[open]")), tab.bounding_box("Save rule"))
  expect save.y + save.height <= window.y + window.height
}

// Rule 1 stalls anyone's mail, and one of `subjects` is read each evening from Tuesday.
fn stalling_tab(subjects: [Text]) -> BrowserTab {
  tab = tab_with(trip_on(0, starting_with([rule(:stall)])))
  for day, subject in subjects {
    sleep_through(tab, day, day + 1)
    _ = read(tab, subject)
  }

  tab
}

test "messages of one thread are named by its subject, and told apart by their day and time" {
  tab = stalling_tab(["Your chair", "Wire"])
  open_rules(tab)
  edit_rule(tab, 1, from: "Anyone")
  expect tab.texts(css(".preview")) == [
    "{tried} 5: “Your chair” (Mon 9:04), “Wire” (Mon 11:56), “Wire” (Tue 11:27), "
      + "“Your chair” (Tue 11:33), “Wire” (Wed 10:58).",
  ]
}

// Every message has an "e". The other word is in chasers, and so in only part of a thread.
test "each message that a rule would get has its thread's subject, and a name of its own" {
  set_time_limit(120s)
  (week, first, word) = (weeks[each(0, 1, 2)], each(0, 2), each("e", "said"))
  var trip = Vacation(week.rules)
  for day in 0..7 {
    trip.next_day()
    expect trip.read_thread(first + day)
  }

  tab = if week.year is :first { tab_with(trip) } else { next_july_with(trip) }
  open_rules(tab)
  edit_rule(tab, 1, from: "Anyone")
  if tab.is_visible("Remove: please") { tab.click("Remove: please") }
  tab.paste(word_field, "{word},")
  samples = trip.downloaded(play(all_week(week.rules), year: week.year))
    .filter(it => it.to == :you and it.fate != :circled)
  names = samples.filter(it => "{it.subject} {it.body}".lower_ascii().contains(word)).map(it => {
    is_alone = samples.count(other => other.thread == it.thread) == 1
    if is_alone {
      "“{it.subject}”"
    } else {
      "“{it.subject}” ({weekday(it.sent.day)[..3]} {clock(it.sent)})"
    }
  })

  expect Set.of(names).size == names.size
  line = if names.is_empty() { "none" } else { "{names.size}: {names.join(", ")}" }
  expect tab.texts(css(".preview")) == ["{tried} {line}."]
}
