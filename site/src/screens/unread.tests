// The beach shows no text of mail that you haven't spent signal on.
import test_tabs { BrowserTab, css, wait }
import ../mail/message { Message }
import ../story/helpers as story_helpers { all_week, play }
import ./helpers {
  Week, downloads, edit_rule, open_mail, open_rules, sleep_through, trip_on, varied_weeks,
}

with test_tabs

// All that a message says, which is more than its body.
fn texts_of(message: Message) -> List<Text> {
  match message.kind {
    :forward(note) => [message.body, note]
    :report(news) => [message.body, news.headline]
    else => [message.body]
  }
}

// Each run of three words, so that a snippet is noticed as well as a whole message.
fn phrases(text: Str) -> List<Text> {
  words = text.words().list().map(word => "{word}")
  var found = List<Text>()
  for start in 0..words.size - 2 { found.push(words[start..start + 3].join(" ")) }
  found
}

// What's said anywhere in the whole week, apart from in the mail that's been read and in the
// words that you may always see: the subjects and your own replies.
fn secrets(week: Week, read: [Message]) -> List<Text> {
  mail = play(all_week(week.rules), year: week.year)
  known = read.flat_map(texts_of)
    + week.year.plots().map(plot => plot.subject)
    + week.rules.map(rule => rule.reply)
  open = known.join("\n")
  Set.of(mail.flat_map(texts_of).flat_map(text => phrases(text)))
    .keys()
    .filter(it => not open.contains(it))
}

// A control is listed on the screen by its label, which would hide the text that's inside it.
fn shown(tab: BrowserTab, secrets: [Text]) -> List<Text> {
  everything = "{tab.screen()} {tab.texts(css("body")).join(" ")}"
  has_tooltips = tab.count(css("[title]")) > 0
  secrets.filter(
    it => everything.contains(it) or (has_tooltips and tab.count(css("[title*=\"{it}\"]")) > 0)
  )
}

test "the beach shows no text of any thread but the one that you chose" {
  set_time_limit(120s)
  (week, day) = (varied_weeks[each(0, 1, 2)], each(0..7))
  tab = week.open(trip_on(day, week.rules))
  unread = secrets(week, [])
  while tab.is_visible("Skip") {
    expect shown(tab, unread) == []
    wait(1s)
  }

  expect shown(tab, unread) == []
  open_rules(tab)
  edit_rule(tab, 1)
  expect shown(tab, unread) == []
  tab.click("Cancel")
  open_mail(tab)

  // On most days, the last is one of the earlier threads.
  subjects = tab.texts(css(".subject"))
  subject = subjects[each(0, subjects.size - 1)]
  others =
    secrets(week, play(all_week(week.rules), year: week.year).filter(it => it.subject == subject))
  tab.click("Read “{subject}”")
  expect not shown(tab, unread).is_empty()
  expect shown(tab, others) == []
  tab.click("All threads")
  expect shown(tab, others) == []
  open_rules(tab)
  edit_rule(tab, 1)
  expect shown(tab, others) == []
}

// Each evening reads the last of the day's threads, which has usually just begun.
test "the beach shows no mail that has come since you downloaded its thread" {
  set_time_limit(120s)
  week = varied_weeks[each(0, 1, 2)]
  tab = week.open(trip_on(0, week.rules))
  var known = List<Message>()
  for day in 0..7 {
    subject = tab.texts(css(".thread-row:not(.earlier ~ *) .subject")).last() else panic("no mail")
    tab.click("Read “{subject}”")
    if tab.is_visible("Use today's signal") { tab.click("Use today's signal") }
    tab.click("All threads")
    known += play(all_week(week.rules), year: week.year)
      .filter(it => it.subject == subject and it.sent.day <= day)
    unread = secrets(week, known)
    for download in downloads(tab) {
      tab.click("Read “{download}”")
      expect shown(tab, unread) == []
      tab.click("All threads")
    }

    open_rules(tab)
    edit_rule(tab, 1)
    expect shown(tab, unread) == []
    tab.click("Cancel")
    if day < 6 { sleep_through(tab, day, day + 1) }
  }
}
