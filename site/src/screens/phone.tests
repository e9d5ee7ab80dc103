import test_tabs { BrowserTab, css, wait }
import ../mail/helpers as mail_helpers { rule, rulebook }
import ../mail/message { Message }
import ../mail/rules { Rulebook }
import ../story/handover
import ../story/helpers as story_helpers { first_year }
import ../story/office
import ../story/year { Year }
import ./helpers { next_july_with, tab_with, trip_on }

with test_tabs

data Week { rules: Rulebook, year: Year = :first }

// Between them, these get every kind of answer, forwards, boasts, circles and both moods.
const weeks: List<Week> = [
  Week { rules: handover.first_draft },
  Week {
    rules: rulebook([
      rule(:forward(:kit), words: ["please"]),
      rule(:forward(:gus), from: :rex),
      rule(:decline),
    ]),
  },
  Week { rules: handover.first_draft, year: :second(first_year(handover.first_draft)) },
]

fn Week.mail(self) -> List<Message> {
  office.run(@year.plots(), "Sam", List.filled(8, @rules), year: @year).post.messages
}

fn Week.open_on(self, day: Size) -> BrowserTab {
  trip = trip_on(day, @rules)
  if @year is :first { tab_with(trip) } else { next_july_with(trip) }
}

// All that a message says, which is more than its body.
fn texts_of(message: Message) -> List<Text> {
  match message.kind {
    :forward(note) => [message.body, note]
    :report(news) => [message.body, news.headline]
    else => [message.body]
  }
}

// Each run of three words, so that a snippet is noticed as well as a whole message.
fn phrases(text: Str) -> List<Text> {
  words = text.words().list().map(word => "{word}")
  var found = List<Text>()
  for start in 0..words.size - 2 { found.push(words[start..start + 3].join(" ")) }
  found
}

// What's said anywhere in the whole week, apart from in the thread that's been read and in the
// words that you may always see: the subjects and your own replies.
fn secrets(week: Week, read: Size?) -> List<Text> {
  mail = week.mail()
  known = mail.filter(it => it.thread == read).flat_map(texts_of)
    + week.year.plots().map(plot => plot.subject)
    + week.rules.map(rule => rule.reply)
  open = known.join("\n")
  Set.of(mail.flat_map(texts_of).flat_map(text => phrases(text)))
    .keys()
    .filter(it => not open.contains(it))
}

// A control is listed on the screen by its label, which would hide the text that's inside it.
fn shown(tab: BrowserTab, secrets: [Text]) -> List<Text> {
  everything = "{tab.screen()} {tab.texts(css("body")).join(" ")}"
  has_tooltips = tab.count(css("[title]")) > 0
  secrets.filter(
    it => everything.contains(it) or (has_tooltips and tab.count(css("[title*=\"{it}\"]")) > 0)
  )
}

test "the beach shows no text of any thread but the one that you chose" {
  set_time_limit(120s)
  (week, day) = (weeks[each(0, 1, 2)], each(0..7))
  tab = week.open_on(day)
  unread = secrets(week, none)
  while tab.is_visible("Skip") {
    expect shown(tab, unread) == []
    wait(1s)
  }

  expect shown(tab, unread) == []
  tab.click(css("[role=tab]:nth-child(2)"))
  tab.click("Edit rule 1")
  expect shown(tab, unread) == []
  tab.click("Cancel")
  tab.click(css("[role=tab]:first-child"))

  // On most days, the last is one of the earlier threads.
  subjects = tab.texts(css(".subject"))
  subject = subjects[each(0, subjects.size - 1)]
  others = secrets(week, week.year.plots().find_where(plot => plot.subject == subject))
  tab.click("Read “{subject}”")
  expect not shown(tab, unread).is_empty()
  expect shown(tab, others) == []
  tab.click("All threads")
  expect shown(tab, others) == []
  tab.click(css("[role=tab]:nth-child(2)"))
  tab.click("Edit rule 1")
  expect shown(tab, others) == []
}

// This goes by when each plot opens, and by the mail of the whole week.
test "the phone lists each thread that has begun, today's first, and no other" {
  set_time_limit(120s)
  (week, day) = (weeks[each(0, 1, 2)], each(0..7))
  mail = week.mail()
  var todays = List<Text>(), earlier = List<Text>()
  for plot in week.year.plots().filter(it => it.opens.day <= day).sorted_by(it => it.opens) {
    so_far = mail.filter(it => it.subject == plot.subject and it.sent.day <= day)
    new = so_far.count(it => it.sent.day == day)
    if new > 0 {
      todays.extend([plot.subject, new.with_noun("message", "messages")])
    } else {
      earlier.extend([plot.subject, so_far.size.with_noun("message", "messages")])
    }
  }

  if not earlier.is_empty() { earlier.insert(0, "Earlier") }
  tab = week.open_on(day)
  expect tab.texts(css(".phone :is(.subject, .count, h2)")) == todays + earlier
}
