// How every test plays the office, and reads what came of it.
import ../mail/helpers { rule, rulebook }
import ../mail/message { Kind, Message, Time }
import ../mail/people { Person }
import ../mail/rules { Rule, Rulebook }
import ../mail/week { days_away, weekday }
import ./endings { Ending }
import ./handover { first_draft }
import ./news { News }
import ./office { Played }
import ./script { Plot }
import ./year { Year }

// The starting rules, with these in place of the first few.
pub fn starting_with(first: [Rule]) -> Rulebook { rulebook(first + first_draft[first.size..]) }

// These win the first year without using an evening.
pub const three_rules = starting_with([
  rule(:decline, words: ["tell no one", "be honest"]),
  rule(:decline, words: ["bulk", "exciting"]),
  rule(:approve),
])

// The same rules for each day away, and for the morning that you're back.
pub fn all_week(rules: Rulebook) -> List<Rulebook> { List.filled(days_away + 1, rules) }

// Plays one day for each rulebook, with the year's own plots unless it's given others.
pub fn run_office(
  days: List<Rulebook>,
  year: Year = :first,
  plots: [Plot]? = none,
  name: Str = "Sam",
) -> Played {
  office.run(plots else year.plots(), name, days, year: year)
}

// Just the mail, which is all that most tests need.
pub fn play(days: List<Rulebook>, year: Year = :first, plots: [Plot]? = none) -> List<Message> {
  run_office(days, year: year, plots: plots).post.messages
}

// The second year, after a first that had these rules all week.
pub fn year_after(rules: Rulebook) -> Year { :second(play(all_week(rules))) }

// A second year that begins with these counts.
pub fn year_with(counts: [(Person, Int)]) -> Year {
  :second(counts.flat_map(((to, count)) => {
    kind = Kind.answer(if count > 0 { :yes } else { :no })
    sent = Time { day: 0, minute: 0 }
    reply = Message {
      thread: 0,
      sent,
      from: :you,
      to,
      subject: "",
      body: "",
      kind,
      cause: none,
      original: 0,
    }

    List.filled(count.abs(), reply)
  }))
}

pub fn headlines(mail: [Message]) -> List<Text> {
  mail.filter_map(it => if it.kind is :report(news) { news.headline } else { none })
}

pub fn ending_of(mail: [Message]) -> Ending? {
  if mail.last()?.kind is some(:ending(ending)) { ending } else { none }
}

pub data Report { from: Person, day: Text, body: Text, news: News }

// The report that ends the thread with this subject.
pub fn report_in(subject: Str, mail: [Message]) -> Report {
  last = mail.last_where(it => it.subject == subject) else panic("the thread never began")
  :report(news) = last.kind else panic("the thread isn't settled")
  Report { from: last.from, day: weekday(last.sent.day), body: last.body, news }
}

const time_words = """
  monday tuesday wednesday thursday friday saturday sunday weekday weekend nineteenth spring
  today tonight tomorrow yesterday overnight dawn morning noon lunch afternoon evening night midnight
  second minute hour day week month year time clock deadline overdue punctual
  early earlier late later soon sooner prompt promptly quick quickly fast slow slowly
  once instant instantly immediately straight already finally eventually ago same next
  """

const clock_hours = "one two three four five six seven eight nine ten eleven twelve"

// These have such a word, but don't date anything in the thread or say how fast you answered.
const timeless: List<Text> = [
  "an hour s notice", "by the hour", "feed it a little at lunch", "closed until spring",
  "in eleven years", "in nineteen years", "for three years", "twenty years", "all year",
  "second floor", "single straight answer", "same person", "already cleared", "finally tells",
]

// All that may be said about time in the report that ends this mail, going by what happened in it.
fn true_of(mail: [Message]) -> List<Text> {
  day = mail[mail.size - 1].sent.day
  var phrases = timeless + [weekday(day).lower_ascii()]
  if day < days_away {
    phrases.extend(["this week", "starts at united staple on monday", "waits for the nineteenth"])
  }

  if weekday(day) is "Saturday" | "Sunday" { phrases.push("weekend") }
  if mail.any(it => it.to == :you and it.sent.day < day) { phrases.push("late") }
  if not mail.any(it => it.kind is :answer(:yes | :no)) { phrases.push("too slow") }
  phrases
}

pub fn plain_words(text: Str) -> Text {
  var plain = ""
  for char in text.lower_ascii().chars {
    plain.push_char(if char is 'a'..='z' | '0'..='9' { char } else { ' ' })
  }

  " {plain.words().list().join(" ")} "
}

// What a thread's report and headline say about time that the thread doesn't bear out. Any word of
// time counts as wrong until `true_of` says when it's right.
pub fn wrong_times(mail: [Message]) -> List<Text> {
  last = mail.last() else return []
  :report(news) = last.kind else return []
  var rest = plain_words("{news.headline} {last.body}")
  for phrase in true_of(mail) { rest = rest.replace(" {phrase} ", " ") }

  var wrong = List<Text>(), before = ""
  for word in rest.words() {
    is_hour = before == "at" and (word[0].is_digit() or clock_hours.words().list().has(word))
    if is_hour or time_words.words().list().any(it => word == it or word == "{it}s") {
      wrong.push("“{before} {word}” on {weekday(last.sent.day)}, in “{news.headline}”")
    }

    before = word
  }

  wrong
}
