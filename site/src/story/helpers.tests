// How every test plays the office, and reads what came of it.
import ../mail/helpers { rule, rulebook }
import ../mail/message { Kind, Message, Time }
import ../mail/people { Person }
import ../mail/rules { Rule, Rulebook }
import ../mail/week { days_away, weekday }
import ./endings { Ending }
import ./handover { first_draft }
import ./news { News }
import ./office { Played }
import ./script { Plot }
import ./year { Year }

// The starting rules, with these in place of the first few.
pub fn starting_with(first: [Rule]) -> Rulebook { rulebook(first + first_draft[first.size..]) }

// These win the first year without using an evening.
pub const three_rules = starting_with([
  rule(:decline, words: ["tell no one", "be honest"]),
  rule(:decline, words: ["bulk", "exciting"]),
  rule(:approve),
])

// The same rules for each day away, and for the morning that you're back.
pub fn all_week(rules: Rulebook) -> List<Rulebook> { List.filled(days_away + 1, rules) }

// Plays one day for each rulebook, with the year's own plots unless it's given others.
pub fn run_office(
  days: List<Rulebook>,
  year: Year = :first,
  plots: [Plot]? = none,
  name: Str = "Sam",
) -> Played {
  office.run(plots else year.plots(), name, days, year: year)
}

// Just the mail, which is all that most tests need.
pub fn play(days: List<Rulebook>, year: Year = :first, plots: [Plot]? = none) -> List<Message> {
  run_office(days, year: year, plots: plots).post.messages
}

// The second year, after a first that had these rules all week.
pub fn year_after(rules: Rulebook) -> Year { :second(play(all_week(rules))) }

// A second year that begins with these counts.
pub fn year_with(counts: [(Person, Int)]) -> Year {
  :second(counts.flat_map(((to, count)) => {
    kind = Kind.answer(if count > 0 { :yes } else { :no })
    sent = Time { day: 0, minute: 0 }
    reply = Message {
      id: 0,
      thread: 0,
      sent,
      from: :you,
      to,
      subject: "",
      body: "",
      kind,
      cause: none,
      original: 0,
    }

    List.filled(count.abs(), reply)
  }))
}

pub fn headlines(mail: [Message]) -> List<Text> {
  mail.filter_map(it => if it.kind is :report(news) { news.headline } else { none })
}

pub fn ending_of(mail: [Message]) -> Ending? {
  if mail.last()?.kind is some(:ending(ending)) { ending } else { none }
}

pub data Report { from: Person, day: Text, body: Text, news: News }

// The report that ends the thread with this subject.
pub fn report_in(subject: Str, mail: [Message]) -> Report {
  last = mail.last_where(it => it.subject == subject) else panic("the thread never began")
  :report(news) = last.kind else panic("the thread isn't settled")
  Report { from: last.from, day: weekday(last.sent.day), body: last.body, news }
}

// The words in lowercase, with a space on each side and no punctuation.
pub fn plain_words(text: Str) -> Text {
  var plain = ""
  for char in text.lower_ascii().chars {
    plain.push_char(if char is 'a'..='z' | '0'..='9' { char } else { ' ' })
  }

  " {plain.words().list().join(" ")} "
}
