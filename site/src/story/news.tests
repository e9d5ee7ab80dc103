import ../mail/helpers { rule, rulebook }
import ../mail/message { Message }
import ../mail/rules { Action, Rule, Words }
import ../mail/week { weekday }
import ./handover
import ./office
import ./plots
import ./review
import ./scene { scene_after }
import ./year { Year }

// Plays a week that stalls everything, apart from what the first rule catches.
fn stalled_week(first: Rule) -> List<Message> {
  rules = rulebook([first, rule(:stall)] + handover.first_draft[2..])
  office.run(plots.all, "Sam", List.filled(8, rules)).post.messages
}

// `text` is the headline and then the report.
data Told { day: Text, merit: Int, text: Text }

fn told_of(subject: Str, mail: [Message]) -> Told {
  last = mail.last_where(it => it.subject == subject) else panic("the thread never began")
  :report(news) = last.kind else panic("the thread isn't settled")
  Told { day: weekday(last.sent.day), merit: news.merit, text: "{news.headline}. {last.body}" }
}

test "a yes that comes a day late scores the same, and isn't reported as prompt" {
  mail = stalled_week(rule(:approve, words: ["given it a day"]))
  told = ["Wire", "Server is warm", "Small leak"].map(subject => told_of(subject, mail))
  expect told.map(it => "{it.day} {it.merit}") == ["Tuesday 2", "Wednesday 2", "Sunday 2"]
  expect review.merit(mail) == 4
  for untrue in ["a second", "at once", "on the day", "same morning", "Saturday", "on time"] {
    expect told.filter(it => it.text.contains(untrue)) == []
  }
}

test "wages that come two days late aren't said to be one day late" {
  told = told_of("Payday", stalled_week(rule(:decline, words: ["given it a day", "bulk"])))
  expect (told.day, told.merit) == ("Sunday", -1) and told.text.contains("tea fund")
  expect not told.text.contains("day late")
}

// Plays the starting rules, with rule 1 forwarding anyone's mail with these words to Wen.
fn circled_week(words: Words, fourth: Action = :stall) -> List<Message> {
  var rules = handover.first_draft
  rules[0] = rule(:forward(:wen), words: words)
  rules[3].action = fourth
  office.run(plots.all, "Sam", List.filled(8, rules)).post.messages
}

fn circle_in(subject: Str, mail: [Message]) -> Text {
  last = mail.last_where(it => it.subject == subject) else panic("the thread never began")
  :report(news) = last.kind else panic("the thread isn't settled")
  expect (last.from, news.merit, news.prop, news.clears) == (:postmaster, -1, :committee, none)
  news.headline
}

fn has_next_july(subject: Str, mail: List<Message>) -> Bool {
  Year.second(mail).plots().any(plot => plot.subject == subject)
}

test "a circle says what became of a signed order, and of a fire" {
  mail = circled_week(["golden", "extinguisher"], fourth: :approve)
  expect review.merit(mail) == -11
  expect mail.last()?.kind is some(:ending(ending)) and ending.title == "Out of office"
  expect not scene_after(mail).props.has(:fire) and has_next_july("Server is fine", mail)
  expect circle_in("Nine million clips", mail).contains("cancels its signed order")
  expect circle_in("Server is warm", mail).contains("fire burns itself out")
}

test "and of a pond and its ducks" {
  mail = circled_week(["wetland"])
  expect review.merit(mail) == -11 and has_next_july("Dry air", mail)
  headline = circle_in("Small leak", mail)
  expect headline.contains("pond drains away") and headline.contains("ducks fly off")
}

test "a circle on a first request keeps its headline" {
  mail = circled_week(["ministry"])
  expect review.merit(mail) == -7
  expect circle_in("Nine million clips", mail)
    == "The Ministry admires our paperwork, and buys staples"
}
