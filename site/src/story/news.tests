import ../mail/helpers { rule, rulebook }
import ../mail/message { Message }
import ../mail/rules { Rule }
import ../mail/week { weekday }
import ./handover
import ./office
import ./plots
import ./review

// Plays a week that stalls everything, apart from what the first rule catches.
fn stalled_week(first: Rule) -> List<Message> {
  rules = rulebook([first, rule(:stall)] + handover.first_draft[2..])
  office.run(plots.all, "Sam", List.filled(8, rules)).post.messages
}

// `text` is the headline and then the report.
data Told { day: Text, merit: Int, text: Text }

fn told_of(subject: Str, mail: [Message]) -> Told {
  last = mail.last_where(it => it.subject == subject) else panic("the thread never began")
  :report(news) = last.kind else panic("the thread isn't settled")
  Told { day: weekday(last.sent.day), merit: news.merit, text: "{news.headline}. {last.body}" }
}

test "a yes that comes a day late scores the same, and isn't reported as prompt" {
  mail = stalled_week(rule(:approve, words: ["given it a day"]))
  told = ["Wire", "Server is warm", "Small leak"].map(subject => told_of(subject, mail))
  expect told.map(it => "{it.day} {it.merit}") == ["Tuesday 2", "Wednesday 2", "Sunday 2"]
  expect review.merit(mail) == 4
  for untrue in ["a second", "at once", "on the day", "same morning", "Saturday", "on time"] {
    expect told.filter(it => it.text.contains(untrue)) == []
  }
}

test "wages that come two days late aren't said to be one day late" {
  told = told_of("Payday", stalled_week(rule(:decline, words: ["given it a day", "bulk"])))
  expect (told.day, told.merit) == ("Sunday", -1) and told.text.contains("tea fund")
  expect not told.text.contains("day late")
}
