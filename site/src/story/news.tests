import ../mail/helpers { rule }
import ../mail/message { Message }
import ./helpers as story_helpers { all_week, ending_of, play, report_in, starting_with }
import ./review
import ./scene { scene_after }
import ./year { Year }

test "a yes that comes a day late scores the same, and isn't reported as prompt" {
  mail = play(all_week(starting_with([rule(:approve, words: ["given it a day"]), rule(:stall)])))
  reports = ["Wire", "Server is warm", "Small leak"].map(subject => report_in(subject, mail))
  expect reports.map(it => "{it.day} {it.news.merit}") == ["Tuesday 2", "Wednesday 2", "Sunday 2"]
  expect review.merit(mail) == 4
  for untrue in ["a second", "at once", "on the day", "same morning", "Saturday", "on time"] {
    expect reports.filter(it => "{it.news.headline}. {it.body}".contains(untrue)) == []
  }
}

test "wages that come two days late aren't said to be one day late" {
  rules = starting_with([rule(:decline, words: ["given it a day", "bulk"]), rule(:stall)])
  report = report_in("Payday", play(all_week(rules)))
  said = "{report.news.headline}. {report.body}"
  expect (report.day, report.news.merit) == ("Sunday", -1)
  expect said.contains("tea fund") and not said.contains("day late")
}

// The headline of a thread that has to have ended in a circle.
fn circle_headline(subject: Str, mail: [Message]) -> Text {
  report = report_in(subject, mail)
  news = report.news
  expect (report.from, news.merit, news.prop, news.clears) == (:postmaster, -1, :committee, none)
  news.headline
}

fn has_next_july(subject: Str, mail: List<Message>) -> Bool {
  Year.second(mail).plots().any(plot => plot.subject == subject)
}

test "a circle says what became of a signed order, and of a fire" {
  var rules = starting_with([rule(:forward(:wen), words: ["golden", "extinguisher"])])
  rules[3].action = :approve
  mail = play(all_week(rules))
  expect review.merit(mail) == -11
  expect ending_of(mail)?.title == "Out of office"
  expect not scene_after(mail).props.has(:fire) and has_next_july("Server is fine", mail)
  expect circle_headline("Nine million clips", mail).contains("cancels its signed order")
  expect circle_headline("Server is warm", mail).contains("fire burns itself out")
}

test "and of a pond and its ducks" {
  mail = play(all_week(starting_with([rule(:forward(:wen), words: ["wetland"])])))
  expect review.merit(mail) == -11 and has_next_july("Dry air", mail)
  headline = circle_headline("Small leak", mail)
  expect headline.contains("pond drains away") and headline.contains("ducks fly off")
}

test "a circle on a first request keeps its headline" {
  mail = play(all_week(starting_with([rule(:forward(:wen), words: ["ministry"])])))
  expect review.merit(mail) == -7
  expect circle_headline("Nine million clips", mail)
    == "The Ministry admires our paperwork, and buys staples"
}
