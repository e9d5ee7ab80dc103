// That a report is true whenever it's sent, and however its writer took your answer.
import ../mail/helpers { rule }
import ../mail/message { Message }
import ../mail/week { days_away, weekday }
import ./helpers as story_helpers { all_week, plain_words, play, report_in, starting_with }
import ./outcomes { every_telling, sequels, steps_in }
import ./plots
import ./review
import ./script { Step }

test "a yes that comes a day late scores the same, and isn't reported as prompt" {
  mail = play(all_week(starting_with([rule(:approve, words: ["given it a day"]), rule(:stall)])))
  reports = ["Wire", "Server is warm", "Small leak"].map(subject => report_in(subject, mail))
  expect reports.map(it => "{it.day} {it.news.merit}") == ["Tuesday 2", "Wednesday 2", "Sunday 2"]
  expect review.merit(mail) == 4
  for untrue in ["a second", "at once", "on the day", "same morning", "Saturday", "on time"] {
    expect reports.filter(it => "{it.news.headline}. {it.body}".contains(untrue)) == []
  }
}

test "wages that come two days late aren't said to be one day late" {
  rules = starting_with([rule(:decline, words: ["given it a day", "bulk"]), rule(:stall)])
  report = report_in("Payday", play(all_week(rules)))
  said = "{report.news.headline}. {report.body}"
  expect (report.day, report.news.merit) == ("Sunday", -1)
  expect said.contains("tea fund") and not said.contains("day late")
}

const time_words = """
  monday tuesday wednesday thursday friday saturday sunday weekday weekend nineteenth spring
  today tonight tomorrow yesterday overnight dawn morning noon lunch afternoon evening night midnight
  second minute hour day week month year time clock deadline overdue punctual
  early earlier late later soon sooner prompt promptly quick quickly fast slow slowly
  once instant instantly immediately straight already finally eventually ago same next
  """

const clock_hours = "one two three four five six seven eight nine ten eleven twelve"

// These have such a word, but don't date anything in the thread or say how fast you answered.
const timeless: List<Text> = [
  "an hour s notice", "by the hour", "feed it a little at lunch", "closed until spring",
  "in eleven years", "in nineteen years", "for three years", "twenty years", "all year",
  "second floor", "single straight answer", "same person", "already cleared", "finally tells",
]

// All that may be said about time in the report that ends this mail, going by what happened in it.
fn true_of(mail: [Message]) -> List<Text> {
  day = mail[mail.size - 1].sent.day
  var phrases = timeless + [weekday(day).lower_ascii()]
  if day < days_away {
    phrases.extend(["this week", "starts at united staple on monday", "waits for the nineteenth"])
  }

  if weekday(day) is "Saturday" | "Sunday" { phrases.push("weekend") }
  if mail.any(it => it.to == :you and it.sent.day < day) { phrases.push("late") }
  if not mail.any(it => it.kind is :answer(:yes | :no)) { phrases.push("too slow") }
  phrases
}

// What a thread's report and headline say about time that the thread doesn't bear out. Any word of
// time counts as wrong until `true_of` says when it's right.
pub fn wrong_times(mail: [Message]) -> List<Text> {
  last = mail.last() else return []
  :report(news) = last.kind else return []
  var rest = plain_words("{news.headline} {last.body}")
  for phrase in true_of(mail) { rest = rest.replace(" {phrase} ", " ") }

  var wrong = List<Text>(), before = ""
  for word in rest.words() {
    is_hour = before == "at" and (word[0].is_digit() or clock_hours.words().list().has(word))
    if is_hour or time_words.words().list().any(it => word == it or word == "{it}s") {
      wrong.push("“{before} {word}” on {weekday(last.sent.day)}, in “{news.headline}”")
    }

    before = word
  }

  wrong
}

test "however late you answer, no report or headline is wrong about when, or how quickly" {
  set_time_limit(120s)
  expect Set.of(plots.first_july.flat_map(every_telling).flat_map(mail => wrong_times(mail))).keys()
    == []
}

// Whether all that can follow a yes is also true if someone has only taken your answer as one.
fn can_be_overruled(yes: Step) -> Bool {
  match yes {
    :go_ahead(_, body, news) =>
      not body.contains("<") and not news.headline.lower_ascii().contains("you")
    :tomorrow(next) => can_be_overruled(next)
    :ask(follow_up) => not follow_up.body.contains("<reply>")
    else => false
  }
}

test "a colleague's report of a yes mentions you only in the credit that they can leave out" {
  plot = sequels[each(0..sequels.size)]
  is_moody = plot.first is :tell(asker, _, _) and asker != :odile
  for step in steps_in(plot.first) {
    if step is :ask(request) { expect not is_moody or can_be_overruled(request.yes) }
  }
}
