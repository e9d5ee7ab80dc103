// Each plot by itself, played in every way that rules could treat its mail.
import ../mail/helpers { rule, rulebook }
import ../mail/message { Message }
import ../mail/people { Person, colleagues }
import ../mail/rules { Action, Rule }
import ../mail/week { time_on }
import ./circles { circle_for }
import ./endings { Ending }
import ./helpers as story_helpers { ending_of, headlines, run_office, year_with }
import ./news { Merit, Prop, wrong_times }
import ./plots { unfounded }
import ./plots/weekend
import ./script { Plot, Request, Step, report }
import ./year { Year }

pub const forwards: List<Action> = colleagues().map(it => Action.forward(it))

// The second year's plots, in both of their ways, without Odile's letter.
pub const sequels: List<Plot> =
  Set.of(plots.next_july([]) + plots.next_july(Prop.all)).keys().filter(it => it != weekend.future)

pub fn steps_in(step: Step) -> List<Step> {
  next: List<Step> = match step {
    :tell(_, _, then) | :tomorrow(then) => [then]
    :ask(request) => [request.yes, request.no, request.silence]
    :if_told(_, then, otherwise) => [then, otherwise]
    :report(_, _) | :go_ahead(_, _, _) | :review => []
  }

  [step] + next.flat_map(steps_in)
}

pub fn requests_in(plot: Plot) -> List<Request> {
  steps_in(plot.first).filter_map(it => if it is :ask(request) { request } else { none })
}

// What has to be true of any thread, once its week is over.
pub fn check_thread(plot: Plot, mail: [Message]) {
  for message in mail {
    expect 8 * 60 <= message.sent.minute < 22 * 60
    expect not message.body.contains("<") and not message.body.contains("\n")
  }

  // A thread ends in its one piece of news, unless Sunday's answer has put it off until you're
  // back.
  last = mail.last() else panic("the thread never began")
  news = mail.filter(message => message.kind is :report(_) | :ending(_))
  if news.is_empty() {
    expect last.sent.day == 6 and last.kind is :answer(_) | :boast
  } else {
    expect news == [last]
  }

  // A circle is the end of its thread, and is always news.
  if mail.find_where(message => message.fate == :circled) is some(at) {
    expect mail[at + 1..] == news
    headline = circle_for(plot, mail[at])
    expect news[0].kind is :report(it) and it.headline == headline and not headline.is_empty()
  }
}

// Plays the last of `plots` in every way that rules could treat its mail, and returns the thread
// of each. `days` has each day's rules, which settle the first `settled` messages to you.
pub fn every_outcome(
  plots: [Plot],
  days: [List<Rule>],
  settled: Size = 0,
  year: Year = :first,
) -> List<List<Message>> {
  thread = plots.size - 1
  post = run_office(days.map(rules => rulebook(rules)), year: year, plots: plots).post
  mail = post.messages.filter(it => it.thread == thread)
  next = post.received_by(:you).filter(it => it.thread == thread).get(settled) else {
    check_thread(plots[thread], mail)
    return [mail]
  }

  expect next.fate == :unmatched
  var outcomes = every_outcome(plots, days, settled + 1, year)
  for action in [Action.approve, :decline, :stall] + forwards {
    var with_rule = days.list()
    with_rule[next.sent.day].push(rule(action, words: [next.body]))
    outcomes.append(every_outcome(plots, with_rule, settled + 1, year))
  }

  outcomes
}

// These stand in for the rest of the week, which only reaches a plot through Odile's inbox.
fn on_monday(first: Step) -> Plot {
  Plot { subject: "Earlier", opens: time_on(:monday, 8, 0), from: :city, first }
}

fn news_of(merit: Merit, prop: Prop? = none) -> Plot {
  on_monday(report(merit, "News", "", prop: prop))
}

// Every outcome of a first-year plot, whatever Odile had been told before it.
pub fn every_telling(plot: Plot) -> List<List<Message>> {
  no_rules = List.filled(8, List<Rule>())
  var outcomes = every_outcome([plot], no_rules)
  for step in steps_in(plot.first) {
    if step is :if_told(prop, _, _) {
      outcomes.append(every_outcome([news_of(0, prop: prop), plot], no_rules))
    }
  }

  outcomes
}

pub fn everyone_at(count: Int) -> Year { year_with(Person.all.map(it => (it, count))) }

// At 2 or -2, a mood can begin partway through.
pub const starting_counts = [-3, -2, 0, 2, 3]

// Every outcome of a second-year plot, in every mood.
pub fn every_sequel_telling(plot: Plot) -> List<List<Message>> {
  no_rules = List.filled(8, List<Rule>())
  starting_counts.flat_map(count => every_outcome([plot], no_rules, year: everyone_at(count)))
}

// Every outcome of Odile's letter, for each of her verdicts.
pub fn every_review(year: Year = :first) -> List<List<Message>> {
  done = report(0, "Done", "")
  request = Request { body: "An errand.", yes: done, no: done, silence: done, circle: "Circle" }
  days = [[rule(:forward(:kit))]] + List.filled(7, List<Rule>())
  weeks: List<List<Plot>> = [
    [news_of(-1)],
    [],
    List.filled(5, news_of(2)),
    List.filled(11, news_of(2)),
    List.filled(5, on_monday(:ask(request))),
  ]

  weeks.flat_map(earlier => every_outcome(earlier + [weekend.future], days, year: year))
}

fn expect_every_headline(plot: Plot, tellings: [List<Message>]) {
  had = tellings.flat_map(mail => headlines(mail))
  written: List<Text> = steps_in(plot.first)
    .filter_map(it => if it is :report(_, news) | :go_ahead(_, _, news) {
      news.headline
    } else {
      none
    })

  circles: List<Text> = requests_in(plot).map(it => it.circle)
  expect Set.of(had) == Set.of(written + circles)
}

test "however its mail is treated, each plot ends, and each of its headlines can be had" {
  set_time_limit(120s)
  plot = plots.first_july[each(0..plots.first_july.size - 1)]
  expect_every_headline(plot, every_telling(plot))
}

test "in any mood, a second-year plot asks you something, and is reported truly and in time" {
  set_time_limit(120s)
  plot = sequels[each(0..sequels.size)]
  tellings = every_sequel_telling(plot)
  expect_every_headline(plot, tellings)
  for mail in tellings {
    expect mail.any(it => it.to == :you)
    expect mail.last() is some(last) and last.kind is :report(_) and last.sent.day <= 6
    expect wrong_times(mail) == [] and unfounded(mail) == []
  }
}

test "whatever Odile decides, and however her letter is treated, there's an ending" {
  endings = every_review().filter_map(mail => ending_of(mail))

  // There are five verdicts, and a letter gets one of four answers or goes to one of seven people.
  expect endings.size == 5 * 11 and Set.of(endings) == Set.of(Ending.all)
}
