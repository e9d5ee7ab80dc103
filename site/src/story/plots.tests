import codec
import sha256
import ../mail/helpers { rule, rulebook }
import ../mail/message { Message }
import ../mail/people { Person, colleagues }
import ../mail/rules { Action, Position, Rule, Rulebook }
import ../mail/week { time_on }
import ../vacation { Change, Vacation }
import ./endings { Ending }
import ./helpers as story_helpers {
  all_week, ending_of, headlines, plain_words, play, run_office, wrong_times, year_with,
}
import ./news { Merit, Prop }
import ./review
import ./script { Request, Step, report }
import ./year { Year }

// The words that the plots really use, since a rule with any others would match nothing.
type Word = urgent | please | invoice | repair | bulk | exciting | entire | noted
type Sender = Person where it.is_colleague or it is :impostor | :press
data Choice { action: Action, word: Word?, sender: Sender? }

fn rule_from(choice: Choice) -> Rule {
  match choice.word {
    some(word) => rule(choice.action, from: choice.sender, words: [word.name])
    none => rule(choice.action, from: choice.sender)
  }
}

fn rules_from(choices: [Choice]) -> Rulebook { rulebook(choices.first_items(5).map(rule_from)) }

const forwards: List<Action> = colleagues().map(it => Action.forward(it))

fn check_week(messages: [Message], plots: [Plot] = all) {
  expect messages.is_sorted_by(message => message.sent)
  expect messages.last()?.kind is some(:ending(_))
  for thread, plot in plots {
    check_thread(plot, messages.filter(message => message.thread == thread))
  }

  // The score that the last screen works out from the whole week is the one that Odile went by.
  to_odile = messages.filter(it => it.to == :odile and it.fate != :circled)
  verdict = review.verdict(review.merit(to_odile), review.boasts(to_odile))
  expect messages.last_where(it => it.to == :you)?.body == review.letter(verdict).replace("\n", " ")
}

fn check_thread(plot: Plot, mail: [Message]) {
  for message in mail {
    expect 8 * 60 <= message.sent.minute < 22 * 60
    expect not message.body.contains("<") and not message.body.contains("\n")
  }

  // A thread ends in its one piece of news, unless Sunday's answer has put it off until you're
  // back.
  last = mail.last() else panic("the thread never began")
  news = mail.filter(message => message.kind is :report(_) | :ending(_))
  if news.is_empty() {
    expect last.sent.day == 6 and last.kind is :answer(_) | :boast
  } else {
    expect news == [last]
  }

  // A circle is the end of its thread, and is always news.
  if mail.find_where(message => message.fate == :circled) is some(at) {
    expect mail[at + 1..] == news
    headline = circle_for(plot, mail[at])
    expect news[0].kind is :report(it) and it.headline == headline and not headline.is_empty()
  }
}

fn requests_in(plot: Plot) -> List<Request> {
  steps_in(plot.first).filter_map(it => if it is :ask(request) { request } else { none })
}

// The headline for the request that this message asks, which is known by how it ends.
fn circle_for(plot: Plot, message: Message) -> Text {
  asked = requests_in(plot).first_where(request => {
    message.body.ends_with(
      request.body.replace("\n", " ").split_text("<reply>").list().last() else ""
    )
  })

  (asked else panic("only a request can go in a circle")).circle else plot.circle
}

test "whatever one answer is given to everything, each plot comes to an end" {
  for action in [Action.approve, :decline] + forwards {
    messages = play(all_week(rulebook([rule(action)])))
    check_week(messages)
    expect messages.count(message => message.kind is :report(_) | :ending(_)) == all.size
  }
}

test "any rules give an orderly week" (choices: List<Choice>) {
  check_week(play(all_week(rules_from(choices))))
}

data Edit { from: Position, to: Position, choice: Choice }

test "so do rules that change every evening, and no day's mail is ever rewritten" (
  first: [Choice; 5],
  edits: [Edit; 7],
) {
  set_time_limit(120s)
  var trip = Vacation(rules_from(first))
  trip.next_day()
  var so_far = play(trip.rulebooks())
  for Edit { from, to, choice } in edits {
    expect trip.change_rule(Change { from, to, rule: rule_from(choice) })
    trip.next_day()
    messages = play(trip.rulebooks())
    expect messages.starts_with(so_far)
    expect messages[so_far.size..].all(it => it.sent.day == trip.today())
    so_far = messages
  }

  check_week(so_far)
}

test "tonight's change leaves earlier mail as it was" (before: List<Choice>, after: List<Choice>) {
  days = List.filled(3, rules_from(before))
  so_far = play(days)
  expect play(days + [rules_from(after)]).starts_with(so_far)
}

fn asks_about_chairs(rules: Rulebook) -> Bool {
  play(all_week(rules)).any(it => it.from == :odile and it.body.contains("400 chairs"))
}

test "Odile asks about the chairs only if she was told of them" {
  expect asks_about_chairs(rulebook([rule(:approve)]))
  expect not asks_about_chairs(rulebook([rule(:decline, words: ["400"]), rule(:approve)]))
}

// Plays the last of `plots` in every way that rules could treat its mail, and returns the thread
// of each. `days` has each day's rules, which settle the first `settled` messages to you.
fn every_outcome(
  plots: [Plot],
  days: [List<Rule>],
  settled: Size = 0,
  year: Year = :first,
) -> List<List<Message>> {
  thread = plots.size - 1
  post = run_office(days.map(rules => rulebook(rules)), year: year, plots: plots).post
  mail = post.messages.filter(it => it.thread == thread)
  next = post.received_by(:you).filter(it => it.thread == thread).get(settled) else {
    check_thread(plots[thread], mail)
    return [mail]
  }

  expect next.fate == :unmatched
  var outcomes = every_outcome(plots, days, settled + 1, year)
  for action in [Action.approve, :decline, :stall] + forwards {
    var with_rule = days.list()
    with_rule[next.sent.day].push(rule(action, words: [next.body]))
    outcomes.append(every_outcome(plots, with_rule, settled + 1, year))
  }

  outcomes
}

// These stand in for the rest of the week, which only reaches a plot through Odile's inbox.
fn on_monday(first: Step) -> Plot {
  Plot { subject: "Earlier", opens: time_on(:monday, 8, 0), from: :city, first, circle: "Circle" }
}

fn news_of(merit: Merit, prop: Prop? = none) -> Plot {
  on_monday(report(merit, "News", "", prop: prop))
}

fn steps_in(step: Step) -> List<Step> {
  next: List<Step> = match step {
    :tell(_, _, then) | :tomorrow(then) => [then]
    :ask(request) => [request.yes, request.no, request.silence]
    :if_told(_, then, otherwise) => [then, otherwise]
    :report(_, _) | :go_ahead(_, _, _) | :review => []
  }

  [step] + next.flat_map(steps_in)
}

fn every_telling(plot: Plot) -> List<List<Message>> {
  no_rules = List.filled(8, List<Rule>())
  var outcomes = every_outcome([plot], no_rules)
  for step in steps_in(plot.first) {
    if step is :if_told(prop, _, _) {
      outcomes.append(every_outcome([news_of(0, prop: prop), plot], no_rules))
    }
  }

  outcomes
}

fn expect_every_headline(plot: Plot, tellings: [List<Message>]) {
  had = tellings.flat_map(mail => headlines(mail))
  written: List<Text> = steps_in(plot.first)
    .filter_map(it => if it is :report(_, news) | :go_ahead(_, _, news) {
      news.headline
    } else {
      none
    })

  circles: List<Text> = [plot.circle] + requests_in(plot).filter_map(it => it.circle)
  expect Set.of(had) == Set.of(written + circles)
}

test "however its mail is treated, each plot ends, and each of its headlines can be had" {
  set_time_limit(120s)
  plot = all[each(0..all.size - 1)]
  expect_every_headline(plot, every_telling(plot))
}

test "however late you answer, no report or headline is wrong about when, or how quickly" {
  set_time_limit(120s)
  expect Set.of(all.flat_map(every_telling).flat_map(mail => wrong_times(mail))).keys() == []
}

fn every_review(year: Year = :first) -> List<List<Message>> {
  done = report(0, "Done", "")
  errand = on_monday(:ask(Request { body: "An errand.", yes: done, no: done, silence: done }))
  days = [[rule(:forward(:kit))]] + List.filled(7, List<Rule>())
  weeks: List<List<Plot>> = [
    [news_of(-1)],
    [],
    List.filled(5, news_of(2)),
    List.filled(11, news_of(2)),
    List.filled(5, errand),
  ]

  weeks.flat_map(earlier => every_outcome(earlier + [weekend.future], days, year: year))
}

test "whatever Odile decides, and however her letter is treated, there's an ending" {
  endings = every_review().filter_map(mail => ending_of(mail))

  // There are five verdicts, and a letter gets one of four answers or goes to one of seven people.
  expect endings.size == 5 * 11 and Set.of(endings) == Set.of(Ending.all)
}

// All that a score or an ending can depend on. No rule sees the words of mail to anyone else.
fn consequences(message: Message) -> Text {
  effect: Text = match message.kind {
    :report(news) => "{news.merit} {news.prop?.name else ""} {news.clears?.name else ""}"
    :ending(ending) => ending.name
    :boast => "boast"
    _ if message.to == :you => "{message.subject} {message.body}"
    else => ""
  }

  "{message.sent.day} {message.sent.minute} {message.from.name} {message.to.name} {effect}"
}

fn fingerprint(outcomes: [List<Message>]) -> Text {
  codec.hex(sha256.sha256(outcomes.flat_map(mail => mail.map(consequences)).join("\n")))[..8]
}

// Only choices are saved, and rules match on wording. So one new word in a request, a chaser or
// Odile's letter could change the score or the ending of a week that someone has already played.
test "the same choices have the same consequences as in the first years that people have saved" {
  set_time_limit(120s)
  outcomes = all.map(it => if it == weekend.future { every_review() } else { every_telling(it) })
  expect outcomes.map(it => fingerprint(it)) == [
    "921618a2", "d8787d06", "1cd53cec", "3cdc88c0", "b6debf79", "61c1b7ea", "f66375f0", "be5ec569",
    "d54461b7", "98e83eef", "38c89f40", "ed36265d", "9c5ff244", "1268351b", "e9c6ff42", "38c31571",
  ]
}

// The second year's plots, in both of their ways, without Odile's letter.
const sequels: List<Plot> =
  Set.of(next_july([]) + next_july(Prop.all)).keys().filter(plot => plot != weekend.future)

fn everyone_at(count: Int) -> Year { year_with(Person.all.map(it => (it, count))) }

// At 2 or -2, a mood can begin partway through.
const starting_counts = [-3, -2, 0, 2, 3]

fn every_sequel_telling(plot: Plot) -> List<List<Message>> {
  no_rules = List.filled(8, List<Rule>())
  starting_counts.flat_map(count => every_outcome([plot], no_rules, year: everyone_at(count)))
}

test "the same choices have the same consequences as in the second years that people have saved" {
  set_time_limit(120s)
  expect sequels.map(plot => fingerprint(every_sequel_telling(plot))) == [
    "77e8639e", "70bf9b9c", "4727bd4b", "17e3cf31", "414facf5", "0b7c83fd", "274ef2d0", "351fa952",
    "2dab9c20", "15db8c57", "0d9d5e1e", "a48c9008", "29c80ccd", "05a6295f", "aa6ffe21", "af275373",
    "9a6e595c", "2e54eae9", "10afa7c3", "f8c6a34e",
  ]

  reviews = starting_counts.flat_map(count => every_review(year: everyone_at(count)))
  expect fingerprint(reviews) == "23741187"
}

// The ways of naming each thing that a plot can depend on.
const topics: List<Text> = [
  "400", "yacht", "bee bees queen", "clyp", "fire", "alpaca douglas", "border", "duck ducks pond",
]

fn brings_up(message: Message, topic: Str) -> Bool {
  headline = if message.kind is :report(news) { news.headline } else { "" }
  text = plain_words("{message.subject} {message.body} {headline}")
  topic.words().list().any(word => text.contains(" {word} "))
}

// Mail in which a colleague brings up one of those without having had any about it.
fn unfounded(mail: [Message]) -> List<Text> {
  var found = List<Text>()
  for at, message in mail {
    if not message.from.is_colleague { continue }
    inbox = mail[..at].filter(it => it.to == message.from and it.fate != :circled)
    for topic in topics {
      if brings_up(message, topic) and not inbox.any(it => brings_up(it, topic)) {
        found.push(message.body)
      }
    }
  }

  found
}

test "in any mood, a second-year plot asks you something, and is reported truly and in time" {
  set_time_limit(120s)
  plot = sequels[each(0..sequels.size)]
  tellings = every_sequel_telling(plot)
  expect_every_headline(plot, tellings)
  for mail in tellings {
    expect mail.any(it => it.to == :you)
    expect mail.last() is some(last) and last.kind is :report(_) and last.sent.day <= 6
    expect wrong_times(mail) == [] and unfounded(mail) == []
  }
}

// Whether all that can follow a yes is also true if someone has only taken your answer as one.
fn can_be_overruled(yes: Step) -> Bool {
  match yes {
    :go_ahead(_, body, news) =>
      not body.contains("<") and not news.headline.lower_ascii().contains("you")
    :tomorrow(next) => can_be_overruled(next)
    :ask(follow_up) => not follow_up.body.contains("<reply>")
    else => false
  }
}

test "a colleague's report of a yes mentions you only in the credit that they can leave out" {
  plot = sequels[each(0..sequels.size)]
  is_moody = plot.first is :tell(asker, _, _) and asker != :odile
  for step in steps_in(plot.first) {
    if step is :ask(request) { expect not is_moody or can_be_overruled(request.yes) }
  }
}

// Goodwill, written from the ticket and apart from the code.
fn expected_count(person: Person, both_years: [Message]) -> Int {
  var count = 0
  for message in both_years.filter(it => it.from == :you and it.to == person) {
    if message.kind == :answer(:yes) and count < 3 { count += 1 }
    if message.kind is :answer(:no | :later) | :forward(_) and count > -3 { count -= 1 }
  }

  count
}

// What each colleague did about each message from your rules fits the count that they had before
// it.
fn check_moods(last_year: List<Message>, mail: [Message]) {
  year = Year.second(last_year)
  for id, reply in mail {
    if reply.from != :you or not reply.to.is_colleague or reply.to == :odile { continue }
    count = expected_count(reply.to, last_year + mail[..id])
    expect year.goodwill(reply.to, mail[..id]) == count
    next = mail.first_where(it => it.cause == id) else panic("nothing came of an answer")
    is_chaser = next.body.contains("given it a day") or next.body.starts_with("This is now urgent")
    if next.body.starts_with("Are you sure?") {
      expect count == 3
        and reply.kind is :answer(:yes | :no)
        and next.sent.day == reply.sent.day + 1
    }

    if reply.kind == :answer(:later) and count == -3 { expect not is_chaser }
    if reply.kind is :forward(_) and count == -3 and reply.subject != "Your future" {
      expect (next.to, next.fate) == (:you, :circled)
    }
  }
}

test "any first year leads to an orderly second, whose twelve plots are reported in time" (
  before: [Choice; 5],
  first: [Choice; 5],
  edits: [Edit; 7],
) {
  set_time_limit(120s)
  last_year = play(all_week(rules_from(before)))
  year = Year.second(last_year)
  var trip = Vacation(rules_from(first)), so_far = List<Message>()
  for day in 0..8 {
    trip.next_day()
    messages = play(trip.rulebooks(), year: year)
    expect messages.starts_with(so_far) and messages[so_far.size..].all(it => it.sent.day == day)
    so_far = messages
    if edits.get(day) is some(Edit { from, to, choice }) {
      expect trip.change_rule(Change { from, to, rule: rule_from(choice) })
    }
  }

  check_week(so_far, year.plots())
  check_moods(last_year, so_far)
  expect so_far.count(it => it.kind is :report(_) and it.sent.day <= 6) == 12
  expect unfounded(so_far) == []
}

// By the time of each follow-up, its thread has said that something is so. `things` are the words
// for that, and `prop` is how the office would show it. The rows go by the follow-up's own words.
data Standing { asked: Text, things: Text, prop: Prop? = none }

const standings: List<Standing> = [
  Standing { asked: "discount starts at 400", things: "one chair" },
  Standing { asked: "Chairs have made us soft", things: "chairs" },
  Standing { asked: "the entire pension fund", things: "gift cards" },
  Standing { asked: "Since we have no wire", things: "wire" },
  Standing { asked: "Phase two: nobody owns", things: "clyp", prop: :new_sign },
  Standing { asked: "the entire hive indoors", things: "hive bees", prop: :hive },
  Standing { asked: "slightly on fire", things: "fire", prop: :fire },
  Standing { asked: "They signed!", things: "order", prop: :statue },
  Standing { asked: "demands satisfaction", things: "duel" },
  Standing { asked: "Could we hire him?", things: "douglas", prop: :alpaca },
  Standing { asked: "declined not to sign", things: "contract", prop: :border },
  Standing { asked: "As money wasn't approved", things: "unpaid" },
  Standing { asked: "It's a pond now", things: "pond ducks", prop: :pond },
  Standing { asked: "each of them a footstool", things: "400 chairs", prop: :chairs },
  Standing { asked: "Sales are up a third", things: "jingle sales" },
  Standing { asked: "the deeds of the building", things: "invoice" },
  Standing { asked: "have balanced the books", things: "bees books", prop: :swarm },
  Standing { asked: "outgrown the cupboard", things: "fire", prop: :fire },
  Standing { asked: "loves Cardboard You", things: "cardboard", prop: :cutout },
  Standing { asked: "duly failed to reject it", things: "merger", prop: :border },
  Standing { asked: "goes round the block", things: "ducks visitors", prop: :pond },
  Standing { asked: "humidifier's a triumph", things: "humidifier" },
  Standing { asked: "left us the dinosaur", things: "dinosaur", prop: :dinosaur },
]

// The ways in which a headline says that something has gone.
const departures: List<Text> = [
  "away", "out", "off", "home", "back", "drops", "cancels", "loses", "recycled",
]

// A circle leaves only a committee, so the office has just what the plot began with.
fn is_left_after_a_circle(plot: Plot, prop: Prop) -> Bool {
  next_july([prop]).has(plot) and not next_july([]).has(plot)
}

test "a circle's news takes up whatever its thread has said, and says if that has gone" {
  set_time_limit(120s)
  plots = all.filter(it => it != weekend.future) + sequels
  plot = plots[each(0..plots.size)]
  tellings = if all.has(plot) {
    every_telling(plot)
  } else {
    every_outcome([plot], List.filled(8, List<Rule>()), year: everyone_at(0))
  }

  for mail in tellings {
    circle = mail.first_where(it => it.fate == :circled) else continue
    :report(news) = mail[mail.size - 1].kind else panic("a circle is always news")
    expect (news.merit, news.prop, news.clears) == (-1, :committee, none)

    // A chaser ends with the request that it repeats.
    first = mail.first_where(it => it.to == :you) else panic("a circle begins with a request")
    if circle.body.ends_with(first.body) {
      expect news.headline == plot.circle
      continue
    }

    standing = standings.first_where(it => circle.body.contains(it.asked))
      else panic("this follow-up needs a row in `standings`: {circle.body}")
    said = plain_words(news.headline)
    for thing in standing.things.words() { expect said.contains(" {thing} ") }
    if standing.prop is some(prop) {
      expect departures.any(it => said.contains(" {it} ")) != is_left_after_a_circle(plot, prop)
    }
  }
}
