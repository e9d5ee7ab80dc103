import ../mail/helpers { rule, rulebook }
import ../mail/message { Message }
import ../mail/people { Person, colleagues }
import ../mail/rules { Action, Position, Rule, Rulebook }
import ../vacation { Change, Vacation }
import ./office
import ./review

// The words that the plots really use, since a rule with any others would match nothing.
type Word = urgent | please | invoice | repair | bulk | exciting | entire | noted
type Sender = Person where it.is_colleague or it is :impostor | :press
data Choice { action: Action, word: Word?, sender: Sender? }

fn rule_from(choice: Choice) -> Rule {
  match choice.word {
    some(word) => rule(choice.action, from: choice.sender, words: [word.name])
    none => rule(choice.action, from: choice.sender)
  }
}

fn rules_from(choices: [Choice]) -> Rulebook { rulebook(choices.first_items(5).map(rule_from)) }

fn week_with(rules: Rulebook) -> List<Message> {
  office.run(all, "Sam", List.filled(8, rules)).messages
}

fn check_week(messages: [Message]) {
  expect messages.is_sorted_by(message => message.sent)
  expect messages.last()?.kind is some(:ending(_))
  for thread, plot in all {
    check_thread(plot, messages.filter(message => message.thread == thread))
  }

  // The score that the last screen works out from the whole week is the one that Odile went by.
  to_odile = messages.filter(it => it.to == :odile and it.fate != :circled)
  verdict = review.verdict(review.merit(to_odile), review.boasts(to_odile))
  expect messages.last_where(it => it.to == :you)?.body == review.letter(verdict).replace("\n", " ")
}

fn check_thread(plot: Plot, mail: [Message]) {
  for message in mail {
    expect 8 * 60 <= message.sent.minute < 22 * 60
    expect not message.body.contains("<") and not message.body.contains("\n")
  }

  // A thread ends in its one piece of news, unless Sunday's answer has put it off until you're
  // back.
  last = mail.last() else panic("the thread never began")
  news = mail.filter(message => message.kind is :report(_) | :ending(_))
  if news.is_empty() {
    expect last.sent.day == 6 and last.kind is :answer(_) | :boast
  } else {
    expect news == [last]
  }

  // A circle is the end of its thread, and is always news.
  if mail.find_where(message => message.fate == :circled) is some(at) {
    expect mail[at + 1..] == news
    expect news[0].kind is :report(it) and it.headline == plot.circle and not plot.circle.is_empty()
  }
}

test "whatever one answer is given to everything, each plot comes to an end" {
  for action in [Action.approve, :decline] + colleagues().map(it => Action.forward(it)) {
    messages = week_with(rulebook([rule(action)]))
    check_week(messages)
    expect messages.count(message => message.kind is :report(_) | :ending(_)) == all.size
  }
}

test "any rules give an orderly week" (choices: List<Choice>) {
  check_week(week_with(rules_from(choices)))
}

data Edit { from: Position, to: Position, choice: Choice }

test "so do rules that change every evening, and no day's mail is ever rewritten" (
  first: [Choice; 5],
  edits: [Edit; 7],
) {
  set_time_limit(120s)
  var trip = Vacation(rules_from(first))
  trip.next_day()
  var so_far = office.run(all, "Sam", trip.rulebooks()).messages
  for Edit { from, to, choice } in edits {
    expect trip.change_rule(Change { from, to, rule: rule_from(choice) })
    trip.next_day()
    messages = office.run(all, "Sam", trip.rulebooks()).messages
    expect messages.starts_with(so_far)
    expect messages[so_far.size..].all(it => it.sent.day == trip.today())
    so_far = messages
  }

  check_week(so_far)
}

test "tonight's change leaves earlier mail as it was" (before: List<Choice>, after: List<Choice>) {
  days = List.filled(3, rules_from(before))
  so_far = office.run(all, "Sam", days).messages
  expect office.run(all, "Sam", days + [rules_from(after)]).messages.starts_with(so_far)
}

fn asks_about_chairs(rules: Rulebook) -> Bool {
  week_with(rules).any(message => message.from == :odile and message.body.contains("400 chairs"))
}

test "Odile asks about the chairs only if she was told of them" {
  expect asks_about_chairs(rulebook([rule(:approve)]))
  expect not asks_about_chairs(rulebook([rule(:decline, words: ["400"]), rule(:approve)]))
}
