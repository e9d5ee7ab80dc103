import ../mail/helpers { rule, rulebook }
import ../mail/message { Message }
import ../mail/people { colleagues }
import ../mail/rules { Action, Rulebook }
import ./office

// The words that the plots really use, since a rule with any others would match nothing.
type Word = urgent | please | invoice | repair | bulk | exciting | entire | noted
data Choice { action: Action, word: Word? }

fn rules_from(choices: [Choice]) -> Rulebook {
  rulebook(choices.first_items(5).map(it => match it.word {
    some(word) => rule(it.action, words: [word.name])
    none => rule(it.action)
  }))
}

fn week_with(rules: Rulebook) -> List<Message> {
  office.run(all, "Sam", List.filled(8, rules)).messages
}

fn check_week(messages: [Message]) {
  expect messages.is_sorted_by(message => message.sent)
  for message in messages {
    expect 8 * 60 <= message.sent.minute < 22 * 60
    expect not message.body.contains("<") and not message.body.contains("\n")
  }

  expect messages.last()?.kind is some(:ending(_))
  for thread in 0..all.size {
    mail = messages.filter(message => message.thread == thread)
    news = mail.filter(message => message.kind is :report(_))
    expect not mail.is_empty() and news.size <= 1

    // A circle is the end of its thread, and is always news.
    if mail.find_where(message => message.fate == :circled) is some(at) {
      expect mail[at + 1..] == news
      expect news[0].kind is :report(it) and it.headline == all[thread].circle
    }
  }
}

test "whatever one answer is given to everything, each plot comes to an end" {
  for action in [Action.approve, :decline] + colleagues().map(it => Action.forward(it)) {
    messages = week_with(rulebook([rule(action)]))
    check_week(messages)
    expect messages.count(message => message.kind is :report(_) | :ending(_)) == all.size
  }
}

test "any rules give an orderly week" (choices: List<Choice>) {
  check_week(week_with(rules_from(choices)))
}

test "tonight's change leaves earlier mail as it was" (before: List<Choice>, after: List<Choice>) {
  days = List.filled(3, rules_from(before))
  so_far = office.run(all, "Sam", days).messages
  expect office.run(all, "Sam", days + [rules_from(after)]).messages.starts_with(so_far)
}

fn asks_about_chairs(rules: Rulebook) -> Bool {
  week_with(rules).any(message => message.from == :odile and message.body.contains("400 chairs"))
}

test "Odile asks about the chairs only if she was told of them" {
  expect asks_about_chairs(rulebook([rule(:approve)]))
  expect not asks_about_chairs(rulebook([rule(:decline, words: ["400"]), rule(:approve)]))
}
