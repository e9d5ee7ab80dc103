// Whole weeks, most of them played by drawn rules.
import ../mail/helpers { rule, rulebook }
import ../mail/message { Message }
import ../mail/people { Person }
import ../mail/rules { Action, Position, Rule, Rulebook }
import ../vacation { Change, Vacation }
import ./goodwill { check_moods }
import ./helpers as story_helpers { all_week, play }
import ./outcomes { check_thread, forwards }
import ./plots { unfounded }
import ./review
import ./year { Year }

// The words that the plots really use, since a rule with any others would match nothing.
type Word = urgent | please | invoice | repair | bulk | exciting | entire | noted
type Sender = Person where it.is_colleague or it is :impostor | :press
data Choice { action: Action, word: Word?, sender: Sender? }
data Edit { from: Position, to: Position, choice: Choice }

fn rule_from(choice: Choice) -> Rule {
  match choice.word {
    some(word) => rule(choice.action, from: choice.sender, words: [word.name])
    none => rule(choice.action, from: choice.sender)
  }
}

fn rules_from(choices: [Choice]) -> Rulebook { rulebook(choices.first_items(5).map(rule_from)) }

fn check_week(messages: [Message], year: Year = :first) {
  expect messages.is_sorted_by(message => message.sent)
  expect messages.last()?.kind is some(:ending(_))
  for thread, plot in year.plots() {
    check_thread(plot, messages.filter(message => message.thread == thread))
  }

  // The score that the last screen works out from the whole week is the one that Odile went by.
  to_odile = messages.filter(it => it.to == :odile and it.fate != :circled)
  verdict = review.verdict(review.merit(to_odile), review.boasts(to_odile))
  expect messages.last_where(it => it.to == :you)?.body == review.letter(verdict).replace("\n", " ")
}

test "whatever one answer is given to everything, each plot comes to an end" {
  for action in [Action.approve, :decline] + forwards {
    messages = play(all_week(rulebook([rule(action)])))
    check_week(messages)
    expect messages.count(message => message.kind is :report(_) | :ending(_))
      == plots.first_july.size
  }
}

test "any rules give an orderly week" (choices: List<Choice>) {
  check_week(play(all_week(rules_from(choices))))
}

test "rules that change every evening give an orderly week, and no day's mail is rewritten" (
  first: [Choice; 5],
  edits: [Edit; 7],
) {
  set_time_limit(120s)
  var trip = Vacation(rules_from(first))
  trip.next_day()
  var so_far = play(trip.rulebooks())
  for Edit { from, to, choice } in edits {
    expect trip.change_rule(Change { from, to, rule: rule_from(choice) })
    trip.next_day()
    messages = play(trip.rulebooks())
    expect messages.starts_with(so_far)
    expect messages[so_far.size..].all(it => it.sent.day == trip.today())
    so_far = messages
  }

  check_week(so_far)
}

test "tonight's change leaves earlier mail as it was" (before: List<Choice>, after: List<Choice>) {
  days = List.filled(3, rules_from(before))
  so_far = play(days)
  expect play(days + [rules_from(after)]).starts_with(so_far)
}

test "any first year leads to an orderly second, whose twelve plots are reported in time" (
  before: [Choice; 5],
  first: [Choice; 5],
  edits: [Edit; 7],
) {
  set_time_limit(120s)
  last_year = play(all_week(rules_from(before)))
  year = Year.second(last_year)
  var trip = Vacation(rules_from(first)), so_far = List<Message>()
  for day in 0..8 {
    trip.next_day()
    messages = play(trip.rulebooks(), year: year)
    expect messages.starts_with(so_far) and messages[so_far.size..].all(it => it.sent.day == day)
    so_far = messages
    if edits.get(day) is some(Edit { from, to, choice }) {
      expect trip.change_rule(Change { from, to, rule: rule_from(choice) })
    }
  }

  check_week(so_far, year: year)
  check_moods(last_year, so_far)
  expect so_far.count(it => it.kind is :report(_) and it.sent.day <= 6) == 12
  expect unfounded(so_far) == []
}
