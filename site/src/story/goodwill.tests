import ../mail/helpers { rule, rulebook }
import ../mail/rules { Rulebook }
import ./handover
import ./helpers as story_helpers { all_week, play, three_rules }
import ./review

// Bernard, Noor, Gus, Wen, Rex and Kit.
fn counts(mail: [Message]) -> List<Int> {
  Person.all.filter(keeps_count).map(person => Int(count(person, mail)))
}

test "the starting rules leave Gus loyal and Rex fed up" {
  mail = play(all_week(handover.first_draft))
  expect counts(mail) == [0, -2, 3, -2, -3, 0]
  expect [Person.gus, :rex, :noor].map(it => mood_at(count(it, mail)))
    == [some(:loyal), some(:fed_up), none]
}

test "three rules that win the first year leave nobody fed up" {
  mail = play(all_week(three_rules))
  expect review.merit(mail) == 14 and counts(mail) == [2, 1, 3, 1, 0, 2]
}

test "a count stays within its limits at every step, and not only at the end" {
  (agreeable, strict) = (rulebook([rule(:approve)]), rulebook([rule(:decline)]))
  days: List<Rulebook> = List.filled(5, agreeable) + List.filled(3, strict)
  mail = play(days)
  answers = mail.filter(it => it.from == :you and it.to == :gus).map(it => it.kind)
  expect answers == List.filled(4, message.Kind.answer(:yes)) + [:answer(:no), :answer(:no)]
  expect count(:gus, mail) == 1
}

test "a forward costs you with whoever gets it, and an answer on your behalf counts for nothing" {
  expect counts(play(all_week(rulebook([rule(:forward(:kit))])))) == [0, 0, 0, 0, 0, -3]
}

test "stalling wears everyone out, and the out-of-office reply nobody" {
  expect counts(play(all_week(rulebook([rule(:stall)])))) == List.filled(6, -3)
  expect counts(play(all_week(rulebook([])))) == List.filled(6, 0)
}
