import ../mail/helpers { rule, rulebook }
import ../mail/rules { Rulebook }
import ./handover
import ./helpers as story_helpers { all_week, play, three_rules }
import ./review
import ./year { Year }

// Bernard, Noor, Gus, Wen, Rex and Kit.
fn counts(mail: [Message]) -> List<Int> {
  Person.all.filter(keeps_count).map(person => Int(count(person, mail)))
}

test "the starting rules leave Gus loyal and Rex fed up" {
  mail = play(all_week(handover.first_draft))
  expect counts(mail) == [0, -2, 3, -2, -3, 0]
  expect [Person.gus, :rex, :noor].map(it => mood_at(count(it, mail)))
    == [some(:loyal), some(:fed_up), none]
}

test "three rules that win the first year leave nobody fed up" {
  mail = play(all_week(three_rules))
  expect review.merit(mail) == 14 and counts(mail) == [2, 1, 3, 1, 0, 2]
}

test "a count stays within its limits at every step, and not only at the end" {
  (agreeable, strict) = (rulebook([rule(:approve)]), rulebook([rule(:decline)]))
  days: List<Rulebook> = List.filled(5, agreeable) + List.filled(3, strict)
  mail = play(days)
  answers = mail.filter(it => it.from == :you and it.to == :gus).map(it => it.kind)
  expect answers == List.filled(4, message.Kind.answer(:yes)) + [:answer(:no), :answer(:no)]
  expect count(:gus, mail) == 1
}

test "a forward costs you with whoever gets it, and an answer on your behalf counts for nothing" {
  expect counts(play(all_week(rulebook([rule(:forward(:kit))])))) == [0, 0, 0, 0, 0, -3]
}

test "stalling wears everyone out, and the out-of-office reply nobody" {
  expect counts(play(all_week(rulebook([rule(:stall)])))) == List.filled(6, -3)
  expect counts(play(all_week(rulebook([])))) == List.filled(6, 0)
}

// A model of goodwill, written from README.md's rule and apart from the code.
fn expected_count(person: Person, both_years: [Message]) -> Int {
  var count = 0
  for message in both_years.filter(it => it.from == :you and it.to == person) {
    if message.kind == :answer(:yes) and count < 3 { count += 1 }
    if message.kind is :answer(:no | :later) | :forward(_) and count > -3 { count -= 1 }
  }

  count
}

// What each colleague did about each message from your rules fits the count that they had before
// it.
pub fn check_moods(last_year: List<Message>, mail: [Message]) {
  year = Year.second(last_year)
  for id, reply in mail {
    if reply.from != :you or not reply.to.is_colleague or reply.to == :odile { continue }
    count = expected_count(reply.to, last_year + mail[..id])
    expect year.goodwill(reply.to, mail[..id]) == count
    next = mail.first_where(it => it.cause == id) else panic("nothing came of an answer")
    is_chaser = next.body.contains("given it a day") or next.body.starts_with("This is now urgent")
    if next.body.starts_with("Are you sure?") {
      expect count == 3
        and reply.kind is :answer(:yes | :no)
        and next.sent.day == reply.sent.day + 1
    }

    if reply.kind == :answer(:later) and count == -3 { expect not is_chaser }
    if reply.kind is :forward(_) and count == -3 and reply.subject != "Your future" {
      expect (next.to, next.fate) == (:you, :circled)
    }
  }
}
