import ../mail/helpers { rule, rulebook }
import ../mail/rules { Action }
import ../mail/week { Day, time_on }
import ./helpers as story_helpers { headlines, play, run_office, year_with }
import ./plots/weekend
import ./script { Plot, go_ahead, report }
import ./year { Year }

// The better answer is no, and Bernard knows it.
const ladder = Request {
  body: "A ladder?",
  desk: :bernard,
  yes: go_ahead(-1, "Yes", "<you> agreed.", "It's up."),
  no: report(1, "No", "It's not."),
  silence: report(0, "Silence", "Oh well."),
  circle: "Circle",
}

fn gus_asks(day: Day, request: Request = ladder, minute: Size = 0) -> Plot {
  first = Step.tell(:gus, "Ask.", :ask(request))
  Plot { subject: "Ladder", opens: time_on(day, 9, minute), from: :city, first }
}

// Each day has one rule for all mail, and the last of `actions` stays for the rest of the week.
fn answer(plots: [Plot], year: Year, actions: [Action]) -> List<Message> {
  days = List.filled_by(8, day => rulebook([rule(actions[min(day, actions.size - 1)])]))
  play(days, year: year, plots: plots)
}

// The days on which you were asked something, and then the headlines.
fn story(mail: [Message]) -> Text {
  days: List<Text> =
    mail.filter(it => it.to == :you and it.fate != :circled).map(it => "{it.sent.day}")
  (days + headlines(mail)).join(" ")
}

fn gus_at(count: Int) -> Year { year_with([(:gus, count)]) }

test "someone who is fed up takes a refusal or a stall as a yes, and gives you no credit" {
  day = each(Day.monday, Day.sunday)
  mail = answer([gus_asks(day)], gus_at(-3), [each(Action.decline, Action.stall)])
  expect story(mail) == "{Int(day)} Yes"
  expect mail.last()?.body == "I didn't get a yes from Sam, so I made one in the workshop. It's up."
}

test "someone who is fed up still gives you the credit for a real yes" {
  expect answer([gus_asks(:monday)], gus_at(-3), [:approve]).last()?.body == "Sam agreed. It's up."
}

test "someone who is fed up takes the out-of-office reply, or a no on your behalf, as usual" {
  expect story(answer([gus_asks(:monday)], gus_at(-3), [:forward(:bernard)])) == "0 No"
  expect story(play([rulebook([])], year: gus_at(-3), plots: [gus_asks(:monday)])) == "0 Silence"
}

test "the answer that makes someone fed up is still obeyed, and the next isn't" {
  expect story(answer([gus_asks(:monday)], gus_at(-2), [:decline])) == "0 No"
  expect story(answer([gus_asks(:monday)], gus_at(-2), [:stall])) == "0 1 Yes"
}

test "mail that comes while someone is thinking doesn't change the mood that they act in" {
  plots = [gus_asks(:monday), gus_asks(:monday, minute: 1)]
  expect story(answer(plots, gus_at(-2), [:decline])) == "0 0 No Yes"
}

test "a forward to someone who is fed up comes straight back, even if it's their job" {
  to = each(Person.bernard, Person.kit, Person.rex)
  mail = answer([gus_asks(:monday)], year_with([(to, -3)]), [:forward(to)])
  expect mail.map(it => it.to) == [:gus, :you, to, :you, :odile] and story(mail) == "0 Circle"
}

test "someone who is fed up still deals with what a colleague forwards" {
  expect story(answer([gus_asks(:monday)], year_with([(:bernard, -3)]), [:forward(:noor)]))
    == "0 No"
}

test "someone who is fed up still takes Odile's letter personally" {
  mail = answer([gus_asks(:monday), weekend.future], year_with([(:kit, -3)]), [:forward(:kit)])
  expect mail.last()?.from == :kit and mail.last()?.kind == :ending(:scapegoat)
}

test "goodwill has no effects in the first year" {
  plots = List.filled_by(5, day => gus_asks(Day.all[day]))
  expect story(answer(plots, :first, [:decline])) == "0 1 2 3 4 No No No No No"
}

test "a request that's stalled on the second year's Sunday goes ahead without you" {
  expect story(answer([gus_asks(:saturday)], gus_at(0), [:stall])) == "5 6 Silence"
  expect story(answer([gus_asks(:sunday)], gus_at(0), [:stall])) == "6 Silence"
  expect story(answer([gus_asks(:sunday)], :first, [:stall])) == "6"
}

test "a follow-up on the second year's Sunday doesn't wait for Monday" {
  plot = gus_asks(:sunday, request: Request { ..ladder, yes: :tomorrow(:ask(ladder)) })
  expect story(answer([plot], gus_at(0), [:approve])) == "6 6 Yes"
}

test "someone loyal asks again next morning after the worse answer, and follows the new one" {
  mail = answer([gus_asks(:monday)], gus_at(3), [:approve, :decline])
  expect story(mail) == "0 1 No"
  expect (mail[3].body, mail[3].fate) == ("Are you sure? A ladder?", :handled(0))
  expect mail[3].sent < time_on(:tuesday, 12, 0)
}

test "someone loyal doesn't ask a third time, or question the better answer" {
  expect story(answer([gus_asks(:monday)], gus_at(3), [:approve])) == "0 1 Yes"
  expect story(answer([gus_asks(:monday)], gus_at(3), [:decline])) == "0 No"
}

test "someone loyal has doubts only on the evening before they ask again" {
  days = each(0..4)
  rulebooks = List.filled(days, rulebook([rule(:approve)]))
  played = run_office(rulebooks, year: gus_at(3), plots: [gus_asks(:friday), gus_asks(:tuesday)])
  expect played.doubted == if days == 2 { [1] } else { List<Size>() }
}

const needed = Request { ..ladder, yes: report(2, "Yes", "") }

test "the refusal that costs someone's loyalty is still questioned, and both answers count" {
  mail = answer([gus_asks(:monday, request: needed)], gus_at(3), [:decline])
  expect story(mail) == "0 1 No" and gus_at(3).goodwill(:gus, mail) == 1
}

test "the approval that wins someone's loyalty isn't questioned" {
  expect story(answer([gus_asks(:monday)], gus_at(2), [:approve])) == "0 Yes"
}

test "someone loyal doesn't question a tie, an answer on your behalf, or Sunday's answer" {
  tie = Request { ..ladder, yes: report(1, "Yes", "") }
  expect story(answer([gus_asks(:monday, request: tie)], gus_at(3), [:approve])) == "0 Yes"
  expect story(answer([gus_asks(:monday, request: tie)], gus_at(3), [:decline])) == "0 No"
  expect story(answer([gus_asks(:monday)], gus_at(3), [:forward(:rex)])) == "0 Yes"
  expect story(answer([gus_asks(:saturday)], gus_at(3), [:approve])) == "5 6 Yes"
  expect story(answer([gus_asks(:sunday)], gus_at(3), [:approve])) == "6 Yes"
}

test "a follow-up is a new request, whose answer someone loyal can question too" {
  plot = gus_asks(:monday, request: Request { ..ladder, yes: :ask(ladder), no: report(2, "", "") })
  expect story(answer([plot], gus_at(3), [:approve])) == "0 1 1 2 Yes"
}

test "an answer is the better one even if its follow-up would have to go unanswered to score more" {
  quiet = Request { ..ladder, silence: report(3, "Silence", "") }
  plot = gus_asks(:monday, request: Request { ..ladder, yes: :ask(quiet) })
  expect story(answer([plot], gus_at(3), [:decline])) == "0 1 No"
}

test "a request that's asked again and then stalled is chased like any other" {
  expect story(answer([gus_asks(:monday)], gus_at(3), [:approve, :stall])) == "0 1 2 3 Silence"
}
