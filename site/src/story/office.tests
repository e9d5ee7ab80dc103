import ../mail/helpers { rule, rulebook }
import ../mail/rules { Rule }
import ./helpers as story_helpers { headlines, play, run_office }
import ./plots/monday
import ./script { Step, report }

// Plays the plot about your chair, with the same rules every day.
fn chair_plot(rules: [Rule], days: Size = 4) -> List<Message> {
  play(List.filled(days, rulebook(rules)), plots: [monday.chair])
}

fn route(mail: [Message]) -> Text {
  mail.map(message => "{message.from.name}>{message.to.name}").join(" ")
}

test "a colleague takes an automatic reply as a decision, and writes back" {
  mail = chair_plot([rule(:decline, words: ["400"]), rule(:approve)])
  expect route(mail) == "building>gus gus>you you>gus gus>you you>gus gus>odile"
  expect mail.map(message => message.sent.day) == [0, 0, 0, 1, 1, 1]
  expect mail[3].body.starts_with("I have “Noted.” pinned above my desk.")
  expect mail[5].body.starts_with("Sam bought one chair")
  expect headlines(mail) == ["Exactly one chair is bought"]
}

test "the words of your own reply can set off another rule when they're quoted" {
  mail = chair_plot([rule(:decline, words: ["noted"]), rule(:approve)])
  expect (mail[1].fate, mail[3].fate) == (:handled(1), :handled(0))
}

test "only the days that have rules are played" {
  expect route(chair_plot([rule(:approve)], days: 1)) == "building>gus gus>you you>gus"
  expect chair_plot([], days: 0).is_empty()
}

test "a stalled request is chased on two more days, and then given up" {
  mail = chair_plot([rule(:stall)])
  asked = mail.filter(message => message.to == :you)
  expect asked.map(message => message.sent.day) == [0, 1, 2]
  expect asked[1].body.starts_with("You said “Noted.” I've given it a day. Your chair")
  expect asked[2].body.starts_with("This is now urgent. Your chair")
  expect headlines(mail) == ["Your chair is wired to a dynamo"]
}

test "the out-of-office reply leaves people to their own devices" {
  expect headlines(chair_plot([], days: 1)) == ["Your chair is wired to a dynamo"]
}

test "the right desk answers well, and Rex says yes to anything" {
  expect headlines(chair_plot([rule(:forward(:bernard))])) == ["Exactly one chair is bought"]
  expect headlines(chair_plot([rule(:forward(:rex))])) == ["Four hundred chairs are delivered"]
}

test "Kit answers well, and tells Odile each time" {
  mail = chair_plot([rule(:forward(:kit))])
  expect headlines(mail) == ["Exactly one chair is bought"]
  expect mail.count(message => message.to == :odile and message.kind == :boast) == 2
}

test "the wrong desk passes a request on, and it may find the right one" {
  mail = chair_plot([rule(:forward(:noor))], days: 1)
  expect route(mail) == "building>gus gus>you you>noor noor>bernard bernard>gus"
}

test "Gus passes what isn't his to Wen, who sends it back" {
  mail = play([rulebook([rule(:forward(:gus))])], plots: [monday.rebrand])
  expect route(mail) == "consultant>rex rex>you you>gus gus>wen wen>you postmaster>odile"
}

test "a circle stops, and becomes news" {
  to = each(Person.wen, Person.odile, Person.gus)
  mail = chair_plot([rule(:forward(to))])
  expect route(mail) == "building>gus gus>you you>{to.name} {to.name}>you postmaster>odile"
  expect mail[3].fate == :circled
  expect headlines(mail) == ["The Standing Committee on Seating is formed, and remains standing"]
}

test "only the person who was sent some news can act on it" {
  reader = each(Person.odile, Person.gus)
  chairs = Plot { ..monday.chair, first: report(0, "Chairs", "They've come.", prop: :chairs) }
  reaction = Step.if_told(:chairs, report(0, "Knew", "I knew."), report(0, "Didn't know", "Oh."))
  question = Plot { ..monday.wire, first: :tell(reader, "Have you heard?", reaction) }
  expect headlines(play([rulebook([])], plots: [chairs, question]))
    == ["Chairs", if reader == :odile { "Knew" } else { "Didn't know" }]
}

test "your reply and your name are quoted as you wrote them, even if they look like blanks" {
  rules = rulebook([Rule { action: :approve, reply: "Ask <you>." }])
  mail = run_office([rules, rules], plots: [monday.chair], name: "<reply>").post.messages
  expect mail[3].body.starts_with("I have “Ask <you>.” pinned above my desk.")
  expect mail[5].body.starts_with("The 400 chairs that <reply> signed off")
}
