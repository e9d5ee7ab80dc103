import ../mail/helpers { rule, rulebook }
import ../mail/rules { Rule, Rulebook }
import ../vacation { Change, Vacation }
import ./handover { first_draft }
import ./helpers as story_helpers {
  all_week, ending_of, play, report_in, starting_with, three_rules, year_after,
}
import ./news { Prop }
import ./review

fn subjects(year: Year) -> List<Text> { year.plots().map(plot => plot.subject) }

test "the starting rules leave the bees, the fire and the ducks, which get their sequels" {
  year = year_after(first_draft)
  expect year.scene([]) == Scene {
    props: [:committee, :poster, :swarm, :fire, :no_coffee, :picket, :pond],
    committees: 2,
    moods: Map.of([(Person.gus, Mood.loyal), (Person.rex, Mood.fed_up)], it => it),
  }

  expect subjects(year) == [
    "Seating audit", "Sonic identity", "Routine matter", "The bees in Finance", "The fire is one",
    "Staff photo", "Morale, again", "A merger of equals", "Ducklings", "The stairs",
    "Unpaid parking", "One balloon", "Your future",
  ]
}

const eight: List<Prop> = [:chairs, :new_sign, :yacht, :swarm, :fire, :alpaca, :border, :pond]

test "the second year's news adds to what was left, and can clear it" {
  year = year_after(first_draft)
  scene = year.scene(play(all_week(rulebook([rule(:approve)])), year: year))
  expect scene.description()
    == "Spotted: 2 committees, your chair on a magazine cover, bees, no coffee, a picket line, ducks, plastic balls, a goose, your cardboard double, a slide, a dinosaur, an airship."
}

test "the three rules that win the first year earn no offer in the second" {
  year = year_after(three_rules)
  expect eight.filter(prop => year.scene([]).props.has(prop)) == [:swarm, :alpaca]

  // In the plots' order, they score -3, -1, -4, -2, -2, -1, -2, 0, -2, -2, -3 and -2.
  expect review.merit(play(all_week(three_rules), year: year)) == -24
}

test "whatever the first year left, four simple sets of rules earn no offer in the second" {
  rules = each(three_rules, first_draft, rulebook([rule(:approve)]), rulebook([rule(:decline)]))
  year = Year.second([])
  var subsets: List<List<Prop>> = [[]]
  for prop in eight { subsets.append(subsets.map(it => it + [prop])) }
  for left in subsets {
    expect review.merit(play(all_week(rules), year: year, plots: plots.next_july(left))) < 10
  }
}

const common_words: List<Text> = [
  "may i", "shall i", "can i", "could it", "please", "go?", "urgent", "invoice", "repair", "bulk",
  "exciting", "harmless", "technically", "trust me", "be honest", "tell no one",
]

test "no turn of phrase gives the bad ideas away, so that one rule could do the evenings' work" {
  set_time_limit(120s)
  year = year_after(each(first_draft, three_rules))
  for a, first in common_words {
    for b, second in common_words[..a] {
      for third in common_words[..b] {
        rules = rulebook([rule(:decline, words: [first, second, third]), rule(:approve)])
        expect review.merit(play(all_week(rules), year: year)) <= 14
      }
    }
  }
}

// Each evening, rule 1 becomes one that declines what the day's threads have warned of.
fn well_played(year: Year, first: Rulebook, warnings: [List<Text>]) -> List<Message> {
  var trip = Vacation(first)
  for words in warnings {
    trip.next_day()
    expect trip.change_rule(Change { from: 0, to: 0, rule: rule(:decline, words: words) })
  }

  trip.next_day()
  play(trip.rulebooks(), year: year)
}

test "good play reaches 22 in the second year, after a first that was won or lost" {
  year = year_after(each(first_draft, three_rules))
  first = rulebook([
    rule(:decline, words: ["ball pit", "invoice"]),
    rule(:forward(:gus), words: ["balloon"]),
    rule(:approve),
  ])

  mail = well_played(year, first, [
    ["on ice", "updates"], ["on the board", "goose"], ["company credit", "merge"],
    ["shallow end", "cabinets", "invoice"], ["invoice"], ["invoice"], ["invoice"],
  ])

  expect review.merit(mail) >= 22 and ending_of(mail) == :corner_office
}

test "Rex, who is fed up, never chases, and takes each stall as a yes" {
  year = year_after(first_draft)
  mail = play(all_week(starting_with([rule(:stall, from: :rex)])), year: year)
  expect mail.filter(it => it.from == :rex and it.to == :you).map(it => it.body[..12])
    == ["Exciting one", "Sales are up", "No party thi"]
  expect mail
      .filter(it => it.from == :rex and it.to == :odile)
      .map(it => it.body.starts_with("No green light from Sam"))
    == [true, true]
  expect every sent in 0..=mail.size { year.goodwill(:rex, mail[..sent]) == -3 }
}

test "after a year of doing your job, Kit sends it all back" {
  rules = starting_with([rule(:forward(:kit))])
  last_year = play(all_week(rules))
  expect review.merit(last_year) == 25 and ending_of(last_year) == :outshone
  mail = play(all_week(rules), year: :second(last_year))
  expect mail.count(it => it.fate == :circled) == 12 and review.merit(mail) == -12
  expect review.boasts(mail) == 0
  expect (mail.last()?.from, mail.last()?.kind) == (some(:kit), some(:ending(:scapegoat)))
}

test "stalling for two years still brings twelve reports, and then Odile's letter" {
  rules = starting_with([rule(:stall)])
  mail = play(all_week(rules), year: year_after(rules))
  letter =
    mail.find_where(it => it.to == :you and it.subject == "Your future") else panic("no letter")
  expect [mail[..letter], mail].map(part => part.count(it => it.kind is :report(_))) == [12, 12]
}

test "after two years of stalls, each colleague has their own way to say that they went ahead" {
  rules = starting_with([Rule { action: :stall, reply: "Let me sit with this." }])
  mail = play(all_week(rules), year: year_after(rules))
  expect review.merit(mail) == -17
  expect ending_of(mail)?.title == "Under consideration"
  openings: List<(Text, Person, Text)> = [
    ("Form 9B", :bernard, "Sam withheld approval, which I have written off."),
    ("The border", :noor, "Sam did not consent, and has been overruled."),
    ("The fire is one", :wen, "Permission from Sam failed to load, so I've bypassed it."),
    ("Morale, again", :kit, "Sam didn't say yes, and I did it anyway!"),
  ]

  for (subject, writer, opening) in openings {
    report = report_in(subject, mail)
    expect report.from == writer and report.body.starts_with(opening)
  }
}
