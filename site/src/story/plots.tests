// Which way a plot goes, and that its people have been told what it depends on.
import ../mail/helpers { rule, rulebook }
import ../mail/message { Message }
import ../mail/rules { Rulebook }
import ./helpers as story_helpers { all_week, plain_words, play }
import ./news { Prop }

fn asks_about_chairs(rules: Rulebook) -> Bool {
  play(all_week(rules)).any(it => it.from == :odile and it.body.contains("400 chairs"))
}

test "Odile asks about the chairs only if she was told of them" {
  expect asks_about_chairs(rulebook([rule(:approve)]))
  expect not asks_about_chairs(rulebook([rule(:decline, words: ["400"]), rule(:approve)]))
}

// The ways of naming each thing that a plot can depend on.
const topics: List<Text> = [
  "400", "yacht", "bee bees queen", "clyp", "fire", "alpaca douglas", "border", "duck ducks pond",
]

fn brings_up(message: Message, topic: Str) -> Bool {
  headline = if message.kind is :report(news) { news.headline } else { "" }
  text = plain_words("{message.subject} {message.body} {headline}")
  topic.words().list().any(word => text.contains(" {word} "))
}

// Mail in which a colleague brings up one of those without having had any about it.
pub fn unfounded(mail: [Message]) -> List<Text> {
  var found = List<Text>()
  for at, message in mail {
    if not message.from.is_colleague { continue }
    inbox = mail[..at].filter(it => it.to == message.from and it.fate != :circled)
    for topic in topics {
      if brings_up(message, topic) and not inbox.any(it => brings_up(it, topic)) {
        found.push(message.body)
      }
    }
  }

  found
}

test "each of eight things left in the office turns one of next July's plots, and no other does" {
  plain = next_july([])
  turned = Prop.all.flat_map(prop => {
    next_july([prop]).filter(plot => not plain.has(plot)).map(plot => "{prop.name}: {plot.subject}")
  })

  expect turned == [
    "chairs: The 400 chairs", "yacht: The yacht", "new_sign: About CLYP",
    "swarm: The bees in Finance", "fire: The fire is one", "alpaca: Douglas", "border: The border",
    "pond: Ducklings",
  ]
}
