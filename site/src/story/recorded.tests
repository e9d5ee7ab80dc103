// Only choices are saved, and rules match on wording. So one new word in a request, a chaser or
// Odile's letter could change the score or the ending of a week that someone has already played.
import codec
import sha256
import ../mail/message { Message }
import ./outcomes {
  every_review, every_sequel_telling, every_telling, everyone_at, sequels, starting_counts,
}
import ./plots
import ./plots/weekend

// All that a score or an ending can depend on. No rule sees the words of mail to anyone else.
fn consequences(message: Message) -> Text {
  effect: Text = match message.kind {
    :report(news) => "{news.merit} {news.prop?.name else ""} {news.clears?.name else ""}"
    :ending(ending) => ending.name
    :boast => "boast"
    _ if message.to == :you => "{message.subject} {message.body}"
    else => ""
  }

  "{message.sent.day} {message.sent.minute} {message.from.name} {message.to.name} {effect}"
}

fn fingerprint(outcomes: [List<Message>]) -> Text {
  codec.hex(sha256.sha256(outcomes.flat_map(mail => mail.map(consequences)).join("\n")))[..8]
}

test "the same choices have the same consequences as in the first years that people have saved" {
  set_time_limit(120s)
  outcomes = plots.first_july.map(it => if it == weekend.future {
    every_review()
  } else {
    every_telling(it)
  })

  expect outcomes.map(it => fingerprint(it)) == [
    "921618a2", "d8787d06", "1cd53cec", "3cdc88c0", "b6debf79", "61c1b7ea", "f66375f0", "be5ec569",
    "d54461b7", "98e83eef", "38c89f40", "ed36265d", "9c5ff244", "1268351b", "e9c6ff42", "38c31571",
  ]
}

test "the same choices have the same consequences as in the second years that people have saved" {
  set_time_limit(120s)
  expect sequels.map(plot => fingerprint(every_sequel_telling(plot))) == [
    "77e8639e", "70bf9b9c", "4727bd4b", "17e3cf31", "414facf5", "0b7c83fd", "274ef2d0", "351fa952",
    "2dab9c20", "15db8c57", "0d9d5e1e", "a48c9008", "29c80ccd", "05a6295f", "aa6ffe21", "af275373",
    "9a6e595c", "2e54eae9", "10afa7c3", "f8c6a34e",
  ]

  reviews = starting_counts.flat_map(count => every_review(year: everyone_at(count)))
  expect fingerprint(reviews) == "23741187"
}
