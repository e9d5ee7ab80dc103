import ../story/helpers as story_helpers { all_week, run_office }
import ./helpers { rulebook }
import ./rules { Action, Rule }

// Ways of typing the same words.
table Gap  | text: Str {
  single   | " "
  doubled  | "  "
  no_break | "\u{a0}"
  wide     | " \u{3000}"
}

table Quotes   | open: Str | close: Str {
  bare         | ""        | ""
  straight     | `"`       | `"`
  curly        | "“"       | "”"
  single       | "'"       | "'"
  curly_single | "‘"       | "’"
  nested       | "“‘"      | "’”"
}

data Typing { gap: Gap, quotes: Quotes, is_padded: Bool, is_shouted: Bool, curls_apostrophes: Bool }

fn Typing.type_out(self, words: [Str]) -> Text {
  padding = if @is_padded { @gap.text } else { "" }
  var typed = "{padding}{@quotes.open}{padding}{words.join(@gap.text)}{@quotes.close}{padding}"
  if @is_shouted { typed = typed.upper_ascii() }
  if @curls_apostrophes { typed.replace("'", "’") } else { typed }
}

// The mail quotes your reply and your name, so those are typed in a drawn way too.
test "any words that you see in the mail match it, however they're typed" (
  action: Action,
  earlier: Typing,
  typing: Typing,
  start: u8,
) {
  reply = tidy(earlier.type_out(["Let's", "say", "so."]))
  rules = rulebook([Rule { action, reply }])
  post = run_office(all_week(rules), name: tidy(earlier.type_out(["Mary", "Ann"]))).post
  for message in post.messages {
    seen = message.body.replace("\u{a0}", " ").replace("\u{3000}", " ").words().list()
    words = seen[Int(start) % seen.size..].first_items(3)
    expect mentions(message.body, phrase(typing.type_out(words)))

    // Nothing is left out to get there, but for quotation marks.
    expect without_quotes(phrase(typing.type_out(words))) == without_quotes(words.join(" "))
  }
}

fn without_quotes(text: Str) -> Text {
  bare = text.replace(`"`, "").replace("“", "").replace("”", "").trim().lower_ascii()
  (opening, closing) = (bare.starts_with("'") or bare.starts_with("‘"), bare.ends_with("'"))
  if not (opening and closing) { return bare }
  bare.trim_prefix("‘").trim_prefix("'").trim_suffix("'").trim()
}

type Mark = letter | space | apostrophe | straight | opening | closing

fn spell(marks: [Mark]) -> Text {
  marks
    .map(mark => match mark {
      :letter => "a"
      :space => " a"
      :apostrophe => "'"
      :straight => `"`
      :opening => "“"
      :closing => "”"
    })
    .join("")
}

test "only the quotes around a phrase are dropped, and an apostrophe at one end stays" (
  marks: List<Mark>,
  quotes: Quotes,
) {
  inside = spell(marks)
  for wanted in ["a{inside}a", "'{inside}a", "a{inside}'"] {
    expect phrase("{quotes.open}{wanted}{quotes.close}") == wanted
  }
}
