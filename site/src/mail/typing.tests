import ../story/helpers as story_helpers { all_week, run_office }
import ./helpers { rulebook }
import ./rules { Action, Rule }
import ./wording { mentions }

// Ways of typing the same words.
table Gap  | text: Str {
  single   | " "
  doubled  | "  "
  no_break | "\u{a0}"
  wide     | " \u{3000}"
}

table Quotes   | open: Str | close: Str {
  bare         | ""        | ""
  straight     | `"`       | `"`
  curly        | "“"       | "”"
  single       | "'"       | "'"
  curly_single | "‘"       | "’"
  nested       | "“‘"      | "’”"
}

data Typing { gap: Gap, quotes: Quotes, is_padded: Bool, is_shouted: Bool, curls_apostrophes: Bool }

fn Typing.type_out(self, words: [Str]) -> Text {
  padding = if @is_padded { @gap.text } else { "" }
  var typed = "{padding}{@quotes.open}{padding}{words.join(@gap.text)}{@quotes.close}{padding}"
  if @is_shouted { typed = typed.upper_ascii() }
  if @curls_apostrophes { typed.replace("'", "’") } else { typed }
}

// The mail quotes your reply and your name, so those are typed in a drawn way too.
test "any words that you see in the mail match it, however they're typed" (
  action: Action,
  earlier: Typing,
  typing: Typing,
  start: u8,
) {
  reply = tidy(earlier.type_out(["Let's", "say", "so."]))
  rules = rulebook([Rule { action, reply }])
  post = run_office(all_week(rules), name: tidy(earlier.type_out(["Mary", "Ann"]))).post
  for message in post.messages {
    seen = message.body.replace("\u{a0}", " ").replace("\u{3000}", " ").words().list()
    words = seen[Int(start) % seen.size..].first_items(3)
    expect mentions(message.body, phrase(typing.type_out(words)))

    // Nothing is left out to get there, but for quotation marks.
    expect without_quotes(phrase(typing.type_out(words))) == without_quotes(words.join(" "))
  }
}

fn without_quotes(text: Str) -> Text {
  bare = text.replace(`"`, "").replace("“", "").replace("”", "").trim().lower_ascii()
  (opening, closing) = (bare.starts_with("'") or bare.starts_with("‘"), bare.ends_with("'"))
  if not (opening and closing) { return bare }
  bare.trim_prefix("‘").trim_prefix("'").trim_suffix("'").trim()
}

type Mark = letter | space | apostrophe | straight | opening | closing

fn spell(marks: [Mark]) -> Text {
  marks
    .map(mark => match mark {
      :letter => "a"
      :space => " a"
      :apostrophe => "'"
      :straight => `"`
      :opening => "“"
      :closing => "”"
    })
    .join("")
}

test "only the quotes around a phrase are dropped, and an apostrophe at one end stays" (
  marks: List<Mark>,
  quotes: Quotes,
) {
  inside = spell(marks)
  for wanted in ["a{inside}a", "'{inside}a", "a{inside}'"] {
    expect phrase("{quotes.open}{wanted}{quotes.close}") == wanted
  }
}

table Key   | text: Str {
  letter    | "a"
  comma     | ","
  semicolon | ";"
  tab       | "\t"
  straight  | `"`
  opening   | "“"
  closing   | "”"
}

fn all_straight(text: Str) -> Text { text.replace("“", `"`).replace("”", `"`) }

// How a MultiSelect's guide says that it splits a line.
fn split(line: Str) -> List<Text> {
  var parts: List<Text> = [""], is_quoted = false
  for char in line.chars {
    if char == '"' { is_quoted = not is_quoted }
    if char is ',' | ';' | '\t' and not is_quoted {
      parts.push("")
    } else {
      parts[parts.size - 1].push_char(char)
    }
  }

  parts
}

test "a line splits just where it would with straight quotes, and only its quotes change" (
  keys: List<Key>,
) {
  line = keys.map(it => it.text).join("")
  expect split(straighten(line)).map(it => all_straight(it)) == split(all_straight(line))
  expect all_straight(straighten(line)) == all_straight(line)
}

test "pasted lines split as they would one at a time" (keys: List<Key>, next: List<Key>) {
  lines = [keys, next].map(line => "a{line.map(it => it.text).join("")}")
  together = split(all_straight(on_one_line(lines.join("\n"))))
  apart = lines.flat_map(line => split(all_straight(line)))
  expect together.map(it => phrase(it)) == apart.map(it => phrase(it))
}

expect straighten("said “let me") == "said “let me"
expect straighten("“said “no”, twice”") == `"said “no”, twice”`

test "a word that the rule had is kept as it is, and a new entry becomes a phrase, once" {
  had: List<Text> = ["'gift cards'", "a, b", "Gone"]
  entries: List<Text> = ["'gift cards'", `"a, b"`, " ‘BEES’", "bees", "", `"`]
  expect words_from(entries, had) == ["'gift cards'", "a, b", "bees"]
}
