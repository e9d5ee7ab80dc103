import ../mail/wording { phrase }

table Mark  | text: Str {
  letter    | "a"
  comma     | ","
  semicolon | ";"
  tab       | "\t"
  straight  | `"`
  opening   | "“"
  closing   | "”"
}

fn all_straight(text: Str) -> Text { text.replace("“", `"`).replace("”", `"`) }

// How a MultiSelect's guide says that it splits a line.
fn split(line: Str) -> List<Text> {
  var parts: List<Text> = [""], is_quoted = false
  for char in line.chars {
    if char == '"' { is_quoted = not is_quoted }
    if char is ',' | ';' | '\t' and not is_quoted {
      parts.push("")
    } else {
      parts[parts.size - 1].push_char(char)
    }
  }

  parts
}

test "a line splits just where it would with straight quotes, and only its quotes change" (
  marks: List<Mark>,
) {
  line = marks.map(it => it.text).join("")
  expect split(straighten(line)).map(it => all_straight(it)) == split(all_straight(line))
  expect all_straight(straighten(line)) == all_straight(line)
}

test "pasted lines split as they would one at a time" (marks: List<Mark>, next: List<Mark>) {
  lines = [marks, next].map(line => "a{line.map(it => it.text).join("")}")
  together = split(all_straight(on_one_line(lines.join("\n"))))
  apart = lines.flat_map(line => split(all_straight(line)))
  expect together.map(it => phrase(it)) == apart.map(it => phrase(it))
}

expect straighten("said “let me") == "said “let me"
expect straighten("“said “no”, twice”") == `"said “no”, twice”`
