// How the text that you type or paste becomes a rule's words.
//
// 1. The field, which is a MultiSelect, splits its text into entries. One ends at Enter, at a line
//    break, and at a separator or a tab that isn't in straight double quotes.
// 2. It doesn't know the curly quotes that a phone types, so ui/curly_quotes.stet puts its text
//    through `on_one_line` and `straighten` just before it looks.
// 3. `words_from` makes each new entry a `phrase`, which is tidied, unquoted and in lowercase, and
//    drops any that's empty or repeated.
// 4. `as_entry` goes the other way, to show a rule's word in the field.
import unicode

const straight_quote = '"'
const opening_quote = '“'
const closing_quote = '”'
const double_quotes = [straight_quote, opening_quote, closing_quote]

// `tidy` has already straightened any ’.
const single_quotes = ["'", "‘"]

const separators: [Char; 2] = [',', ';']

// A field holds one line. A line break ends a phrase, even one whose quotes are still open.
pub fn on_one_line(text: Str) -> Text {
  var joined = "", is_quoted = false
  for char in text.chars {
    if double_quotes.has(char) { is_quoted = not is_quoted }
    if char is '\n' | '\r' {
      if is_quoted { joined.push_char(straight_quote) }
      joined.push(',')
      is_quoted = false
    } else {
      joined.push_char(char)
    }
  }

  joined
}

// Straightens as few quotes as will make the line split where it would if they were all straight.
// The rest are left, since the mail has curly quotes, and a phrase may be copied from it.
pub fn straighten(line: Str) -> Text {
  var chars = line.char_list(), unpaired = List<Size>()
  for at in 0..chars.size {
    char = chars[at]
    if char == closing_quote and not unpaired.is_empty() {
      _ = unpaired.pop()
    } else if char == opening_quote or char == closing_quote {
      unpaired.push(at)
    } else if separators.has(char) or char == '\t' {
      if unpaired.size % 2 == 1 { chars[unpaired[0]] = straight_quote }
      unpaired.clear()
    }
  }

  chars.map(char => "{char}").join("")
}

// The rule's words, now that the field has these entries. A word that it `had` is left as it is,
// since an earlier build may have saved its quotes.
pub fn words_from(entries: [Text], had: [Text]) -> List<Text> {
  shown = had.map(word => as_entry(word))
  var words = List<Text>()
  for entry in entries {
    word = if shown.find(entry) is some(at) { had[at] } else { phrase(entry) }
    if not word.is_empty() and not words.has(word) { words.push(word) }
  }

  words
}

// A word that has a separator gets its quotes back, in case it's reopened to be corrected.
pub fn as_entry(word: Str) -> Text {
  needs_quotes = word.char_list().any(char => separators.has(char))
  if needs_quotes { "{straight_quote}{word}{straight_quote}" } else { word }
}

// What a rule should look for, given one entry. Quotation marks around it aren't part of it.
pub fn phrase(entry: Str) -> Text {
  tidied = tidy(entry)
  trim_double_quotes(trim_single_quotes(trim_double_quotes(tidied))).lower_ascii()
}

// Cleans up what someone has typed, so that text which looks the same is the same. A page shows any
// gap as one space, and a phone types a curly apostrophe, which the mail doesn't use.
// Your name and a rule's reply are tidied too, since the mail quotes them.
pub fn tidy(typed: Str) -> Text {
  var plain = ""
  for char in unicode.trim(typed).chars {
    plain.push_char(if char.is_space() { ' ' } else { char })
  }

  plain.words().list().join(" ").replace("’", "'")
}

const outer_marks: List<Text> = double_quotes.map(mark => "{mark}") + [" "]

fn trim_double_quotes(text: Str) -> Str {
  var rest = text
  loop {
    size = rest.size
    for mark in outer_marks { rest = rest.trim_prefix(mark).trim_suffix(mark) }
    if rest.size == size { return rest }
  }
}

// A single quote is an apostrophe, unless there's one at each end.
fn trim_single_quotes(text: Str) -> Str {
  opening = single_quotes.first_where(mark => text.starts_with(mark)) else return text
  rest = text.trim_prefix(opening)
  closing = single_quotes.first_where(mark => rest.ends_with(mark)) else return text
  rest.trim_suffix(closing)
}
