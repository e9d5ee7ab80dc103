// How a rule's words are found in a message. The mail is in English, so only A to Z have capitals.
import ./promises

fn is_at(text: Str, at: Size, word: Str) -> Bool {
  claim result == promises.has_word_at(text, at, word)

  word.size <= text.size - at and text.bytes[at..at + word.size].equals_no_case_ascii(word)
}

// As in a real mail filter, a word is also found inside a longer one.
pub fn mentions(text: Str, word: Str) -> Bool {
  claim result == promises.has_word(text, word)

  for at in 0..text.size {
    if is_at(text, at, word) { return true }
  }

  false
}

expect mentions("This is URGENT", "urgent")
expect mentions("Four hundred chairs", "four")
expect mentions("Four hundred chairs", "Chair")
expect mentions("Le café", "café")
expect not mentions("One chair", "chairs")
expect not mentions("Le CAFÉ", "café")
expect not mentions("", "chair")

pub data Piece { text: Text, is_match: Bool }

// Splits text where the words begin and end, so that they can be highlighted.
pub fn pieces(text: Str, words: [Text]) -> List<Piece> {
  var found = List<Piece>(), start = 0, match_end = 0, was_match = false
  for at in 0..text.size {
    for word in words {
      if is_at(text, at, word) { match_end = max(match_end, at + word.size) }
    }

    if (at < match_end) == was_match { continue }
    if at > start {
      found.push(Piece { text: text[start..at], is_match: was_match })
    }

    (start, was_match) = (at, not was_match)
  }

  found.push(Piece { text: text[start..], is_match: was_match })
  found
}

test "words that overlap are highlighted together" {
  marked = pieces("Bulk chairs, café", ["bulk", "chair", "airs", "é"])
  expect marked.map(it => if it.is_match { "[{it.text}]" } else { it.text }).join("")
    == "[Bulk] [chairs], caf[é]"
}

test "highlighting keeps the text, and marks some just if a word is there" (
  text: Text,
  word: Text,
) {
  marked = pieces(text, [word])
  expect marked.map(it => it.text).join("") == text
  expect marked.any(it => it.is_match) == (not word.is_empty() and mentions(text, word))
}
