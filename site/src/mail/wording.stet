// How a rule's words are found in a message. The mail is in English, so only A to Z have capitals.

fn is_at(text: Str, at: Size, word: Str) -> Bool {
  word.size <= text.size - at and text.bytes[at..at + word.size].equals_no_case_ascii(word)
}

// As in a real mail filter, a word is also found inside a longer one.
pub fn mentions(text: Str, word: Str) -> Bool {
  claim result == any at in 0..text.size { is_at(text, at, word) }

  for at in 0..text.size {
    if is_at(text, at, word) { return true }
  }

  false
}

expect mentions("This is URGENT", "urgent")
expect mentions("Four hundred chairs", "four")
expect mentions("Four hundred chairs", "Chair")
expect mentions("Le café", "café")
expect not mentions("One chair", "chairs")
