// Mail rules, and which of them gets a message.
import json { Json }
import ./people { Colleague, Person }
import ./promises
import ./wording { mentions }

pub const rule_count = 5

// With no limit, one rule could list every request that deserves a yes.
pub const max_words = 3

pub type Words = List<Text> where it.size <= max_words

// A rule's place in the list, counted from 0.
pub type Position = Int where 0 <= it < rule_count

pub type Action = approve | decline | stall | forward(Colleague)
pub Action is Json

// A rule with no sender takes mail from anyone, and one with no words takes any wording.
// `reply` is what it writes back, or its covering note if it forwards.
pub data Rule { sender: Person? = none, words: Words = [], action: Action, reply: Text }
pub Rule is Json

pub type Rulebook = List<Rule> where it.size == rule_count

// The parts of a message that a rule can see.
pub data Incoming { from: Person, subject: Str, body: Str }

pub fn Rule.matches(self, mail: Incoming) -> Bool {
  claim result == promises.fits(self, mail.from, mail.subject, mail.body)

  is_from_sender = @sender is none or @sender == mail.from
  is_from_sender and (@words.is_empty() or @words.any(word => mail.mentions(word)))
}

fn Incoming.mentions(self, word: Str) -> Bool { mentions(@subject, word) or mentions(@body, word) }

pub fn first_match(rules: Rulebook, mail: Incoming) -> Position? {
  claim (result is none) == not rules.any(rule => rule.matches(mail))
  claim if result is some(found) {
    rules[found].matches(mail) and every earlier in 0..found { not rules[earlier].matches(mail) }
  }

  for position, rule in rules {
    if rule.matches(mail) { return position }
  }

  none
}

// Finds an earlier rule that takes all the mail this one would, so that the page can warn of it.
pub fn hidden_by(rules: Rulebook, position: Position) -> Position? {
  // There's a warning whenever one rule is enough, and it names the first that is.
  claim (result is none)
    == not any earlier in 0..position { promises.hides(rules[earlier], rules[position]) }
  claim if result is some(found) {
    found < position
      and promises.hides(rules[found], rules[position])
      and every earlier in 0..found { not promises.hides(rules[earlier], rules[position]) }
  }

  for earlier in 0..position {
    if rules[earlier].covers(rules[position]) { return earlier }
  }

  none
}

fn Rule.covers(self, other: Rule) -> Bool {
  has_its_words = not other.words.is_empty() and other.words.all(word => @is_set_off_by(word))
  (@sender is none or @sender == other.sender) and (@words.is_empty() or has_its_words)
}

// Mail that has "chairs" in it has "chair" too.
fn Rule.is_set_off_by(self, word: Text) -> Bool {
  @words.any(own => own == word or mentions(word, own))
}

// The warning is never false: a rule that it's given for can't handle any message.
pub proof fn a_hidden_rule_never_runs(rules: Rulebook, position: Position, mail: Incoming) {
  require hidden_by(rules, position) is not none
  require first_match(rules, mail) is not none
  claim first_match(rules, mail) != some(position)

  if hidden_by(rules, position) is some(earlier) {
    prove every long in rules[position].words {
      every short in rules[earlier].words {
        if mentions(long, short) and mail.mentions(long) { mail.mentions(short) }
      }
    } by {
      has_the_words_inside(mail.subject, long, short)

      // The longer word may be in the text instead.
      has_the_words_inside(mail.body, long, short)
    }
  }
}

// Text that has a word also has any word that's inside that one.
proof fn has_the_words_inside(text: Str, long: Str, short: Str) {
  claim if promises.has_word(text, long) and promises.has_word(long, short) {
    promises.has_word(text, short)
  }

  prove every start in 0..text.size {
    every inside in 0..long.size {
      if promises.has_word_at(text, start, long) and promises.has_word_at(long, inside, short) {
        promises.has_word_at(text, start + inside, short)
      }
    }
  }
}
