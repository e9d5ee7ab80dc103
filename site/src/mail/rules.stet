// Mail rules, and which of them gets a message.
import json { Json }
import ./people { Colleague, Person }
import ./promises
import ./wording { mentions }

pub const rule_count = 5

// With no limit, one rule could list every request that deserves a yes.
pub const max_words = 3

pub type Words = List<Text> where it.size <= max_words

// A rule's place in the list, counted from 0.
pub type Position = Int where 0 <= it < rule_count

pub type Action = approve | decline | stall | forward(Colleague)
pub Action is Json

// A rule with no sender takes mail from anyone, and one with no words takes any wording.
// `reply` is what it writes back, or its covering note if it forwards.
pub data Rule { sender: Person? = none, words: Words = [], action: Action, reply: Text }
pub Rule is Json

pub type Rulebook = List<Rule> where it.size == rule_count

// The parts of a message that a rule can see.
pub data Incoming { from: Person, subject: Str, body: Str }

pub fn Rule.matches(self, mail: Incoming) -> Bool {
  claim result == promises.fits(self, mail.from, mail.subject, mail.body)

  is_from_sender = @sender is none or @sender == mail.from
  is_from_sender and (@words.is_empty() or @words.any(word => mail.mentions(word)))
}

fn Incoming.mentions(self, word: Str) -> Bool { mentions(@subject, word) or mentions(@body, word) }

pub fn first_match(rules: Rulebook, mail: Incoming) -> Position? {
  claim (result is none) == not rules.any(rule => rule.matches(mail))
  claim if result is some(found) {
    rules[found].matches(mail) and every earlier in 0..found { not rules[earlier].matches(mail) }
  }

  for position, rule in rules {
    if rule.matches(mail) { return position }
  }

  none
}

// Finds an earlier rule that takes all the mail this one would, so that the page can warn of it.
pub fn hidden_by(rules: Rulebook, position: Position) -> Position? {
  for earlier in 0..position {
    if rules[earlier].covers(rules[position]) { return earlier }
  }

  none
}

fn Rule.covers(self, other: Rule) -> Bool {
  has_its_words = not other.words.is_empty() and other.words.all(word => @words.has(word))
  (@sender is none or @sender == other.sender) and (@words.is_empty() or has_its_words)
}

// The warning is never false: a rule that it's given for can't handle any message.
pub proof fn a_hidden_rule_never_runs(rules: Rulebook, position: Position, mail: Incoming) {
  require hidden_by(rules, position) is not none
  require first_match(rules, mail) is not none
  claim first_match(rules, mail) != some(position)
}
