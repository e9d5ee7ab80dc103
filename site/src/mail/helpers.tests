import ./people { Person }
import ./rules { Action, Rule, Rulebook, Words, rule_count }

pub fn rule(action: Action, from: Person? = none, words: Words = []) -> Rule {
  Rule { sender: from, words, action, reply: "Noted." }
}

// Fills the list up with rules that no mail matches.
pub fn rulebook(first: [Rule]) -> Rulebook {
  var all = first.list()
  while all.size < rule_count { all.push(rule(:stall, words: ["unused {all.size}"])) }
  Rulebook.of(all) else panic("there are too many rules")
}
