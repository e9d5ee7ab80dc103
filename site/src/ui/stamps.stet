// The stamp that shows which rule handled a message, or why none did.
import ../mail/message { Message }
import ../mail/post { Post }
import ../mail/rules { Position, Rule, Rulebook }
import ./verbs { action_label, verb_of }

// `tone` is the class that gives it its color.
pub data Stamp { handler: Text, effect: Text, tone: Literal, rule: read Rule? = none }

pub fn Stamp.label(self) -> Text { "{@handler} · {@effect}" }

// The stamp of the rule at `position`, or the one for mail that no rule matches.
pub fn stamp_by(rules: Rulebook, position: Position?) -> Stamp {
  at = position else return Stamp { handler: "No rule", effect: "Out of office", tone: "" }
  rule = rules[at]
  effect = action_label(rule.action)
  Stamp { handler: "Rule {at + 1}", effect, tone: verb_of(rule.action).name, rule }
}

// This goes by the rules as they were on the message's day. Mail that simply reached someone else
// has no stamp.
pub fn stamp_on(post: Post, message: Message) -> Stamp? {
  rules = post.rulebooks[message.sent.day]
  match message.fate {
    :handled(at) => stamp_by(rules, at)
    :unmatched => stamp_by(rules, none)
    :circled => Stamp { handler: "Circle", effect: "Stopped", tone: "circled" }
    :delivered => none
  }
}

pub view Stamped(stamp: Stamp?) {
  if stamp is some(it) { <span class="stamp {it.tone}">{it.label()}</span> }
}
