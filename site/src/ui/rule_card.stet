// A rule, written out as a sentence.
import ../mail/rules { Position, Rule, Rulebook, hidden_by }
import ./verbs { action_label, verb_of }

pub fn condition(rule: Rule) -> Text {
  who = if rule.sender is some(sender) { "From {sender.label}" } else { "From anyone" }
  if rule.words.is_empty() {
    return if rule.sender is none { "Any mail at all" } else { who }
  }

  "{who}, mentioning {rule.words.map(word => "“{word}”").join(" or ")}"
}

// The children are the rule's buttons.
pub view RuleCard(rules: Rulebook, position: Position, children: view()) {
  rule = rules[position]

  <div class="rule {verb_of(rule.action).name}">
    <span class="place">"{position + 1}"</span>
    <div class="wording">
      <p class="condition">{condition(rule)}</p>
      <p class="effect"><b>{action_label(rule.action)}</b>" " <q>{rule.reply}</q></p>
      if hidden_by(rules, position) is some(earlier) {
        <p class="caution">"This never runs, since rule {earlier + 1} gets its mail first."</p>
      }
    </div>
    children()
  </div>
}
