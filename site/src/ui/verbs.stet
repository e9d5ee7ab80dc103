// What the page calls each kind of action. A verb's name is also the class that gives it its color.
import ../mail/people { Colleague }
import ../mail/rules { Action }

pub table Verb | label: Str | stock_reply: Str {
  approve      | "Approve"  | "Make it so."
  decline      | "Decline"  | "Not on my watch."
  stall        | "Stall"    | "Let me sit with this."
  forward      | "Forward"  | "One for you, I think."
}

pub table verb_of(action: Action) -> Verb {
  :approve    => :approve
  :decline    => :decline
  :stall      => :stall
  :forward(_) => :forward
}

// Only a forward goes to `colleague`.
pub fn Verb.action(self, colleague: Colleague) -> Action {
  match self {
    :approve => :approve
    :decline => :decline
    :stall => :stall
    :forward => :forward(colleague)
  }
}

pub fn action_label(action: Action) -> Text {
  label = verb_of(action).label
  if action is :forward(colleague) { "{label} to {colleague.label}" } else { label }
}

expect Verb.all.map(verb => verb_of(verb.action(:kit))) == Verb.all

expect Verb.all.map(verb => action_label(verb.action(:kit)))
  == ["Approve", "Decline", "Stall", "Forward to Kit"]
