// Small pieces that several screens share.
import icons { Icon }
import ../mail/rules { Action, Position }
import ../mail/wording

// A window on the pretend desktop.
pub view DesktopWindow(title: Str, children: view(), ...section) {
  <section class="window" aria-label={title} ...>
    <header class="title-bar"><h2>{title}</h2></header>
    children()
  </section>
}

pub view MenuBar(time: Str) {
  <header class="menu-bar">
    <span class="row"><Icon name={icons.paperclip}/>"Tolliver Clip Company"</span>
    <span>{time}</span>
  </header>
}

pub fn action_label(action: Action) -> Text {
  match action {
    :approve => "Approve"
    :decline => "Decline"
    :stall => "Stall"
    :forward(colleague) => "Forward to {colleague.label}"
  }
}

// The class that gives each kind of action its color.
pub fn tone(action: Action) -> Literal {
  match action {
    :approve => "approve"
    :decline => "decline"
    :stall => "stall"
    :forward(_) => "forward"
  }
}

// Shows which rule handled a message.
pub view Stamp(position: Position, action: Action) {
  <span class="stamp {tone(action)}">"Rule {position + 1} · {action_label(action)}"</span>
}

pub view NoRuleStamp() { <span class="stamp">"No rule · Out of office"</span> }

pub view Highlighted(text: Str, words: [Text]) {
  for at, piece in wording.pieces(text, words) key at {
    if piece.is_match { <mark>{piece.text}</mark> } else { {piece.text} }
  }
}
