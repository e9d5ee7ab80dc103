// Small pieces that several screens share.
import icons { Icon }
import ../mail/message { Message, MessageId }
import ../mail/post { Post }
import ../mail/wording
import ../story/year { Year }

// A window on the pretend desktop.
pub view DesktopWindow(title: Str, children: view(), ...section) {
  <section class="window" aria-label={title} ...>
    <header class="title-bar"><h2>{title}</h2></header>
    children()
  </section>
}

pub view MenuBar(time: Str) {
  <header class="menu-bar">
    <span class="row"><Icon name={icons.paperclip}/>"Tolliver Clip Company"</span>
    <span>{time}</span>
  </header>
}

pub fn sender_label(message: Message) -> Str {
  if message.from == :you { "Your rules" } else { message.from.label }
}

pub fn recipient_label(message: Message) -> Str {
  if message.to == :you { "you" } else { message.to.label }
}

pub fn signed(merit: Int) -> Text {
  if merit > 0 { "+{merit}" } else if merit < 0 { "−{-merit}" } else { "0" }
}

pub view Merit(merit: Int) {
  <b class="merit" class.approve={merit > 0} class.decline={merit < 0}>{signed(merit)}</b>
}

// Says so if this message moved someone's goodwill.
pub view Shift(year: Year, post: Post, id: MessageId) {
  (before, after) = year.shift(post.messages, id) else return

  <small class="shift" class.approve={after > before} class.decline={after < before}>
    "{post.messages[id].to.label}: {signed(before)} to {signed(after)}"
  </small>
}

pub view Highlighted(text: Str, words: [Text]) {
  for at, piece in wording.pieces(text, words) key at {
    if piece.is_match { <mark>{piece.text}</mark> } else { {piece.text} }
  }
}
