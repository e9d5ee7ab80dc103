// The company's mail server. Every message goes through here, and no other file can add one, so
// whatever the story does, it keeps the claims on `Post`.
import ./message { Draft, Fate, Message, MessageId, Time }
import ./people { Person }
import ./promises
import ./rules { Rule, Rulebook, first_match }

pub const out_of_office = "I'm out of the office, and back on the nineteenth."

// `rulebooks` has the rules that were in force on each day.
pub type Post { pub readonly rulebooks: List<Rulebook>, pub readonly messages: List<Message> }
  claim every id in 0..@messages.size { @messages[id].id == id }
  claim every id in 0..@messages.size { promises.follows_from_received_mail(@messages, id) }
  claim every id in 0..@messages.size { promises.stops_only_on_a_second_visit(@messages, id) }
  claim every message in @messages { promises.shows_first_matching_rule(@rulebooks, message) }
  claim every id in 0..@messages.size {
    promises.is_answered_by_its_rule(@rulebooks, @messages, id)
  }
  claim every id in 0..@messages.size { promises.stops_only_a_forward(@messages, id) }
  // Mail that has been sent is never changed or taken back.
  claim every method {
    @rulebooks == old @rulebooks and @messages.starts_with(old @messages)
  }

pub fn Post.new(take rulebooks: List<Rulebook>) -> Post { Post { rulebooks, messages: [] } }

// Someone outside the company writes in. Returns the message that a person now has to deal with,
// if there is one: this one, or what your rules made of it.
pub fn Post.write_in(
  edit self,
  from: Person,
  thread: Size,
  subject: Str,
  draft: Draft,
  now: Time,
) -> MessageId? {
  proved require from.is_outsider() and draft.kind is not :forward(_) and now.day < @rulebooks.size
  claim promises.sends(old @messages, @messages, from, thread, draft, now)
  claim @messages[old @messages.size].subject == subject
  claim result == promises.left_to_deal_with(@messages)

  message = Message {
    id: @messages.size,
    thread,
    sent: now,
    from,
    to: draft.to,
    subject,
    body: draft.body,
    kind: draft.kind,
    cause: none,
    original: @messages.size,
  }

  @send(message)
}

// Whoever received `cause` acts on it. There's no way to name another sender.
pub fn Post.act_on(edit self, cause: MessageId, draft: Draft, now: Time) -> MessageId? {
  proved require cause < @messages.size and @messages[cause].fate == :delivered
  proved require @messages[cause].sent <= now and now.day < @rulebooks.size
  spec received = (old @messages)[cause]
  claim promises.sends(old @messages, @messages, received.to, received.thread, draft, now)
  claim @messages[old @messages.size].cause == some(cause)
  claim result == promises.left_to_deal_with(@messages)

  @send(follow_up(@messages, cause, draft, now))
}

fn Post.send(edit self, take message: Message) -> MessageId? {
  proved require message.id == @messages.size and message.from != :you
  proved require promises.can_be_sent(@messages, message) and message.sent.day < @rulebooks.size
  spec handed = old message
  spec handed_draft = Draft { to: handed.to, kind: handed.kind, body: handed.body }
  claim promises.sends(
    old @messages,
    @messages,
    handed.from,
    handed.thread,
    handed_draft,
    handed.sent,
  )
  claim result == promises.left_to_deal_with(@messages)

  rules = @rulebooks[message.sent.day]
  (id, now) = (message.id, message.sent)
  fate = fate_of(@messages, message, rules)
  @messages.push(Message { ..message, fate })
  if fate is :handled(_) | :unmatched {
    draft = automatic_draft(@messages[id], if fate is :handled(at) { rules[at] } else { none })
    reply = follow_up(@messages, id, draft, now)
    reply_fate = fate_of(@messages, reply, rules)
    @messages.push(Message { ..reply, fate: reply_fate })
  }

  last = @messages.size - 1
  if @messages[last].fate == :delivered { last } else { none }
}

fn fate_of(earlier: [Message], message: Message, rules: Rulebook) -> Fate {
  if earlier.any(other => other.original == message.original and other.to == message.to) {
    return :circled
  }

  if message.to != :you { return :delivered }
  :handled(first_match(rules, message.incoming()) else return :unmatched)
}

fn automatic_draft(message: Message, handler: read Rule?) -> Draft {
  rule = handler else return Draft { to: message.from, kind: :answer(:away), body: out_of_office }
  match rule.action {
    :approve => Draft { to: message.from, kind: :answer(:yes), body: rule.reply }
    :decline => Draft { to: message.from, kind: :answer(:no), body: rule.reply }
    :stall => Draft { to: message.from, kind: :answer(:later), body: rule.reply }
    :forward(colleague) => Draft { to: colleague, kind: :forward(rule.reply), body: "" }
  }
}

// A forward is the same message again, so it keeps the body of the one that it passes on.
fn follow_up(earlier: [Message], cause: MessageId, draft: Draft, now: Time) -> Message {
  received = earlier[cause]
  is_forward = draft.kind is :forward(_)
  Message {
    id: earlier.size,
    thread: received.thread,
    sent: now,
    from: received.to,
    to: draft.to,
    subject: received.subject,
    body: if is_forward { received.body } else { draft.body },
    kind: draft.kind,
    cause,
    original: if is_forward { received.original } else { earlier.size },
  }
}

// All that a person has to go on.
pub fn Post.received_by(self, person: Person) -> List<Message> {
  claim result == promises.inbox_of(@messages, person)

  // Nobody is shown another's mail, and going in a circle can't make a message count twice.
  claim every message in result { message.to == person }
  claim every later in 0..result.size {
    every earlier in 0..later { result[earlier].original != result[later].original }
  }

  @messages.filter(message => message.to == person and message.fate != :circled)
}
