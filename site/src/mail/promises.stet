// What the post promises of every message. These are only used in proofs, and are written apart
// from the code that they judge.
import ./message { Draft, Message, Time }
import ./people { Person }
import ./post { out_of_office }
import ./rules { Rule, Rulebook }

// Colleagues act only on mail that they received, and nobody acts on mail that went in a circle.
pub spec fn follows_from_received_mail(messages: [Message], id: Int) -> Bool {
  can_be_sent(messages[..id], messages[id])
}

pub spec fn can_be_sent(earlier: [Message], message: Message) -> Bool {
  is_new = message.original == earlier.size
  cause = message.cause else return message.from.is_outsider() and is_new
  if cause >= earlier.size { return false }
  received = earlier[cause]
  is_same = message.original == received.original and message.body == received.body
  received.to == message.from
    and received.thread == message.thread
    and received.subject == message.subject
    and received.fate != :circled
    and received.sent <= message.sent
    and if message.kind is :forward(_) { is_same } else { is_new }
}

// A person's inbox has all the mail that got through to them, in the order that it was sent.
pub spec fn inbox_of(messages: [Message], person: Person) -> [Message] {
  messages.filter(message => got_through(message, person))
}

pub spec fn got_through(message: Message, person: Person) -> Bool {
  message.to == person and message.fate is :delivered | :handled(_) | :unmatched
}

// A message is stopped when it reaches the same person again, and at no other time.
pub spec fn stops_only_on_a_second_visit(messages: [Message], id: Int) -> Bool {
  (messages[id].fate == :circled) == any earlier in 0..id {
    messages[earlier].original == messages[id].original and messages[earlier].to == messages[id].to
  }
}

// Anything that's newly written gets through, whatever has been sent before.
pub spec fn stops_only_a_forward(messages: [Message], id: Int) -> Bool {
  message = messages[id]
  message.original <= id and (message.fate != :circled or message.kind is :forward(_))
}

// The rule that a message shows is the first that matches it, of those in force on its day.
pub spec fn shows_first_matching_rule(rulebooks: [Rulebook], message: Message) -> Bool {
  if message.sent.day >= rulebooks.size { return false }
  rules = rulebooks[message.sent.day]
  (from, subject, body) = (message.from, message.subject, message.body)
  match message.fate {
    :handled(at) => message.to == :you
      and fits(rules[at], from, subject, body)
      and every earlier in 0..at { not fits(rules[earlier], from, subject, body) }
    :unmatched => message.to == :you and every rule in rules { not fits(rule, from, subject, body) }
    :delivered => message.to != :you
    :circled => true
  }
}

// What "matches" means. Mail has to be from the rule's sender, if it names one, and to have one of
// its words in the subject or in the text, if it lists any.
pub spec fn fits(rule: Rule, from: Person, subject: Str, body: Str) -> Bool {
  if rule.sender is some(sender) and sender != from { return false }
  rule.words.size == 0 or any word in rule.words { has_word(subject, word) or has_word(body, word) }
}

// When a rule is warned about. The earlier one takes the same sender or anyone, and either takes
// any wording or has a word inside each of the later one's.
pub spec fn hides(earlier: Rule, later: Rule) -> Bool {
  if earlier.sender is not none and earlier.sender != later.sender { return false }
  if earlier.words.size == 0 { return true }
  later.words.size > 0 and every long in later.words {
    any short in earlier.words { long == short or has_word(long, short) }
  }
}

// A word may begin anywhere, even inside a longer one.
pub spec fn has_word(text: Str, word: Str) -> Bool {
  any start in 0..text.size { has_word_at(text, start, word) }
}

pub spec fn has_word_at(text: Str, start: Size, word: Str) -> Bool {
  start + word.size <= text.size
    and every at in 0..word.size { small(text[start + at]) == small(word[at]) }
}

// Capitals don't matter for A to Z.
spec fn small(byte: u8) -> Int {
  if byte is 'A'..='Z' { byte + 32 } else { byte }
}

// The very next message does what that rule says, and nothing else is ever sent in your name.
pub spec fn is_answered_by_its_rule(rulebooks: [Rulebook], messages: [Message], id: Int) -> Bool {
  message = messages[id]
  if message.from == :you {
    return id > 0 and message.cause == some(id - 1) and message.to != :you
  }

  if message.fate is :delivered | :circled { return true }
  if id + 1 >= messages.size { return false }
  reply = messages[id + 1]
  reply.from == :you
    and if message.fate is :handled(at) {
      does_as_it_says(rulebooks[message.sent.day][at], message, reply)
    } else {
      reply.to == message.from and reply.kind == :answer(:away) and reply.body == out_of_office
    }
}

spec fn does_as_it_says(rule: Rule, message: Message, reply: Message) -> Bool {
  is_reply = reply.to == message.from and reply.body == rule.reply
  match rule.action {
    :approve => is_reply and reply.kind == :answer(:yes)
    :decline => is_reply and reply.kind == :answer(:no)
    :stall => is_reply and reply.kind == :answer(:later)
    :forward(colleague) => reply.to == colleague and reply.kind == :forward(rule.reply)
  }
}

// The post sends what it was handed, and adds nothing but what your rules make of that.
pub spec fn sends(
  before: [Message],
  after: [Message],
  from: Person,
  thread: Size,
  draft: Draft,
  now: Time,
) -> Bool {
  if after.size <= before.size { return false }
  message = after[before.size]
  (message.from, message.to, message.kind) == (from, draft.to, draft.kind)
    and (draft.kind is :forward(_) or message.body == draft.body)
    and (every id in before.size..after.size {
      after[id].thread == thread and after[id].sent == now
    })
    and after.size == before.size + if message.fate is :handled(_) | :unmatched { 2 } else { 1 }
}

// The post hands back its last message, unless that went in a circle.
pub spec fn left_to_deal_with(messages: [Message]) -> Int? {
  if messages.last()?.fate == some(:circled) { none } else { messages.size - 1 }
}
