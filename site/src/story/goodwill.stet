// What each colleague thinks of you, going by what your rules have sent them.
import ../mail/message { Message }
import ../mail/people { Person }
import ../mail/promises

pub type Goodwill = Int where -3 <= it <= 3

pub table Mood | label: Str {
  loyal        | "Loyal"
  fed_up       | "Fed up"
}

pub fn mood_at(goodwill: Goodwill) -> Mood? {
  claim (result == :loyal) == (goodwill == 3) and (result == :fed_up) == (goodwill == -3)

  if goodwill == 3 { :loyal } else if goodwill == -3 { :fed_up } else { none }
}

pub fn takes_as_yes(mood: Mood?, reply: Message) -> Bool {
  mood == :fed_up and reply.from == :you and reply.kind is :answer(:no | :later)
}

pub fn keeps_count(person: Person) -> Bool { person.is_colleague and person != :odile }

claim every person: Person {
  keeps_count(person) == (person is :bernard | :noor | :gus | :wen | :rex | :kit)
}

// `mail` may be anyone's, and only what reached this person is counted.
pub fn count(person: Person, mail: [Message], from: Goodwill = 0) -> Goodwill {
  claim result == tally(from, promises.inbox_of(mail, person))

  // Only your own rules can cost you anything, and mail to someone else can't.
  claim if every it in mail { it.from != :you or it.to != person } { result == from }

  var goodwill = from
  for at, message in mail {
    invariant goodwill == tally(from, promises.inbox_of(mail[..at], person))

    if message.to == person and message.from == :you and message.fate != :circled {
      goodwill = (goodwill + effect(message)).clamp(-3, 3)
    }
  }

  goodwill
}

fn effect(reply: Message) -> Int {
  match reply.kind {
    :answer(:yes) => 1
    :answer(:no | :later) | :forward(_) => -1
    else => 0
  }
}

// The count after an inbox, written apart from the code that it judges.
pub spec fn tally(start: Int, inbox: [Message]) -> Int {
  last = inbox.last() else return start
  before = tally(start, inbox[..inbox.size - 1])
  if last.from != :you { return before }
  if last.kind == :answer(:yes) and before < 3 { return before + 1 }
  is_slight = last.kind == :answer(:no) or last.kind == :answer(:later) or last.kind is :forward(_)
  if is_slight and before > -3 { before - 1 } else { before }
}
