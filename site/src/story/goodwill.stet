// What each colleague thinks of you, going by what your rules have sent them.
import ../mail/message { Message }
import ../mail/people { Person }

pub type Goodwill = Int where -3 <= it <= 3

pub table Mood | label: Str {
  loyal        | "Loyal"
  fed_up       | "Fed up"
}

pub fn mood_at(goodwill: Goodwill) -> Mood? {
  if goodwill == 3 { :loyal } else if goodwill == -3 { :fed_up } else { none }
}

pub fn takes_as_yes(mood: Mood?, reply: Message) -> Bool {
  mood == :fed_up and reply.from == :you and reply.kind is :answer(:no | :later)
}

pub fn keeps_count(person: Person) -> Bool { person.is_colleague and person != :odile }

// `mail` may be anyone's, and only what reached this person is counted.
pub fn count(person: Person, mail: [Message], from: Goodwill = 0) -> Goodwill {
  var goodwill = from
  for message in mail {
    if message.to == person and message.from == :you and message.fate != :circled {
      goodwill = (goodwill + effect(message)).clamp(-3, 3)
    }
  }

  goodwill
}

fn effect(reply: Message) -> Int {
  match reply.kind {
    :answer(:yes) => 1
    :answer(:no | :later) | :forward(_) => -1
    else => 0
  }
}
