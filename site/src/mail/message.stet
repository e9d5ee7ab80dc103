// One delivery of a message to one person.
import ../story/endings { Ending }
import ../story/news { News }
import ./people { Person }
import ./rules { Incoming, Position }

// A message's place in the post, where they're kept in the order that they were sent.
pub type MessageId = Size

// Days are counted from the morning that you leave, and minutes from midnight.
pub data Time { day: Size, minute: Size }
pub Time is Ordered

// `away` is the out-of-office reply, which goes out when no rule matches.
pub type Answer = yes | no | later | away

// A `boast` is Kit telling Odile who really did the work.
pub type Kind =
  | letter
  | answer(Answer)
  | forward(note: Text)
  | report(News)
  | boast
  | ending(Ending)

// What became of a message. Mail to you is `handled` by a rule or `unmatched`, and anyone else's is
// `delivered`. It's `circled` if it has reached the same person for a second time.
pub type Fate = delivered | handled(Position) | unmatched | circled

// What someone has written, before it's sent.
pub data Draft { to: Person, kind: Kind = :letter, body: Text }

pub data Message {
  id: MessageId,
  thread: Size,
  sent: Time,
  from: Person,
  to: Person,
  subject: Text,
  body: Text,
  kind: Kind,

  // The message that the sender was acting on.
  cause: MessageId?,

  // Two deliveries are the same message if they have the same original. Only a forward has an
  // original other than itself.
  original: MessageId,
  fate: Fate = :delivered,
}

pub fn Message.incoming(self) -> Incoming {
  Incoming { from: @from, subject: @subject, body: @body }
}
