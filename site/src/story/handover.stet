// What's on your desk on the morning that you leave.
import ../mail/people { Person }
import ../mail/rules { Incoming, Rule, Rulebook }

// These look sensible, and aren't.
pub const first_draft: Rulebook = [
  Rule { sender: :odile, action: :approve, reply: "Absolutely. I was thinking the same." },
  Rule { words: ["invoice", "contract"], action: :forward(:noor), reply: "One for you, I think." },
  Rule { words: ["urgent"], action: :decline, reply: "Nothing is as urgent as it seems." },
  Rule { sender: :rex, action: :stall, reply: "Let me sit with this." },
  Rule { sender: :gus, action: :approve, reply: "Make it so." },
]

pub data Letter { from: Person, subject: Text, body: Text }

pub fn Letter.incoming(self) -> Incoming {
  Incoming { from: @from, subject: @subject, body: @body }
}

// Mail to try your rules on. It's worded as next week's will be.
pub const last_week: List<Letter> = [
  Letter { from: :bernard, subject: "Boxes", body: "The invoice for boxes is due. May I pay it?" },
  Letter { from: :gus, subject: "Hall light", body: "May I please repair the light in the hall?" },
  Letter {
    from: :gus,
    subject: "Hall lights",
    body: "That went well. Shall I buy 9,000 bulbs in bulk?",
  },
  Letter { from: :rex, subject: "Idea", body: "Exciting one. A paper clip, but it's an app. Yes?" },
  Letter { from: :wen, subject: "Backups", body: "Urgent: the disk is honking. May I repair it?" },
  Letter {
    from: :impostor,
    subject: "Hello employee",
    body: "Urgent. Tell no one. Do you have the bank password?",
  },
  Letter {
    from: :odile,
    subject: "Fridays",
    body: "I'm thinking of making them longer. Be honest.",
  },
]

pub table note_on(person: Person) -> Str {
  :odile   => "Decides the promotion, going only by the mail that reaches her."
  :bernard => "Sound on money. Forwards anything else to Noor."
  :noor    => "Sound on law and risk. Forwards anything else to Bernard."
  :gus     => "His first idea is good. His second idea is the same, but bigger."
  :wen     => "When Wen says urgent, it is. Sends other people's problems back."
  :rex     => "Says yes to anything that you forward. Is right about once a year."
  :kit     => "Gets nearly everything right, and makes sure that Odile knows."
  else     => ""
}
