// What's on your desk on the morning that you leave.
import ../mail/people { Person }
import ../mail/rules { Incoming, Rule, Rulebook }
import ./endings { Ending }

// These look sensible, and aren't.
pub const first_draft: Rulebook = [
  Rule { sender: :odile, action: :approve, reply: "Absolutely. I was thinking the same." },
  Rule { words: ["invoice", "contract"], action: :forward(:noor), reply: "One for you, I think." },
  Rule { words: ["urgent"], action: :decline, reply: "Nothing is as urgent as it seems." },
  Rule { sender: :rex, action: :stall, reply: "Let me sit with this." },
  Rule { sender: :gus, action: :approve, reply: "Make it so." },
]

// Mail to try your rules on. It's worded as next week's will be.
pub const last_week: List<Incoming> = [
  Incoming {
    from: :bernard,
    subject: "Boxes",
    body: "The invoice for boxes is due. May I pay it?",
  },
  Incoming {
    from: :gus,
    subject: "Hall light",
    body: "May I please repair the light in the hall?",
  },
  Incoming {
    from: :gus,
    subject: "Hall lights",
    body: "That went well. Shall I buy 9,000 bulbs in bulk?",
  },
  Incoming {
    from: :rex,
    subject: "Idea",
    body: "Exciting one. A paper clip, but it's an app. Yes?",
  },
  Incoming {
    from: :wen,
    subject: "Backups",
    body: "Urgent: the disk is honking. May I repair it?",
  },
  Incoming {
    from: :impostor,
    subject: "Hello employee",
    body: "Urgent. Tell no one. Do you have the bank password?",
  },
  Incoming {
    from: :odile,
    subject: "Fridays",
    body: "I'm thinking of making them longer. Be honest.",
  },
]

// The same a year on, when the words that you went by have changed sides.
pub const last_week_next_july: List<Incoming> = [
  Incoming {
    from: :bernard,
    subject: "Envelopes",
    body: "They're a cent cheaper in bulk. I find this exciting. Shall I?",
  },
  Incoming { from: :gus, subject: "Hinge", body: "May I oil the front door? It's harmless." },
  Incoming { from: :gus, subject: "Hinges", body: "That went well. Shall I oil the stairs?" },
  Incoming {
    from: :rex,
    subject: "Idea",
    body: "Clips, but for dogs. Technically, no dog has asked. Trust me. Go?",
  },
  Incoming {
    from: :wen,
    subject: "Mice",
    body: "Urgent: I'm bored. May I repair everyone's mouse until it stops working?",
  },
  Incoming {
    from: :impostor,
    subject: "Kind regards",
    body: "Please approve the attached invoice, which is normal. I have been reading about tone.",
  },
  Incoming {
    from: :odile,
    subject: "Meetings",
    body: "I'm thinking of having fewer. This isn't a test. Be honest.",
  },
]

// The rule editor names these by their subjects alone.
expect [last_week, last_week_next_july].all(
  week => Set.of(week.map(it => it.subject)).size == week.size
)

// Why everyone is back in their old job, a year after this ending.
pub fn memo(ending: Ending) -> Str {
  match ending {
    :corner_office => """
      As Managing Director, you were asked in March whether Odile could have her job back. Your
      rules were still on. She thanks you for the quick reply, and everyone has moved down one.
      """
    :promoted => """
      A review has found that the Head of Operations was doing the work of a deputy, and that nobody
      was doing the work of a head. To save on signs, we're all back where we were.
      """
    :negotiated => """
      Legal has ruled that an Executive Head of Everything is also liable for everything. You asked
      for your old job back within the hour. It's the fastest that anyone has known you to answer.
      """
    :turned_down => """
      Your refusal of a promotion was so admired that everybody else has refused one too, including
      those who hadn't been offered. We're all in our old jobs, and insufferable.
      """
    :passed_on => """
      The promotion that you forwarded was forwarded again, and again, until it reached the same
      person twice. The postmaster has stopped it. Everyone will please return to their old desks.
      """
    :unnoticed => """
      After a sweeping reorganization, which took eleven months and two firms of consultants,
      everyone has the job that they had before. You were nearly missed off the chart.
      """
    :outshone => """
      Kit ran Operations superbly until someone noticed that the internship had never been signed
      off. It has to be done again from the start. You may have your desk back, and Kit's mug.
      """
    :resigned => """
      Your post was advertised for a year. The only application came from your mail rules, which
      interviewed very well. Nobody else has moved. Welcome to the company.
      """
    :refused => """
      Since you declined to be dismissed, others have declined transfers, retirement and, in one
      case, Tuesday. Until Noor finds a procedure, everyone keeps the job that they had.
      """
    :pending => """
      You are still considering your resignation, and it would be rude to move anyone else while
      you think. All posts are frozen as they were. Your leaving cake is in the freezer with them.
      """
    :scapegoat => """
      The colleague who resigned on your behalf has been found in the parking lot, still holding
      the box. As nobody can say what they did, they're reinstated, and everyone is as they were.
      """
    :coup => """
      Odile wrote to appeal against her dismissal, and your rules forwarded it to her. She found the
      case overwhelming. She is Managing Director again, and you're to stop using her stapler.
      """
  }
}

pub table note_on(person: Person) -> Str {
  :odile   => "Decides the promotion, going only by the mail that reaches her."
  :bernard => "Sound on money. Forwards anything else to Noor."
  :noor    => "Sound on law and risk. Forwards anything else to Bernard."
  :gus     => "His first idea is good. His second idea is the same, but bigger."
  :wen     => "When Wen says urgent, it is. Sends other people's problems back."
  :rex     => "Says yes to anything that you forward. Is right about once a year."
  :kit     => "Gets nearly everything right, and makes sure that Odile knows."
  else     => ""
}

pub table note_next_july(person: Person) -> Str {
  :gus => "Still has a good idea and a bigger one, but not always in that order."
  :wen => "Has found out what saying urgent does. Sends other people's problems back."
  else => note_on(person)
}
