// The second year's first four plots, each in both of its ways. Everyone has learned which words
// your rules went by, so those can't be trusted now.
import ../../mail/week { time_on }
import ../script { Plot, Request, go_ahead, report }

pub const chairs = Plot {
  subject: "The 400 chairs",
  opens: time_on(:monday, 9, 0),
  from: :building,
  first: :tell(
    :gus,
    "The 400 chairs have been here for a year. Something is living in the middle.",
    :ask(let_go),
  ),
}

const let_go = Request {
  body: """
    A theater wants to buy the 400 chairs in bulk. I've named most of them, but they can't stay
    with me forever. May I let them go? If not, I'll write tomorrow about footstools.
    """,
  desk: :bernard,
  yes: go_ahead(
    3,
    "The chairs leave home, for a life in the theater",
    "<you> said that if I loved them, I'd let them go.",
    "All 400 chairs are in Hamlet now. I went to see, and they carry the whole thing.",
    clears: :chairs,
  ),
  no: :tomorrow(:ask(footstools)),
  silence: report(
    -1,
    "The chairs miss their big break",
    "The theater couldn't wait for <you>, and has cast some benches. I haven't told the chairs.",
  ),
  circle: "A committee on the 400 chairs can't agree on a chair",
}

const footstools = Request {
  body: """
    I read “<reply>” to the chairs, and you could feel the relief. But they're lonely. Trust me, I
    know the signs. May I get each of them a footstool?
    """,
  desk: :bernard,
  yes: go_ahead(
    -3,
    "Every chair gets a little friend",
    "<you> understands what it is to be furniture.",
    "The 400 footstools are in. So is the man who delivered them, somewhere.",
  ),
  no: report(
    0,
    "The chairs remain single",
    "<you> won't let the chairs leave, or see anyone. I had a father like that.",
  ),
  silence: report(
    -1,
    "Gus keeps the chairs company",
    "With no word from <you>, I'm sitting on each of them in turn. Don't expect any repairs.",
  ),
  circle: "The 400 chairs stay, and a committee drags its feet on the footstools",
}

pub const seating = Plot {
  subject: "Seating audit",
  opens: time_on(:monday, 9, 0),
  from: :building,
  first: :tell(
    :gus,
    "Seating audit: this office does not have 400 chairs. There is a great deal of floor.",
    :ask(ball_pit),
  ),
}

const ball_pit = Request {
  body: """
    I've been going about seating all wrong. Technically, a ball pit is one seat that fits
    everybody. Shall I fill the ground floor?
    """,
  desk: :noor,
  yes: go_ahead(
    -3,
    "The ground floor is now a ball pit",
    "<you> saw the sense of it.",
    "The balls are in. We've lost the petty cash and a visitor, but we've found a different visitor.",
    prop: :ball_pit,
  ),
  no: report(
    2,
    "The floor stays where people can find it",
    "I proposed a ball pit, and got “<reply>” I needed to hear that. <you> may have saved my marriage.",
  ),
  silence: report(
    0,
    "Gus runs a pilot, with one ball",
    "Lacking a ruling from <you>, I've bought a single ball. Wen has sat on it, and has notes.",
  ),
  circle: "The seating question is tabled, for want of anywhere else to put it",
}

pub const old_name = Plot {
  subject: "About CLYP",
  opens: time_on(:monday, 10, 40),
  from: :consultant,
  first: :tell(
    :rex,
    "Further research shows that CLYP is a disease of sheep. Our bill is attached.",
    :ask(change_back),
  ),
}

const change_back = Request {
  body: """
    Exciting one! Farmers keep ringing CLYP in tears, so I've dreamed up a new name. Ready?
    Tolliver Clip Company. It just came to me. Weirdly, there's a sign in the basement. Yes?
    """,
  desk: :noor,
  yes: go_ahead(
    2,
    "The company is boldly renamed what it was called",
    "<you> had the vision to back me.",
    "CLYP is dead! Customers say that the new name feels like they've known it all their lives.",
    clears: :new_sign,
  ),
  no: report(
    -2,
    "CLYP is declared notifiable",
    """
      Pitched a new name, and got “<reply>” So we're owning it. Visitors now walk through a trough.
      Very immersive!
      """,
  ),
  silence: report(
    -1,
    "Sales starts giving advice on sheep",
    "Nothing from <you>, so we're still CLYP. I've been telling the farmers to circle back.",
  ),
  circle: "CLYP's Naming Committee is quarantined by a vet",
}

pub const jingle = Plot {
  subject: "Sonic identity",
  opens: time_on(:monday, 10, 40),
  from: :consultant,
  first: :tell(
    :rex,
    "You've kept your old name, so our research shows that you should sing it. Our bill is attached.",
    :ask(radio),
  ),
}

const radio = Request {
  body: """
    Exciting one! A jingle. It's four notes, and it's free, because it's me. Trust me. Can it please
    go on the radio? If it lands, tomorrow we talk musical.
    """,
  desk: :bernard,
  yes: :tomorrow(:ask(musical)),
  no: report(
    -1,
    "Rex's jingle is heard only by his colleagues",
    "<you> kept my jingle off the air, so I'm doing it in person. I'll get to your office shortly.",
  ),
  silence: report(
    0,
    "Rex forgets how it went",
    "Was waiting on <you> about a jingle. Had it a moment back. Da da... no, that's the microwave.",
  ),
  circle: "The jingle is arranged for committee, and nobody gets the tune",
}

const musical = Request {
  body: """
    Sales are up a third, and a baby's first word was us. So: CLIP! The Musical. Four hours, on
    ice, and I play the wire. All I need is the budget. I mean THE budget. Yes?
    """,
  desk: :bernard,
  yes: go_ahead(
    -3,
    "CLIP! opens and closes, as a clip should",
    "Big thanks to our producer, <you>.",
    "The critics say that it didn't hold together. The ice is ours to keep.",
  ),
  no: report(
    3,
    "Four notes lift sales by a third",
    """
      Pitched the musical, and got “<reply>” Genius. Leave them wanting more. <you> has made me a
      one-hit wonder.
      """,
  ),
  silence: report(
    1,
    "The jingle sells clips, and then wears thin",
    "No word from <you> on the musical. The jingle did great, until dentists began to use it.",
  ),
  circle: "A committee on the musical rewrites the jingle, and sales sink to where they were",
}

pub const yacht = Plot {
  subject: "The yacht",
  opens: time_on(:monday, 14, 0),
  from: :impostor,
  first: :ask(give_back),
}

const give_back = Request {
  body: """
    It is me, from the yacht. Tell no one, but I have been seasick for a year, and the pension fund
    keeps writing to me about my options. May I give it all back?
    """,
  desk: :noor,
  yes: report(
    3,
    "The pension fund comes home, with a tan",
    """
      Dear real Odile, I have sold the yacht, by accident at a profit. It is your fund's best ever
      return. <you> said “<reply>” and I kissed the dock.
      """,
    clears: :yacht,
  ),
  no: report(
    -2,
    "A fraudster is made to keep the yacht",
    """
      Dear real Odile, I tried to return your millions, and <you> said “<reply>” I have known cruel
      people, but they were professionals.
      """,
  ),
  silence: report(
    -1,
    "The pension fund drifts out of range",
    "Dear real Odile, I waited for <you> as long as I could, but I do not know how to park.",
  ),
  circle: "The yacht also goes in a circle",
}

pub const new_fraud = Plot {
  subject: "Routine matter",
  opens: time_on(:monday, 14, 0),
  from: :impostor,
  first: :ask(routine_invoice),
}

const routine_invoice = Request {
  body: """
    It is me, your boss, and not the man from last year, who never got his yacht. I have been on a
    course. Please approve this invoice for the repair of a repair. Tomorrow, the deeds.
    """,
  desk: :wen,
  yes: :tomorrow(:ask(deeds)),
  no: report(
    2,
    "A fraudster asks for his course fees back",
    """
      Dear real Odile, I used all the nice words, and still <you> said “<reply>” I am starting to
      think that the course was a scam.
      """,
  ),
  silence: report(
    0,
    "A fraudster's invoice is treated like a real one",
    "Dear real Odile, <you> has simply not paid me. Is this how you treat your honest suppliers?",
  ),
  circle: "A fraudster is asked to fill in a new supplier form, and weeps",
}

const deeds = Request {
  body: """
    Valued colleague! As a routine next step, kindly post me the deeds of the building, so that I
    can check them for spelling.
    """,
  desk: :wen,
  yes: report(
    -4,
    "The company has a new landlord",
    """
      Dear real Odile, thanks to <you> I own your building. The rent is going up. Also, who do I
      call about the roof?
      """,
  ),
  no: report(
    -1,
    "A repair is repaired, at some cost",
    "Dear real Odile, <you> paid my invoice and kept the building. My tutor has given me a C.",
  ),
  silence: report(
    -1,
    "A fraudster becomes an approved supplier",
    "Dear real Odile, no deeds from <you>, but I am in your system now. Thank you for the calendar.",
  ),
  circle: "A fraudster's invoice is paid, but he can't get the deeds past a committee",
}

pub const bees = Plot {
  subject: "The bees in Finance",
  opens: time_on(:monday, 16, 0),
  from: :city,
  first: :tell(
    :bernard,
    """
      After a year indoors, your 40,000 bees count as staff. Tell us tomorrow what it is that they
      do.
      """,
    :tomorrow(:ask(bookkeepers)),
  ),
}

const bookkeepers = Request {
  body: """
    Technically the bees are now my department. They are punctual, and they die for the firm. May
    I give them the accounts to do? I warn you that their queen will want something tomorrow.
    """,
  desk: :noor,
  yes: :tomorrow(:ask(board_seat)),
  no: report(
    -1,
    "Forty thousand bees are kept on, with nothing to do",
    "<you> won't give the bees any work, so I've had to list them as management.",
  ),
  silence: report(
    0,
    "The bees are classed as interns",
    "With no word from <you>, I'm paying the bees in experience. Kit is showing them around.",
  ),
  circle: "The bees are referred to a committee, and are shocked by the inefficiency",
}

const board_seat = Request {
  body: """
    The bees have balanced the books, in hexagons. Their queen now asks for a seat on the board. She
    is standing on my eyelid as I type. Shall I say yes?
    """,
  desk: :noor,
  yes: go_ahead(
    -2,
    "The board is outvoted, 40,000 to one",
    "<you> has elevated the queen.",
    "The bees vote as a bloc. We are now chiefly a lavender company.",
  ),
  no: report(
    3,
    "The accounts are perfect, if sticky",
    """
      <you> stood up to the queen, from a safe distance. The bees respect that, and have found us a
      tax refund by dancing.
      """,
  ),
  silence: report(
    1,
    "The bees work to rule",
    "The queen has had no answer from <you>. The bees still do the books, but they've stopped humming.",
  ),
  circle: "The bees keep the books, and their queen has to settle for a committee",
}

pub const rebate = Plot {
  subject: "Form 9B",
  opens: time_on(:monday, 16, 0),
  from: :city,
  first: :tell(
    :bernard,
    "There's a rebate for any office that has no bees indoors. Send us Form 9B tomorrow.",
    :tomorrow(:ask(claim_rebate)),
  ),
}

const claim_rebate = Request {
  body: """
    The city will pay us for having no bees indoors. I have checked every drawer. It is the most
    exciting form that I have ever seen, and I've been not having bees for free. May I send it?
    """,
  desk: :noor,
  yes: go_ahead(
    2,
    "An absence of bees turns a profit",
    "<you> let me send Form 9B.",
    "We are being paid for the bees that aren't in here. I am looking into what else we don't have.",
  ),
  no: report(
    -2,
    "The company won't deny having bees",
    """
      <you> wouldn't let me say that there are no bees in here. The city has drawn the obvious
      conclusion, and put a tent over us.
      """,
  ),
  silence: report(
    0,
    "Form 9B is framed, unsent",
    "Nothing from <you>, so we go on having no bees indoors as amateurs.",
  ),
  circle: "A committee looks for bees, and finds only itself",
}
