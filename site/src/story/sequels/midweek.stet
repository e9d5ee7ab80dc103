// The second year's plots that begin on Tuesday and Wednesday.
import ../../mail/week { time_on }
import ../script { Plot, Request, go_ahead, report }

pub const fire = Plot {
  subject: "The fire is one",
  opens: time_on(:tuesday, 11, 15),
  from: :building,
  first: :tell(
    :wen,
    "The fire in the server cupboard is a year old, and is due its first appraisal.",
    :ask(put_out),
  ),
}

const put_out = Request {
  body: """
    Urgent, in the sense that it's been urgent for a year. People have started telling the fire
    their problems. May I put it out? If not, it will want a window tomorrow.
    """,
  desk: :gus,
  yes: go_ahead(
    2,
    "The fire is let go, with a card",
    "<you> has closed my oldest ticket.",
    "The fire is out. We had a cake for it, and nobody could face the candles.",
    clears: :fire,
  ),
  no: :tomorrow(:ask(corner_room)),
  silence: :tomorrow(:ask(corner_room)),
  circle: "The fire is invited to sit on a committee, which it does",
}

const corner_room = Request {
  body: """
    The fire has outgrown the cupboard, and would like a room with a window. The paper store has
    one. Could it work from there on Fridays? It's mostly harmless.
    """,
  desk: :noor,
  yes: go_ahead(
    -3,
    "The fire goes through the archives",
    "<you> has approved flexible working for the fire.",
    "It got through all of our records in one sitting, and is back in the cupboard, glowing.",
  ),
  no: report(
    0,
    "The fire is told to manage its expectations",
    "I gave the fire its feedback, which was “<reply>” It's smoldering, but it always is.",
  ),
  silence: report(
    -1,
    "The fire makes its own window",
    "Nothing from <you>, so the fire has shown some initiative.",
  ),
  circle: "The fire burns on, while a committee looks into windows",
}

pub const updates = Plot {
  subject: "Server is fine",
  opens: time_on(:tuesday, 11, 15),
  from: :building,
  first: :tell(
    :wen,
    "The server is not on fire. It has been putting off 3,000 updates since you were at school.",
    :ask(install),
  ),
}

const install = Request {
  body: """
    The server isn't on fire, and I don't know what to do with my hands. May I install all 3,000
    updates together? You could call it a repair. You could even call it urgent.
    """,
  desk: :bernard,
  yes: go_ahead(
    -2,
    "The server is fully up to date, and does nothing",
    "<you> clicked Accept All.",
    "The server has never been so secure. Nobody can get in, and it would like to show us an ad.",
  ),
  no: report(
    2,
    "Something that works is left alone",
    """
      <you> told me “<reply>” Every other firm in town installed the updates. They've come round to
      borrow a pencil.
      """,
  ),
  silence: report(
    1,
    "Wen takes up knitting",
    "No word from <you>, so I didn't touch the server. It has a cozy now.",
  ),
  circle: "The Update Board is 99 percent done, and stays that way",
}

pub const stand_in = Plot {
  subject: "Staff photo",
  opens: time_on(:tuesday, 15, 30),
  from: :calendar,
  first: :tell(
    :kit,
    "Tomorrow is the staff photo, and <you> is away again. Do something with cardboard.",
    :tomorrow(:ask(cutout)),
  ),
}

const cutout = Request {
  body: """
    Hi! Sorry! You're missing the staff photo, so I've made a cardboard you, from a bulk carton.
    May I put it at your desk? It's harmless, though by tomorrow it may want a credit card.
    """,
  desk: :gus,
  yes: :tomorrow(:ask(credit_card)),
  no: report(
    -1,
    "You appear in the staff photo as a gap",
    "<you> said no to the cardboard, so we left a space. People say that it's a very good likeness.",
  ),
  silence: report(
    0,
    "You are played by a fern",
    "I didn't hear from <you>, so we put a lanyard on the fern. It blinked, somehow.",
  ),
  circle: "The staff photo is of a committee, deciding where to stand",
}

const credit_card = Request {
  body: """
    Everyone loves Cardboard You! They say that you've never listened so well. Rex wants to take it
    to meet clients. Could it have the company credit card?
    """,
  desk: :bernard,
  yes: go_ahead(
    -2,
    "A piece of cardboard runs up a bar bill",
    "<you> has given the cutout a credit card!",
    "It came back from Monte Carlo damp, and won't talk about it.",
    prop: :cutout,
  ),
  no: report(
    3,
    "Your cutout is voted Manager of the Quarter",
    """
      <you> is keeping the cutout off expenses, so it's always at its desk! Its door is always open.
      It was a door!
      """,
    prop: :cutout,
  ),
  silence: report(
    1,
    "Nobody can tell which of you isn't answering",
    "I asked <you>, and then I asked the cutout, and they seem to be of one mind!",
    prop: :cutout,
  ),
  circle: "Your cardboard double is recycled into agendas for its own credit card committee",
}

pub const alpaca = Plot {
  subject: "Douglas",
  opens: time_on(:wednesday, 10, 5),
  from: :rival,
  first: :tell(
    :kit,
    "We hear that your alpaca, Douglas, feels unstretched. We can offer him a corner field.",
    :ask(counteroffer),
  ),
}

const counteroffer = Request {
  body: """
    Hi! Sorry! United Staple is after Douglas. Be honest, he's the best manager that we have. Can
    I please match their offer? It's hay, dental, and a say in hiring.
    """,
  desk: :bernard,
  yes: go_ahead(
    3,
    "Douglas stays, and is given a team",
    "<you> fought for Douglas!",
    "He's staying, and I report to him now. I've never had such clear feedback, or so much on my shirt.",
  ),
  no: report(
    -2,
    "Douglas leaves, and takes three clients with him",
    "I told Douglas “<reply>” He cleared his desk. I mean that he ate it, and then he left.",
    clears: :alpaca,
  ),
  silence: report(
    -1,
    "Douglas is quietly quitting",
    "Nothing from <you>, so Douglas just stands there, chewing. It's different from before. You can tell.",
  ),
  circle: "Douglas eats the agenda of his own pay review",
}

pub const goose = Plot {
  subject: "Morale, again",
  opens: time_on(:wednesday, 10, 5),
  from: :calendar,
  first: :tell(
    :kit,
    "Reminder: you are still the intern, morale is still your project, and there is no alpaca.",
    :ask(therapy_goose),
  ),
}

const therapy_goose = Request {
  body: """
    Hi! Sorry! The alpaca is booked up, but a man has offered me a therapy goose. He says that she's
    harmless, and that his arm was like that before. May I please?
    """,
  desk: :noor,
  yes: go_ahead(
    -3,
    "A goose takes control of the front door",
    "<you> got us a therapy goose!",
    "Her name is Maureen. Nobody has gone home since, and we all need much more therapy.",
    prop: :goose,
  ),
  no: report(
    2,
    "Morale soars on news of no goose",
    """
      I told everyone about the goose, and then that <you> had said “<reply>” They carried me round
      the building!
      """,
  ),
  silence: report(
    -1,
    "The goose comes anyway",
    "I was waiting for <you>, but the man just slowed down and opened the van.",
    prop: :goose,
  ),
  circle: "A committee is formed on the goose, and then chased",
}

// As before, Noor is the only one who understands her questions, so they have no other desk.
pub const border = Plot {
  subject: "The border",
  opens: time_on(:wednesday, 16, 20),
  from: :rival,
  first: :tell(
    :noor,
    """
      Our side of the border has your printer, and we can't take any more. We'll withdraw unless
      you object. Tell us tomorrow.
      """,
    :tomorrow(:ask(objection)),
  ),
}

const objection = Request {
  body: """
    United Staple will give back our half of the office unless we object. I have drafted an
    objection, and it's the best thing I've written. Do you approve of my not withholding it?
    """,
  yes: go_ahead(
    -2,
    "The company successfully objects to getting its office back",
    "<you> did not decline my not refraining.",
    "I have objected, and won. The border stays, and we are to pay for the tape.",
  ),
  no: report(
    3,
    "The border falls",
    """
      <you> followed three negatives to the bottom, and came up alive. The border is gone. Wen has
      been reunited with the rest of us, and would rather not have been.
      """,
    clears: :border,
  ),
  silence: report(
    2,
    "Doing nothing reunites the office",
    "Absent a word from <you>, I failed to object, and the border has gone. I may bill for this.",
    clears: :border,
  ),
  circle: "A Border Commission is stopped at the border",
}

pub const merger = Plot {
  subject: "A merger of equals",
  opens: time_on(:wednesday, 16, 20),
  from: :rival,
  first: :tell(
    :noor,
    """
      Since there's no border between us, we propose a merger of equals. You would be the smaller
      equal. Reply tomorrow.
      """,
    :tomorrow(:ask(rejection)),
  ),
}

const rejection = Request {
  body: """
    Under this contract, we would merge with United Staple and be known as “and others”.
    Technically it's a compliment. Shall I fail to reject it?
    """,
  yes: :ask(cooling_off),
  no: report(
    2,
    "The company declines to be others",
    """
      <you> refused to let me fail to reject the merger. I had to draw a diagram, but it's the right
      answer.
      """,
  ),
  silence: report(
    -2,
    "The merger goes through, down the middle",
    "Under clause 90, hearing nothing from <you> is a proposal of marriage. They've put up a border.",
    prop: :border,
  ),
  circle: "The Merger Committee splits",
}

const cooling_off = Request {
  body: """
    I have duly failed to reject it. There remains a cooling-off clause, which it's not too late
    not to waive. Would you be other than unwilling for me to use it?
    """,
  yes: go_ahead(
    0,
    "A merger is annulled, on grounds of confusion",
    "<you> was not unwilling.",
    "We have cooled off. United Staple would like the toaster back.",
  ),
  no: report(
    -3,
    "United Staple and Others opens for business",
    "<you> would not have me not waive it. We are now the others, and this is our side of the border.",
    prop: :border,
  ),
  silence: report(
    -2,
    "The cooling-off clause goes cold",
    "While <you> parsed my question, they moved in. There's a border, and they have the good stapler.",
    prop: :border,
  ),
  circle: "The Merger Committee splits, and the merger is called off",
}
