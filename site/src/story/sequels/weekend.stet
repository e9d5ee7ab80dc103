// The second year's plots that begin on Thursday or later.
import ../../mail/week { time_on }
import ../script { Plot, Request, go_ahead, report }

pub const ducks = Plot {
  subject: "Ducklings",
  opens: time_on(:thursday, 11, 0),
  from: :building,
  first: :tell(
    :gus,
    "The ducks on the second floor now number 31. A birdwatcher has fainted in the elevator.",
    :ask(tickets),
  ),
}

const tickets = Request {
  body: """
    The ducks have had ducklings, and people keep coming up to look. May I sell tickets, and peas
    in bulk? If it goes well, I'll write tomorrow about a crocodile.
    """,
  desk: :bernard,
  yes: :tomorrow(:ask(crocodile)),
  no: report(
    -1,
    "The ducks go on working for nothing",
    "<you> won't charge for the ducks. We've had 900 visitors, and one of them has been doing payroll.",
  ),
  silence: report(
    0,
    "The ducks operate an honesty box",
    "With no word from <you>, I left out a box. So far it's taken a button and an egg.",
  ),
  circle: "A committee tries to get the ducks in a row",
}

const crocodile = Request {
  body: """
    The line goes round the block. If they'll pay that for ducks, think what they'd pay for a
    crocodile. She'd keep to the shallow end. Shall I?
    """,
  desk: :noor,
  yes: go_ahead(
    -3,
    "The pond is closed, and so is the floor",
    "<you> signed for the crocodile.",
    "The ducks are safe, on top of Bernard. I don't know where she is. Check under your desk, with a stick.",
  ),
  no: report(
    3,
    "The ducks are the city's top attraction",
    """
      <you> drew the line at a crocodile, and I've been told that's where most people draw it. We've
      beaten the cathedral.
      """,
  ),
  silence: report(
    1,
    "A log is exhibited, to mixed reviews",
    "No word from <you> on the crocodile, so I've floated a log. The ducks still turn a small profit.",
  ),
  circle: "The ducks stay, but word of a Crocodile Committee scares the visitors",
}

pub const drought = Plot {
  subject: "Dry air",
  opens: time_on(:thursday, 11, 0),
  from: :building,
  first: :tell(
    :gus,
    "The second floor has no pond, no ducks, and a humidity of 2%. The ferns are crackling.",
    :ask(humidifier),
  ),
}

const humidifier = Request {
  body: """
    The air's so dry that Bernard gave Noor a shock from across the room. May I please buy one small,
    harmless humidifier? If it works, I'll write tomorrow about a waterfall.
    """,
  desk: :bernard,
  yes: :tomorrow(:ask(waterfall)),
  no: report(
    -1,
    "Finance becomes a source of lightning",
    "<you> said no to the humidifier. Bernard has been grounded, with a chain.",
  ),
  silence: report(
    0,
    "Gus breathes on things",
    "Lacking a ruling from <you>, I've been going round saying “hah” to the ferns.",
  ),
  circle: "The Humidity Panel produces a very dry report",
}

const waterfall = Request {
  body: """
    The humidifier's a triumph. Odile blinked today, and it made no noise. So imagine what a
    waterfall would do. Only a small one, off the filing cabinets. Shall I?
    """,
  desk: :noor,
  yes: go_ahead(
    -2,
    "The waterfall turns out to need somewhere to go",
    "<you> let me have my waterfall.",
    "I'd thought a lot about the top of it. We have a pond, and the ducks were here before I was.",
    prop: :pond,
  ),
  no: report(
    2,
    "The air is pleasant, and that's all",
    "I asked <you> for a waterfall, and got “<reply>” I've been moist-eyed since, and so has everyone.",
  ),
  silence: report(
    1,
    "Gus settles for leaving a tap on",
    "No word from <you> on the waterfall. The humidifier's fine. I just thought there'd be more to life.",
  ),
  circle: "The humidifier hums on, and the Waterfall Panel dries up",
}

// Last year she wanted to be told no, and she asks in the same words.
pub const stairs = Plot {
  subject: "The stairs",
  opens: time_on(:thursday, 15, 10),
  from: :calendar,
  first: :tell(
    :odile,
    "Tomorrow: put a really good idea to <you>, and see if anyone here can still say yes.",
    :tomorrow(:ask(slide)),
  ),
}

const slide = Request {
  body: """
    I'm thinking of having a slide put in, from my office to the street. I think it's the best idea
    I've ever had. Do you agree? Be honest.
    """,
  yes: report(
    3,
    "Meetings with Odile now end on a high",
    """
      Note to self: <you> said “<reply>” and was right. I sent the auditors down it, and they've asked
      to come back and find more.
      """,
    prop: :slide,
  ),
  no: report(
    -2,
    "Odile's one dream is declined",
    "Note to self: I was told “<reply>” It wasn't a test. I had bought a little mat.",
  ),
  silence: report(
    -1,
    "Odile tries the stairs on a tray",
    "Note to self: nothing from <you>. Improvised. Dictating this from the X-ray department.",
  ),
  circle: "The slide is referred upward",
}

pub const dinosaur = Plot {
  subject: "Unpaid parking",
  opens: time_on(:friday, 13, 0),
  from: :city,
  first: :tell(
    :bernard,
    "While mending the road, we found a dinosaur under your parking space. It has no permit.",
    :ask(parking_fine),
  ),
}

const parking_fine = Request {
  body: """
    The city has sent an invoice for 66 million years of parking. I have checked the arithmetic, and
    it's lovely. May I pay it? If not, they'll leave us the skeleton, and I know a museum.
    """,
  desk: :noor,
  yes: go_ahead(
    -3,
    "The company pays for the Cretaceous",
    "<you> approved the parking fine.",
    "We are paid up as far as the invention of grass. The rest is in installments.",
    prop: :dinosaur,
  ),
  no: :tomorrow(:ask(museum)),
  silence: :tomorrow(:ask(museum)),
  circle: "The dinosaur is referred to a committee, and notices no change of pace",
}

const museum = Request {
  body: """
    The city has dropped the fine, and left us the dinosaur. A museum would rent it where it lies.
    I find this exciting, and have had to lie down beside it. Shall I sign?
    """,
  desk: :noor,
  yes: go_ahead(
    3,
    "A dead lizard is the company's top earner",
    "<you> had me rent out the dinosaur.",
    "It has no expenses and no ideas. We now have two Rexes, and I know which I prefer.",
    prop: :dinosaur,
  ),
  no: report(
    -1,
    "The dinosaur keeps its parking space",
    "<you> will neither pay for the dinosaur nor profit by it. It was your space, I'm afraid.",
    prop: :dinosaur,
  ),
  silence: report(
    0,
    "The dinosaur is depreciated",
    "With no word from <you>, I've entered it as office equipment. It's newer than the printer.",
    prop: :dinosaur,
  ),
  circle: "The city takes back the dinosaur, before our committee can fossilize beside it",
}

pub const birthday = Plot {
  subject: "One balloon",
  opens: time_on(:saturday, 15, 45),
  from: :calendar,
  first: :tell(
    :rex,
    "Tomorrow is your birthday again. You have told the whole city to look up.",
    :tomorrow(:ask(balloon)),
  ),
}

const balloon = Request {
  body: """
    No party this year. I've grown. Can I just tie one balloon to the roof? Unrelated: what does the
    building weigh, and how well is it stuck down?
    """,
  desk: :gus,
  yes: go_ahead(
    -2,
    "The office is moved four feet to the left",
    "<you> said go for it!",
    "WHAT a balloon. Some people are calling it an airship. Good news, the drains nearly reach.",
    prop: :airship,
  ),
  no: report(
    2,
    "Rex ties his balloon to United Staple",
    "<you> said “<reply>” so I used United Staple's roof. If you see it, they'd like it back.",
  ),
  silence: report(
    -1,
    "An airship is moored to the gutter",
    "Didn't hear a no from <you>! Only filled it halfway. If you feel lighter, that's my gift to you.",
    prop: :airship,
  ),
  circle: "The Balloon Committee supplies its own hot air",
}
