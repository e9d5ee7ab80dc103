// The plots that begin on Wednesday and Thursday.
import ../../mail/week { time_on }
import ../news { News }
import ../script { Plot, Request, report }

pub const interview = Plot {
  subject: "Request for comment",
  opens: time_on(:wednesday, 10, 5),
  from: :press,
  first: :ask(quote),
}

const quote = Request {
  body: """
    We're writing about the industry's great minds. We find that the great ones never answer. May
    we please quote you as saying that staples are for cowards?
    """,
  desk: :noor,
  yes: :tomorrow(:ask(duel)),
  no: report(
    1,
    "You are described as tight-lipped",
    "We asked <you> for a quote, and got “<reply>” It's on page 31, under the tide tables.",
  ),
  silence: report(
    3,
    "You make the cover, as a silent genius",
    """
      <you> wouldn't give us a single straight answer. We've never met such a mind. It's our cover
      story.
      """,
    prop: :poster,
  ),
  circle: "Fastener Weekly prints your whole forwarding chain",
}

const duel = Request {
  body: """
    The head of United Staple has read your remarks, and demands satisfaction. Exciting! Will you
    meet him at dawn, each with one box of your own product?
    """,
  desk: :noor,
  yes: report(
    -2,
    "You accept a duel, and don't turn up",
    "<you> told us “<reply>” The other party is still standing in a field. We have pictures.",
  ),
  no: report(
    0,
    "A duel is avoided",
    "<you> has declined to fight. Our readers are disappointed, but both of them understand.",
  ),
  silence: report(
    -1,
    "United Staple claims a walkover",
    "<you> insulted the staple and then fell silent. They're calling it a win.",
  ),
  circle: "United Staple reads your whole forwarding chain, and calls off the duel out of pity",
}

pub const morale = Plot {
  subject: "Morale",
  opens: time_on(:wednesday, 13, 40),
  from: :calendar,
  first: :tell(:kit, "Reminder: your internship project is to raise morale.", :ask(visit)),
}

const visit = Request {
  body: """
    Hi! Sorry! May I please bring in a therapy alpaca for one hour? His name is Douglas. He's very
    quiet, and has a background in logistics.
    """,
  desk: :gus,
  yes: :tomorrow(:ask(hire)),
  no: report(
    -1,
    "Morale is left where it was",
    "<you> said no to the alpaca. That's totally fine! I've told Douglas. He's taking it quietly.",
  ),
  silence: report(
    0,
    "Kit raises morale with a poster",
    "I didn't want to bother <you> again, so I've put up a picture of an alpaca instead.",
  ),
  circle: "Morale is referred to a committee, and falls",
}

const hire = Request {
  body: """
    Douglas wandered into the budget meeting and ate the part that didn't add up. Everyone says
    it's the best meeting they've had. Could we hire him?
    """,
  desk: :bernard,
  yes: report(
    2,
    "Douglas the alpaca joins the staff",
    "<you> has hired Douglas! He has already cleared the backlog, and part of the carpet.",
    prop: :alpaca,
  ),
  no: report(
    0,
    "Douglas is headhunted by United Staple",
    "<you> passed on Douglas. He starts at United Staple on Monday, as a vice president.",
  ),
  silence: report(
    1,
    "Douglas stays on as a contractor",
    "Nobody has told Douglas to leave, so he's billing us by the hour. He's worth it!",
    prop: :alpaca,
  ),
  circle: "Douglas the alpaca goes home, rather than be interviewed by a committee",
}

pub const contract = Plot {
  subject: "Just a formality",
  opens: time_on(:wednesday, 16, 20),
  from: :rival,
  first: :tell(
    :noor,
    """
      Here's the contract for our shared parking lot. No need to read clause 40. If you'd rather
      refuse it, you have until tomorrow to get that approved.
      """,
    :tomorrow(:ask(refusal)),
  ),
}

const refusal = Request {
  body: """
    Clause 40 of this parking contract gives United Staple half of our office. I propose that we
    not sign it. Do you approve of our not doing so?
    """,
  yes: report(
    2,
    "Somebody reads clause 40",
    """
      <you> followed a sentence of mine to its end, and saved half of the office. I am, without
      prejudice, moved.
      """,
  ),
  no: :ask(handover),
  silence: report(
    -2,
    "A contract takes effect by default",
    """
      Under clause 41, hearing nothing from <you> counts as signing. Please stay on our side of the
      tape.
      """,
    prop: :border,
  ),
  circle: "A subcommittee begins reading clause 1",
}

const handover = Request {
  body: """
    You've declined not to sign. I have read “<reply>” eleven times, and can find no other
    meaning. Shall I give them the entire east side?
    """,
  yes: report(
    -3,
    "Half of the office is ceded to United Staple",
    """
      As <you> twice directed, the east side is now United Staple. You'll need a passport for the
      printer.
      """,
    prop: :border,
  ),
  no: report(
    0,
    "A double negative saves the office",
    "<you> has declined to sign, and declined not to. United Staple's lawyer has gone to lie down.",
  ),
  silence: report(
    -2,
    "United Staple moves in quietly",
    "While I awaited word from <you>, they came with tape.",
    prop: :border,
  ),
  circle: "A subcommittee loses the contract before it's signed, so we keep the east side",
}

// Odile only knows about the chairs if Gus has written to her about them.
pub const inspection = Plot {
  subject: "Fire inspection",
  opens: time_on(:thursday, 11, 0),
  from: :city,
  first: :tell(
    :odile,
    "Our inspector will call tomorrow, and would like to be able to find the exit.",
    :tomorrow(:if_told(:chairs, :ask(sell_chairs), :ask(alarms))),
  ),
}

// Whichever she asks about, a circle has the same headline.
const safety_panel = "The Safety Panel convenes, in front of the exit"

const sell_chairs = Request {
  body: """
    The inspector is due, and Gus tells me that the exit is behind 400 chairs. A concert hall has
    offered triple for the entire lot. Do I sell?
    """,
  desk: :bernard,
  yes: :report(
    """
      Note to self: <you> cornered the market in chairs, and sold at the top. And I thought it was a
      mistake.
      """,
    News { headline: "The chairs are sold at a vast profit", merit: 4, clears: :chairs },
  ),
  no: report(
    -2,
    "The inspector is lost among the chairs",
    """
      Note to self: <you> won't part with the chairs. The inspector went in with a ball of string.
      We can sometimes hear him.
      """,
  ),
  silence: report(
    -1,
    "The inspector can't get in",
    "Note to self: nothing from <you>. We've been fined through the letter slot.",
  ),
  circle: safety_panel,
}

const alarms = Request {
  body: """
    The inspector is due, and our smoke alarms turn out to be painted on. Should we buy real ones?
    """,
  desk: :gus,
  yes: report(
    1,
    "The inspection is passed",
    "Note to self: <you> got us real alarms. The inspector looked almost let down.",
  ),
  no: report(
    -2,
    "The inspection is failed on artistic grounds",
    "Note to self: <you> stood by the painted alarms. The inspector found them derivative.",
  ),
  silence: report(
    -1,
    "Kit is asked to beep",
    "Note to self: nothing from <you>. Had Kit stand on a desk and beep. It was a small fine.",
  ),
  circle: safety_panel,
}
