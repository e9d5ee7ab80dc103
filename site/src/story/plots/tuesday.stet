// The plots that begin on Tuesday, or late on Monday. Two take a day to reach you, so that you can
// see them coming.
import ../../mail/week { time_on }
import ../script { Plot, Request, report }

pub const bees = Plot {
  subject: "Bees",
  opens: time_on(:monday, 16, 0),
  from: :city,
  first: :tell(
    :gus,
    """
      The city will pay any business that keeps bees on its roof. They must stay on the roof. Apply
      tomorrow.
      """,
    :tomorrow(:ask(hive)),
  ),
}

const hive = Request {
  body: """
    The city will pay us to keep a hive on the roof. May I please? My one worry is tomorrow's
    rain, but I have an idea for that.
    """,
  desk: :noor,
  yes: :tomorrow(:ask(bees_indoors)),
  no: report(
    -1,
    "The bees go to United Staple",
    "<you> turned down the bees. They've gone to United Staple, and taken the grant with them.",
  ),
  silence: report(
    0,
    "The bees make other arrangements",
    "I couldn't get an answer from <you>, and the bees had other offers.",
  ),
  circle: "The Bee Steering Group fails to steer any bees",
}

const bees_indoors = Request {
  body: """
    It's drizzling and they look so small. Since “<reply>” I've felt we understand each other.
    Shall I bring the entire hive indoors?
    """,
  desk: :noor,
  yes: report(
    -2,
    "Forty thousand bees join Finance",
    """
      <you> had me bring the bees in. They've settled near Bernard, who asks that nobody make any
      sudden decisions.
      """,
    prop: :swarm,
  ),
  no: report(
    2,
    "Honey outsells paper clips",
    """
      <you> was firm that bees live outside, and they've thrived on it. Honey is now our best
      product.
      """,
    prop: :hive,
  ),
  silence: report(
    1,
    "Bees turn out to be waterproof",
    "While I waited for <you>, the rain stopped. There's a little honey for everyone.",
    prop: :hive,
  ),
  circle: "The Bee Steering Group leaves the hive in the rain, and the bees move away",
}

pub const server = Plot {
  subject: "Server is warm",
  opens: time_on(:tuesday, 11, 15),
  from: :building,
  first: :tell(:wen, "The server cupboard is at 61 degrees, which is ideal for salmon.", :ask(fan)),
}

const fan = Request {
  body: """
    Urgent: the server's fan has stopped. It's a nine-dollar repair. May I? Otherwise, expect a
    more colorful message tomorrow.
    """,
  desk: :bernard,
  yes: report(
    2,
    "Nine dollars saves the company's data",
    """
      I have been asking for that fan for three years. <you> got it approved without a business
      case. I had to go and sit in my car.
      """,
  ),
  no: :tomorrow(:ask(extinguisher)),
  silence: :tomorrow(:ask(extinguisher)),
  circle: "The Cooling Task Force has a heated first meeting",
}

const extinguisher = Request {
  body: """
    Urgent: the server is now slightly on fire. Using the extinguisher needs a manager's approval.
    May I please?
    """,
  desk: :gus,
  yes: report(
    0,
    "A fire is put out, with permission",
    "The fire is out. <you> could have had it for nine dollars, but the foam was fun.",
  ),
  no: report(
    -3,
    "The fire is allowed to stay",
    "I asked to put out the fire, and was told “<reply>” I've added it to the asset register.",
    prop: :fire,
  ),
  silence: report(
    -2,
    "The fire waits for the nineteenth",
    "The fire is on hold until <you> is available. I feed it a little at lunch.",
    prop: :fire,
  ),
  circle: "The server's fire burns itself out, while a task force debates the extinguisher",
}

pub const order = Plot {
  subject: "Nine million clips",
  opens: time_on(:tuesday, 15, 30),
  from: :ministry,
  first: :tell(
    :rex,
    """
      Our forms have come apart. We require nine million clips at full price, and must have a yes
      tomorrow.
      """,
    :tomorrow(:ask(big_order)),
  ),
}

const big_order = Request {
  body: """
    I know I say this a lot, but this one's real. The Ministry wants nine million clips at full
    price. Can I take the order? They may want a keepsake tomorrow.
    """,
  desk: :bernard,
  yes: :tomorrow(:ask(keepsake)),
  no: report(
    -3,
    "The largest order in history is declined",
    """
      I told the Ministry “<reply>” They've gone to United Staple. <you> must be playing a very long
      game.
      """,
  ),
  silence: report(
    -2,
    "The Ministry runs out of patience",
    "We've lost the Ministry. They said that <you> was too slow, and they're the government.",
  ),
  circle: "The Ministry admires our paperwork, and buys staples",
}

const keepsake = Request {
  body: """
    They signed! Exciting extra: the Minister would like to unveil a golden clip in our office,
    two meters high. They're paying. Yes?
    """,
  desk: :gus,
  yes: report(
    4,
    "A golden paper clip is unveiled",
    """
      Nine million clips, and the Minister wept at the statue. I'd love to take the credit, but it
      was all <you>.
      """,
    prop: :statue,
  ),
  no: report(
    2,
    "A record order is taken, without fuss",
    """
      Nine million clips sold. <you> said no to a statue, which the Ministry found thrillingly dull.
      """,
  ),
  silence: report(
    2,
    "A record order is taken, statue pending",
    """
      Nine million clips sold, thanks to <you>. The Minister unveiled a coat stand, and seemed
      happy.
      """,
  ),
  circle: "The Ministry meets our statue committee, and cancels its signed order",
}
