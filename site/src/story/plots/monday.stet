// The plots that begin on the day that you leave.
import ../../mail/week { time_on }
import ../script { Plot, Request, report }

pub const chair = Plot {
  subject: "Your chair",
  opens: time_on(:monday, 9, 0),
  from: :building,
  first: :tell(:gus, "Chair 14 is rotating with nobody in it.", :ask(one_chair)),
  circle: "The Standing Committee on Seating is formed, and remains standing",
}

const one_chair = Request {
  body: """
    Your chair is still spinning, so the bearing has gone. May I please order one replacement? If
    that's easy, I'll write tomorrow about a bulk discount.
    """,
  desk: :bernard,
  yes: :tomorrow(:ask(many_chairs)),
  no: :ask(no_chairs),
  silence: report(
    0,
    "Your chair is wired to a dynamo",
    "With no word from <you>, I've let the chair spin. It now powers one small lamp.",
  ),
}

const many_chairs = Request {
  body: """
    I have “<reply>” pinned above my desk. Now, the bulk discount starts at 400 chairs. There are
    eight of us, but think of the saving. Shall I?
    """,
  desk: :bernard,
  yes: report(
    -2,
    "Four hundred chairs are delivered",
    """
      The 400 chairs that <you> signed off have come. If you need the door, give me an hour's
      notice.
      """,
    prop: :chairs,
  ),
  no: report(
    2,
    "Exactly one chair is bought",
    "<you> bought one chair and then stopped. In nineteen years I've never seen anyone stop.",
  ),
  silence: report(
    1,
    "A bulk discount expires unused",
    "The chair offer ran out while <you> was thinking. On reflection, we didn't need 400.",
  ),
}

const no_chairs = Request {
  body: """
    “<reply>” I see what you're getting at. Chairs have made us soft. Shall I take away the entire
    lot?
    """,
  desk: :noor,
  yes: report(
    -2,
    "Sitting is abolished",
    """
      As <you> directed, the chairs have gone to the dump. Bernard is doing the accounts in a
      crouch.
      """,
    prop: :no_chairs,
  ),
  no: report(
    0,
    "Seating policy stays as it was",
    "<you> wants no more chairs and no fewer. It's a narrow path, but I respect it.",
  ),
  silence: report(
    -1,
    "Gus removes half of each chair",
    "Lacking a ruling from <you>, I've compromised and taken off the backs.",
  ),
}
