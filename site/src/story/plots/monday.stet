// The plots that begin on the day that you leave.
import ../../mail/week { time_on }
import ../script { Plot, Request, report }

pub const chair = Plot {
  subject: "Your chair",
  opens: time_on(:monday, 9, 0),
  from: :building,
  first: :tell(:gus, "Chair 14 is rotating with nobody in it.", :ask(one_chair)),
}

const one_chair = Request {
  body: """
    Your chair is still spinning, so the bearing has gone. May I please order one replacement? If
    that's easy, I'll write tomorrow about a bulk discount.
    """,
  desk: :bernard,
  yes: :tomorrow(:ask(many_chairs)),
  no: :ask(no_chairs),
  silence: report(
    0,
    "Your chair is wired to a dynamo",
    "With no word from <you>, I've let the chair spin. It now powers one small lamp.",
  ),
  circle: "The Standing Committee on Seating is formed, and remains standing",
}

const many_chairs = Request {
  body: """
    I have “<reply>” pinned above my desk. Now, the bulk discount starts at 400 chairs. There are
    eight of us, but think of the saving. Shall I?
    """,
  desk: :bernard,
  yes: report(
    -2,
    "Four hundred chairs are delivered",
    """
      The 400 chairs that <you> signed off have come. If you need the door, give me an hour's
      notice.
      """,
    prop: :chairs,
  ),
  no: report(
    2,
    "Exactly one chair is bought",
    "<you> bought one chair and then stopped. In nineteen years I've never seen anyone stop.",
  ),
  silence: report(
    1,
    "A bulk discount expires unused",
    "The chair offer ran out while <you> was thinking. On reflection, we didn't need 400.",
  ),
  circle: "You get one new chair, and a committee sits on the offer of 400",
}

const no_chairs = Request {
  body: """
    “<reply>” I see what you're getting at. Chairs have made us soft. Shall I take away the entire
    lot?
    """,
  desk: :noor,
  yes: report(
    -2,
    "Sitting is abolished",
    """
      As <you> directed, the chairs have gone to the dump. Bernard is doing the accounts in a
      crouch.
      """,
    prop: :no_chairs,
  ),
  no: report(
    0,
    "Seating policy stays as it was",
    "<you> wants no more chairs and no fewer. It's a narrow path, but I respect it.",
  ),
  silence: report(
    -1,
    "Gus removes half of each chair",
    "Lacking a ruling from <you>, I've compromised and taken off the backs.",
  ),
  circle: "The chairs stay, as the committee on removing them needs somewhere to sit",
}

pub const favor = Plot {
  subject: "Quick favor",
  opens: time_on(:monday, 10, 20),
  from: :impostor,
  first: :ask(gift_cards),
}

const gift_cards = Request {
  body: """
    It is me, your boss. I am in a meeting and have no voice. Urgent: please approve 50 gift
    cards, and tell no one. Tomorrow I will have a larger favor.
    """,
  desk: :wen,
  yes: :tomorrow(:ask(pension)),
  no: report(
    2,
    "A fraudster reconsiders his life",
    """
      Dear real Odile, in eleven years of fraud nobody has ever told me “<reply>” I am going back to
      dentistry. Thank <you> for me.
      """,
  ),
  silence: report(
    0,
    "A fraudster gives up waiting",
    "Dear real Odile, I have been trying to rob you, but your staff are never in.",
  ),
  circle: "A fraudster is kept waiting by a committee, and complains",
}

const pension = Request {
  body: """
    Good employee! Now I need the entire pension fund, for a surprise. The surprise is 30 meters
    long and sleeps twelve. Again, tell no one.
    """,
  desk: :wen,
  yes: report(
    -4,
    "The pension fund puts out to sea",
    """
      Dear real Odile, I enclose a postcard of the yacht. I have named her “<reply>” in honor of
      <you>.
      """,
    prop: :yacht,
  ),
  no: report(
    -1,
    "The company loses only 50 gift cards",
    "Dear real Odile, <you> gave me the gift cards and then turned cold. Was it something I said?",
  ),
  silence: report(
    -1,
    "A fraudster settles for the gift cards",
    """
      Dear real Odile, the gift cards from <you> were for a garden center. Still, I am keeping them.
      """,
  ),
  circle: "A fraudster keeps the gift cards, but can't get the pension fund past a committee",
}

pub const wire = Plot {
  subject: "Wire",
  opens: time_on(:monday, 11, 30),
  from: :supplier,
  first: :tell(
    :bernard,
    "Your wire is on the truck, and will stay there until we're paid.",
    :ask(invoice),
  ),
}

const invoice = Request {
  body: """
    The invoice for this month's wire is due. Without wire, a paper clip is only an opinion. May I
    pay it? If not, I'll look into cheaper materials overnight.
    """,
  desk: :gus,
  yes: report(
    2,
    "A bill is paid, with actual money",
    """
      <you> had the wire paid for, and nobody had to sue. The supplier has rung to ask if we're all
      right.
      """,
  ),
  no: :tomorrow(:ask(spaghetti)),
  silence: :tomorrow(:ask(spaghetti)),
  circle: "A working group is asked to define “wire”",
}

const spaghetti = Request {
  body: """
    Since we have no wire, I've costed an exciting alternative. Spaghetti bends when wet and is
    sold in bulk. Shall I switch the factory over?
    """,
  desk: :gus,
  yes: report(
    -2,
    "The first al dente paper clip ships",
    """
      On the instructions of <you>, we now make our clips from spaghetti. Returns are up, and so are
      mice.
      """,
    prop: :spaghetti,
  ),
  no: report(
    0,
    "The wire is paid for after all",
    """
      <you> ruled out both wire and pasta. I took this as a test of character, and paid for the
      wire.
      """,
  ),
  silence: report(
    -1,
    "The factory makes nothing, very efficiently",
    "<you> has chosen no material, so we're shipping the boxes empty. Two customers have noticed.",
  ),
  circle: "The factory, still without wire, waits for a working group to define “spaghetti”",
}

pub const rebrand = Plot {
  subject: "Thinking outside the clip",
  opens: time_on(:monday, 14, 10),
  from: :consultant,
  first: :tell(
    :rex,
    "Our research shows that vowels are over. Our bill is attached.",
    :ask(new_name),
  ),
}

const new_name = Request {
  body: """
    Exciting one! We drop the old name and become CLYP. It's like clip, but it costs more. Say
    yes, and I'll show you phase two right away.
    """,
  desk: :noor,
  yes: :ask(subscription),
  no: report(
    1,
    "The company keeps its vowels",
    "Pitched CLYP and got “<reply>” Powerful stuff. <you> is right, the old name is the new name.",
  ),
  silence: report(
    1,
    "Rex forgets an idea",
    "I was waiting on <you> for something huge, and now I can't think what. Probably for the best.",
  ),
  circle: "The Brand Council meets, and can't agree on its own name",
}

const subscription = Request {
  body: """
    “<reply>” YES. That's the energy. Phase two: nobody owns a clip any more. They subscribe, and
    if they miss a month we come and take the entire box. Go?
    """,
  desk: :noor,
  yes: report(
    -3,
    "CLYP begins repossessing paper clips",
    """
      Thanks to <you> we're CLYP now, and I've just taken nine clips back from a school. So much
      crying! So much engagement!
      """,
    prop: :new_sign,
  ),
  no: report(
    -1,
    "The company is renamed, to no purpose",
    "<you> backed the name and not the plan. Anyway, the sign's up.",
    prop: :new_sign,
  ),
  silence: report(
    -1,
    "The company is renamed, and waits for phase two",
    "The CLYP sign is up, as <you> wanted. People keep coming in for haircuts.",
    prop: :new_sign,
  ),
  circle: "The Brand Council shelves phase two, and drops CLYP for the old name",
}
