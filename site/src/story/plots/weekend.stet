// The plots that reach you from Friday on.
import ../../mail/week { time_on }
import ../script { Plot, Request, report }

// This is the one time that Odile wants to be told no.
pub const savings = Plot {
  subject: "Savings",
  opens: time_on(:thursday, 15, 10),
  from: :calendar,
  first: :tell(
    :odile,
    "Tomorrow: propose a terrible cut to <you>, and see if anyone here has a spine.",
    :tomorrow(:if_told(:alpaca, :ask(cut_douglas), :ask(cut_coffee))),
  ),
}

// Whichever cut she proposes, a circle has the same headline.
const savings_commission = "A Savings Commission is set up, at great expense"

const cut_coffee = Request {
  body: """
    I'm thinking of saving money by getting rid of the coffee machine. I think it's the best idea
    I've ever had. Do you agree? Be honest.
    """,
  yes: report(
    -2,
    "The coffee machine is let go",
    "Note to self: <you> said “<reply>” No spine. And now I've had to go through with it.",
    prop: :no_coffee,
  ),
  no: report(
    3,
    "Somebody finally tells Odile no",
    "Note to self: I was told “<reply>” Twenty years I've waited for that. Keep an eye on <you>.",
  ),
  silence: report(
    -1,
    "Odile's test goes unanswered",
    "Note to self: couldn't establish whether <you> has a spine. Or a desk.",
  ),
  circle: savings_commission,
}

const cut_douglas = Request {
  body: """
    I hear that we employ an alpaca. I'm thinking of paying for him by getting rid of the coffee
    machine. Do you agree? Be honest.
    """,
  yes: report(
    -2,
    "Coffee is canceled to pay for hay",
    "Note to self: <you> said “<reply>” No spine. Even Douglas looked away.",
    prop: :no_coffee,
  ),
  no: report(
    3,
    "You stand up for both coffee and Douglas",
    """
      Note to self: I was told “<reply>” That makes two in this office with a backbone, and one is
      an alpaca.
      """,
  ),
  silence: report(
    -1,
    "Odile consults the alpaca instead",
    """
      Note to self: nothing from <you>. Asked Douglas, who spat. It was the clearest advice I've had
      all year.
      """,
  ),
  circle: savings_commission,
}

pub const payday = Plot {
  subject: "Payday",
  opens: time_on(:friday, 13, 0),
  from: :payroll,
  first: :tell(
    :bernard,
    "This month's wages are ready, and need a manager's approval.",
    :ask(wages),
  ),
}

const wages = Request {
  body: """
    Please approve this month's wages. It's the same as every month: they do the work, and we give
    them money. If not, I do have another idea.
    """,
  yes: report(
    1,
    "Everyone is paid",
    """
      <you> approved the wages. I mention it because it's the only thing this week that I've
      understood.
      """,
  ),
  no: :tomorrow(:ask(pay_in_clips)),
  silence: :tomorrow(:ask(pay_in_clips)),
  circle: "Wages are referred to a committee, which is unpaid",
}

const pay_in_clips = Request {
  body: """
    As money wasn't approved, I could pay everyone in paper clips. It comes to 310,000 each,
    delivered in bulk. Shall I?
    """,
  yes: report(
    -3,
    "The staff are paid in paper clips, and strike",
    "<you> had me pay everyone in clips. They've linked them together and chained the doors.",
    prop: :picket,
  ),
  no: report(
    -1,
    "Wages arrive late, and smell of Earl Grey",
    """
      <you> ruled out money and also clips. I've paid everyone from the tea fund, which is larger
      than you'd think.
      """,
  ),
  silence: report(
    -2,
    "The staff go on strike",
    "Nothing from <you>, so nothing for anyone. I'm writing this from the picket line.",
    prop: :picket,
  ),
  circle: "Pay in paper clips is referred to a committee, which is unpaid like everyone else",
}

pub const leak = Plot {
  subject: "Small leak",
  opens: time_on(:saturday, 9, 30),
  from: :building,
  first: :tell(
    :gus,
    "Humidity on the second floor is 100%, to a depth of one inch.",
    :ask(plumber),
  ),
}

const plumber = Request {
  body: """
    Urgent, I'm afraid. A pipe has gone. A weekend repair costs double, but by tomorrow this will
    be a body of water. May I call the plumber?
    """,
  desk: :bernard,
  yes: report(
    2,
    "A flood is stopped, at weekend rates",
    """
      <you> took charge of our plumbing on a weekend, from a beach. The carpet is saved. I've never
      seen such dedication.
      """,
  ),
  no: :tomorrow(:ask(ducks)),
  silence: :tomorrow(:ask(ducks)),
  circle: "The Leak Inquiry is leaked",
}

const ducks = Request {
  body: """
    It's a pond now, and some ducks have found it. If I register it as a wetland, we pay no
    property tax. May I please?
    """,
  desk: :noor,
  yes: report(
    1,
    "The second floor becomes a protected wetland",
    "I doubted <you> about the leak, but we're a nature reserve now, and tax free. Mind the nest.",
    prop: :pond,
  ),
  no: report(
    -2,
    "The ducks refuse to leave",
    "I read “<reply>” out to the ducks. They've taken the meeting room.",
    prop: :pond,
  ),
  silence: report(
    -1,
    "The office has a pond, unofficially",
    "No word from <you> on the pond. I've put out a cone.",
    prop: :pond,
  ),
  circle: "The pond drains away during the Wetland Inquiry, and the ducks fly off",
}

pub const party = Plot {
  subject: "Tiny gathering",
  opens: time_on(:saturday, 15, 45),
  from: :calendar,
  first: :tell(
    :rex,
    "Tomorrow is your birthday. You have invited 600 people, and booked nowhere.",
    :tomorrow(:ask(borrow_office)),
  ),
}

const borrow_office = Request {
  body: """
    Can I please borrow the office tonight for a tiny gathering? Quiet thing, a few close friends.
    Unrelated: how much weight can the floor take?
    """,
  desk: :gus,
  yes: report(
    -2,
    "Six hundred close friends visit the office",
    """
      WHAT a party. <you> said “<reply>” and we had it put on the cake. Did we always have a
      skylight?
      """,
    prop: :party,
  ),
  no: report(
    1,
    "Rex's party is held at United Staple",
    "<you> said no, so we went to United Staple's office instead. They'll be closed until spring.",
  ),
  silence: report(
    -1,
    "Rex takes silence for a yes",
    """
      Didn't hear a no from <you>! Kept it small. The mirror ball is structural now, so don't touch
      it.
      """,
    prop: :party,
  ),
  circle: "A Party Planning Committee is formed, and the party is canceled",
}

// Her letter can't go in a circle, since whoever gets it takes it personally.
pub const future = Plot {
  subject: "Your future",
  opens: time_on(:sunday, 16, 0),
  from: :calendar,
  first: :tell(
    :odile,
    """
      Tomorrow, before <you> gets in: write with your decision. If it's a promotion, or
      a request to resign, then whatever comes back is final.
      """,
    :review,
  ),
}
