// The shape of a plot. In its text, <you> stands for your name, and <reply> for the answer that
// the writer has just had. Line breaks are read as spaces.
import ../mail/message { Time }
import ../mail/people { Colleague, Outsider }
import ./news { Merit, News, Prop }

// Each plot is one thread, and is begun by an outsider.
pub data Plot { subject: Text, opens: Time, from: Outsider, first: Step }

// What a person does next.
pub type Step =
  | tell(to: Colleague, body: Text, then: Step)  // The colleague takes the next step.
  | ask(Request)
  | report(body: Text, news: News)                  // This goes to Odile, and ends the thread.
  | go_ahead(credit: Text, body: Text, news: News)  // A report of what was done after a yes.
  | tomorrow(Step)
  | if_told(about: Prop, then: Step, otherwise: Step)
  | review  // Odile decides your future, just before you're back.

// A question for you, and what the writer does about each answer. `desk` is the colleague whose
// job it would be to decide, and `silence` is what happens if nobody does.
pub data Request {
  body: Text,
  desk: Colleague? = none,
  yes: Step,
  no: Step,
  silence: Step,

  // The headline if this request is forwarded in a circle. A circle leaves only a committee, so
  // this has to say what became of anything else that the thread said was there.
  circle: Text,
}

// An answer may come after two chasers, so the wording has to be true on any day that it's sent.
pub fn report(
  merit: Merit,
  headline: Str,
  body: Str,
  prop: Prop? = none,
  clears: Prop? = none,
) -> Step {
  :report(body, News { headline, merit, prop, clears })
}

// Someone who is fed up may have gone ahead without a yes, and then leaves `credit` out. So neither
// the headline nor `body` can say that you agreed.
pub fn go_ahead(
  merit: Merit,
  headline: Str,
  credit: Str,
  body: Str,
  prop: Prop? = none,
  clears: Prop? = none,
) -> Step {
  :go_ahead(credit, body, News { headline, merit, prop, clears })
}
