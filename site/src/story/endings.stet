// Odile's decision comes by mail like everything else, so your rules have the last word.
import json { Json }
import ../mail/message { Answer, Draft }
import ../mail/people { Person }
import ./habits { Decision, Mind, send }
import ./review { Verdict }

// `job` is what's on your door afterward.
pub table Ending | title: Str                 | job: Str                       | is_promotion: Bool {
  corner_office  | "The corner office"        | "Managing Director"            | true
  promoted       | "Promoted in your absence" | "Head of Operations"           | true
  negotiated     | "The hard bargain"         | "Executive Head of Everything" | true
  turned_down    | "Thanks, but no"           | "Deputy Head of Operations"    | false
  passed_on      | "Pay it forward"           | "Deputy Head of Operations"    | false
  unnoticed      | "Nobody noticed"           | "Deputy Head of Operations"    | false
  outshone       | "The intern also rises"    | "Assistant to Kit"             | false
  resigned       | "Out of office"            | "Position vacant"              | false
  refused        | "Dismissal declined"       | "Deputy Head of Operations"    | false
  pending        | "Under consideration"      | "Outgoing Deputy Head"         | false
  scapegoat      | "One for you, I think"     | "Deputy Head of Operations"    | false
  coup           | "Return to sender"         | "Acting Managing Director"     | true
}

pub Ending is Json

// What your rules did with her letter.
pub type Response = answered(Answer) | forwarded(to: Person)

pub table ending(verdict: Verdict, response: Response) -> Ending {
  :unchanged | _                                    => :unnoticed
  :replaced  | _                                    => :outshone
  :dismissed | :answered(:no)                       => :refused
  :dismissed | :answered(:later)                    => :pending
  :dismissed | :answered(_)                         => :resigned
  :dismissed | :forwarded(:odile)                   => :coup
  :dismissed | :forwarded(_)                        => :scapegoat
  _          | :answered(:no) or :forwarded(:odile) => :turned_down
  _          | :forwarded(_)                        => :passed_on
  _          | :answered(:later)                    => :negotiated
  :top       | _                                    => :corner_office
  :promoted  | _                                    => :promoted
}

// An offer that your rules accept, or leave for you, is never lost.
claim every verdict in [Verdict.top, Verdict.promoted] {
  ending(verdict, :answered(:yes)).is_promotion and ending(verdict, :answered(:away)).is_promotion
}

// Whoever gets your rules' response to her letter writes the last word to Payroll.
pub fn conclude(reader: Mind, verdict: Verdict) -> Decision {
  response: Response = if reader.reading?.kind is some(:answer(it)) {
    :answered(it)
  } else {
    :forwarded(reader.who)
  }

  end = ending(verdict, response)
  send(Draft { to: :payroll, kind: :ending(end), body: reader.fill(last_word(end)) })
}

pub fn last_word(ending: Ending) -> Str {
  match ending {
    :corner_office => """
      <you> runs the company from today. I made the offer, and had “<reply>” back inside a second.
      That's leadership.
      """
    :promoted => """
      <you> is Head of Operations from today. I can't think what changed this week, but I hope
      that it keeps up.
      """
    :negotiated => """
      I offered <you> a promotion, and got “<reply>” I've never been so outplayed. Double the
      salary, and find a bigger title.
      """
    :turned_down => """
      I offered <you> a promotion, and it came straight back. Imagine being so free of ambition.
      No change in pay.
      """
    :passed_on => """
      <you> was offered a promotion, and has forwarded it to me. I didn't know that one could. I
      accept.
      """
    :unnoticed => "No change for <you>, who seems to have been here all week."
    :outshone => "Please start paying Kit, and take it out of what we pay <you>."
    :resigned => """
      I asked <you> to resign, and got “<reply>” That seems clear enough. Please stop the salary,
      and the chair.
      """
    :refused => """
      I asked <you> to resign, and got “<reply>” I've checked with Noor, and there's no procedure
      for that. Keep paying.
      """
    :pending => """
      I asked <you> to resign, and got “<reply>” Keep paying until we hear. Noor thinks that it
      could be years.
      """
    :scapegoat => """
      <you> has forwarded me a request to resign. I don't know what I did, but it's from Odile, so
      I've packed my things.
      """
    :coup => """
      I've had a letter asking me to resign. It's harsh but beautifully written, and it's signed
      by the Managing Director. <you> will take over.
      """
  }
}

// This is shown for an ending that you haven't found.
pub table Ending.hint(self) -> Str {
  :corner_office => "Have a nearly perfect week."
  :promoted      => "Have a good week, and say yes."
  :negotiated    => "Never take the first offer."
  :turned_down   => "Be too strict to be rewarded."
  :passed_on     => "Delegate one thing too many."
  :unnoticed     => "Be adequate."
  :outshone      => "Lean on the intern."
  :resigned      => "Have a bad week, and be agreeable."
  :refused       => "Have a bad week, and stand firm."
  :pending       => "Have a bad week, and take your time."
  :scapegoat     => "Have a bad week, and share it."
  :coup          => "Have a bad week, and ask who's really to blame."
}
