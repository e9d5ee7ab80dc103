// How Odile makes up her mind about you. She goes by her own inbox, and by nothing else.
import ../mail/message { Draft, Message, Time }
import ../mail/week { days_away }
import ./habits { Decision, Mind, send }
import ./news { Merit }

pub const promotion_merit = 10
pub const top_merit = 22

// If Kit has done this many of your jobs, Odile knows who to promote.
pub const too_many_boasts = 5

pub type Verdict = top | promoted | unchanged | replaced | dismissed

const review_time = Time { day: days_away, minute: 8 * 60 + 10 }

// She waits until just before you're back, and then writes to you with her verdict.
pub fn decide(odile: Mind) -> Decision {
  if odile.now < review_time { return :wait(review_time, :follow(:review)) }
  decided = verdict(merit(odile.inbox), boasts(odile.inbox))
  send(Draft { to: :you, body: odile.fill(letter(decided)) }, then: :conclude(decided))
}

pub fn merit(inbox: [Message]) -> Int {
  claim result
    == inbox.sum(message => if message.kind is :report(news) { Int(news.merit) } else { 0 })

  inbox.sum(message => Int(merit_of(message)))
}

fn merit_of(message: Message) -> Merit {
  if message.kind is :report(news) { news.merit } else { 0 }
}

pub fn boasts(inbox: [Message]) -> Int { inbox.count(message => message.kind == :boast) }

pub fn verdict(merit: Int, boasts: Int) -> Verdict {
  // The figures are the README's, so that changing a constant doesn't quietly change the rule.
  claim (result is :top | :promoted) == (merit >= 10 and boasts < 5)
  claim (result == :top) == (merit >= 22 and boasts < 5)
  claim (result == :replaced) == (merit >= 0 and boasts >= 5)
  claim (result == :dismissed) == (merit < 0)

  if merit < 0 { return :dismissed }
  if boasts >= too_many_boasts { return :replaced }
  if merit >= top_merit { :top } else if merit >= promotion_merit { :promoted } else { :unchanged }
}

pub fn letter(verdict: Verdict) -> Str {
  match verdict {
    :top => """
      I've read everything that was sent to me this week, and you have never been sharper. I'm
      retiring to keep bees. Will you accept a promotion to Managing Director?
      """
    :promoted => """
      I've read everything that was sent to me this week. You were quick, firm, and at times
      almost present. Will you accept a promotion to Head of Operations?
      """
    :unchanged => """
      I've read everything that was sent to me this week, and it was much like any other. Your job
      stays as it is. I'm told that you're taking a vacation at some point?
      """
    :replaced => """
      I've read everything that was sent to me this week, and most of the work was Kit's. Kit is
      now Head of Operations, and would like a coffee.
      """
    :dismissed => """
      I've read everything that was sent to me this week, and then I read it again. I think it
      would be best if you resigned. Will you?
      """
  }
}

expect (verdict(-1, 9), verdict(0, 4), verdict(0, 5)) == (:dismissed, :unchanged, :replaced)
expect (verdict(9, 0), verdict(10, 0)) == (:unchanged, :promoted)
expect (verdict(21, 0), verdict(22, 0)) == (:promoted, :top)
