// What people say in any plot. These have the same blanks as a plot's text. Rules match on any that
// reach you, so a new word in one of those could change a week that someone has saved.
import ../mail/message { Answer }
import ../mail/people { Person }

// People chase a stalled request with each of these in turn, and then give up.
pub const reminders = ["You said “<reply>” I've given it a day.", "This is now urgent."]

// Someone loyal puts this before the request that they're asking again.
pub const doubt = "Are you sure?"

// How someone begins a report when they've gone ahead without a yes.
pub table defiance(person: Person) -> Str {
  :bernard => "<you> withheld approval, which I have written off."
  :noor    => "<you> did not consent, and has been overruled."
  :gus     => "I didn't get a yes from <you>, so I made one in the workshop."
  :wen     => "Permission from <you> failed to load, so I've bypassed it."
  :rex     => "No green light from <you>, so I brought my own."
  else     => "<you> didn't say yes, and I did it anyway! I'm not even sorry!"
}

// The notes on a forward that's sent back by someone who is fed up, or by its own writer.
pub const fed_up_note = "No. One for you, I think."
pub const own_message_note = "I think this is my own message?"

// The note on a forward that someone passes on because it isn't their job.
pub table wrong_desk_note(person: Person) -> Str {
  :bernard => "Not a Finance matter. Legal?"
  :noor    => "Without prejudice, this looks like money."
  :gus     => "This came on the computer, so it's yours."
  :wen     => "Ticket reassigned to the person who opened it."
  else     => "This is what I pay you for."
}

pub table on_your_behalf(person: Person, answer: Answer) -> Str {
  :rex | :yes => "Didn't read it, love it, <you> says go."
  _    | :yes => "On behalf of <you>: yes."
  _    | _    => "On behalf of <you>: no."
}

// Kit tells Odile this after answering for you.
pub const boast = "Just so you know, I took care of this one for <you>. Happy to do more!"
