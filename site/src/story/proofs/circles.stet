// What's promised of a circle's report, and why its headline is from its own plot. These are only
// used in proofs, and are written apart from the code that they judge.
import ../../mail/message { Message, Time }
import ../habits { Decision, Task }
import ../news { News }
import ../script { Plot, Step }

// The postmaster has told Odile of this circle.
pub spec fn announces(message: Message, circle: Message, plots: [Plot]) -> Bool {
  (message.from, message.to, message.fate) == (:postmaster, :odile, :delivered)
    and message.kind is :report(news)
    and is_about(circle, message.thread, message.sent, news, plots)
}

// The report is in the same thread, a minute later, under one of that plot's headlines for a
// circle. It costs a point, and leaves a committee and nothing else.
pub spec fn is_about(circle: Message, thread: Size, time: Time, news: News, plots: [Plot]) -> Bool {
  thread == circle.thread
    and (time.day, time.minute) == (circle.sent.day, circle.sent.minute + 1)
    and (news.merit, news.prop, news.clears) == (-1, some(:committee), none)
    and plots.get(thread) is some(plot)
    and has_headline(plot.first, news.headline)
}

pub spec fn tells_odile(decision: Decision, news: News) -> Bool {
  decision is :send([only]) and only.draft.to == :odile and only.draft.kind == :report(news)
}

// Whether a request that can follow from `step` has this headline for a circle.
spec fn has_headline(step: Step, headline: Text) -> Bool {
  match step {
    :tell(_, _, next) | :tomorrow(next) => has_headline(next, headline)
    :if_told(_, then, otherwise) =>
      has_headline(then, headline) or has_headline(otherwise, headline)
    :ask(request) => request.circle == headline
      or has_headline(request.yes, headline)
      or has_headline(request.no, headline)
      or has_headline(request.silence, headline)
    else => false
  }
}

// Whether this task can come to no headline but those that follow from `start`.
pub spec fn is_within(task: Task, start: Step) -> Bool {
  every headline: Text {
    has_headline(start, headline) or match task {
      :follow(step) => not has_headline(step, headline)
      :respond(matter) | :chase(matter) | :ask_again(matter) =>
        not has_headline(:ask(matter.request), headline)
      :conclude(_) => true
    }
  }
}

// The same, for each task that a decision leaves to be done.
pub spec fn stays_within(decision: Decision, start: Step) -> Bool {
  match decision {
    :send(outbox) => every it in outbox {
      if it.then is some(task) { is_within(task, start) }
    }
    :pass_on(_, _, matter) => is_within(:respond(matter), start)
    :wait(_, task) => is_within(task, start)
  }
}

// The office keeps this true of every task, so it's true of a request that goes in a circle.
pub spec fn is_in_plot(task: Task, thread: Size, plots: [Plot]) -> Bool {
  thread < plots.size and is_within(task, plots[thread].first)
}
