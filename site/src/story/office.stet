// Runs the office while you're away. Nothing here is random, so the same rules always give the
// same week.
import ../mail/message { Draft, Message, MessageId, Time }
import ../mail/people { Outsider, Person }
import ../mail/post { Post }
import ../mail/promises
import ../mail/rules { Rulebook }
import ../mail/week
import ./habits { Matter, Mind, Outgoing, Task }
import ./news { News }
import ./proofs/circles { announces, is_about, is_in_plot }
import ./script { Plot, Request }
import ./year { Year }

part proofs/office

// What sets a task off.
type Cue = outsider(Outsider) | mail(MessageId)

data Job { due: Time, thread: Size, cue: Cue, task: Task }

type Office { plots: [Plot], your_name: Str, year: read Year, post: Post, agenda: List<Job> }
  claim every job in @agenda { has_its_cue(job, @post.messages) }
  claim every job in @agenda { is_in_plot(job.task, job.thread, @plots) }

// Nobody has anything to do about a message until it has been delivered to them.
spec fn has_its_cue(job: Job, messages: [Message]) -> Bool {
  match job.cue {
    :outsider(_) => job.task is :follow(_)
    :mail(id) => id < messages.size
      and messages[id].thread == job.thread
      and messages[id].fate == :delivered
      and messages[id].sent <= job.due
  }
}

// The person whose job it is, and in whose name the post will send what they write.
spec fn doer(job: Job, messages: [Message]) -> Person {
  match job.cue {
    :outsider(person) => person
    :mail(id) => messages[id].to
  }
}

// `doubted` has the threads in which someone means to ask next morning whether you're sure.
pub data Played { post: Post, doubted: List<Size> }

// Plays one day for each rulebook. A plot's thread is its place in `plots`.
pub fn run(
  plots: [Plot],
  your_name: Str,
  take rulebooks: List<Rulebook>,
  year: Year = :first,
) -> Played {
  claim result.post.rulebooks == old rulebooks

  // Odile hears of each circle a minute after it's stopped, unless you're back by then.
  claim every circle in result.post.messages {
    if circle.fate == :circled and (circle.sent.day, circle.sent.minute + 1) < (7, 9 * 60) {
      any message in result.post.messages { announces(message, circle, plots) }
    }
  }

  end = min(Time { day: rulebooks.size, minute: 0 }, week.back_at_desk)
  var office = Office { plots, your_name, year, post: Post(rulebooks), agenda: [] }
  for thread, plot in plots {
    office.agenda.push(Job {
      due: plot.opens,
      thread,
      cue: :outsider(plot.from),
      task: :follow(plot.first),
    })
  }

  while office.next_job(end) is some(job) {
    invariant no_circle_is_forgotten(office.post.messages, office.agenda, plots)

    office.work_on(job)
  }

  doubted = office.agenda.filter(job => job.task is :ask_again(_)).map(job => job.thread)
  Played { post: office.post, doubted }
}

fn Office.next_job(edit self, end: Time) -> Job? {
  claim if result is none {
    every job in @agenda { end <= job.due }
  }

  earliest = try @agenda.find_min_by(job => job.due)
  if @agenda[earliest].due < end { @agenda.remove(earliest) } else { none }
}

fn Office.work_on(edit self, job: Job) {
  proved require is_in_plot(job.task, job.thread, @plots)
  proved require has_its_cue(job, @post.messages) and job.due.day < @post.rulebooks.size

  // What's decided from one person's inbox goes out in that person's name.
  claim every id in old @post.messages.size..@post.messages.size {
    @post.messages[id].from == doer(job, old @post.messages) or @post.messages[id].from == :you
  }

  claim if no_circle_is_forgotten(old @post.messages, old @agenda + [job], @plots) {
    no_circle_is_forgotten(@post.messages, @agenda, @plots)
  }

  match @mind_for(job).decide(job.task) {
    :wait(due, task) => @agenda.push(Job { ..job, due, task })
    :pass_on(to, note, matter) => @pass_on(job, to, note, matter)
    :send(outbox) => for at, outgoing in outbox {
      invariant keeps_up(old self, self)
      invariant every circle in old @post.messages {
        if at > 0 and will_announce(job, circle, @plots) {
          any message in @post.messages { announces(message, circle, @plots) }
        }
      }

      @send(job, outgoing)
    }
  }
}

fn Office.mind_for(self, job: Job) -> Mind {
  proved require has_its_cue(job, @post.messages)
  claim never panics
  claim result.who == doer(job, @post.messages) and result.now == job.due
  claim result.inbox == promises.inbox_of(@post.messages, result.who)
  claim result.reading == if job.cue is :mail(id) { some(@post.messages[id]) } else { none }

  // They act on the count that the page shows for just before their message arrived.
  spec count = if job.cue is :mail(id) {
    @year.goodwill(result.who, @post.messages[..id])
  } else {
    none
  }

  claim (result.mood == :loyal) == (count == 3) and (result.mood == :fed_up) == (count == -3)
  claim result.must_finish_today == (@year is :second(_) and job.due.day >= 6)

  (who, reading): (Person, Message?) = match job.cue {
    :outsider(person) => (person, none)
    :mail(id) => (@post.messages[id].to, some(@post.messages[id]))
  }

  Mind {
    who,
    inbox: @post.received_by(who),
    reading,
    mood: if job.cue is :mail(id) { @year.mood_for(@post.messages, id) } else { none },
    your_name: @your_name,
    now: job.due,
    must_finish_today: @year.must_finish_on(job.due.day),
  }
}

fn Office.send(edit self, job: Job, outgoing: Outgoing) {
  proved require has_its_cue(job, @post.messages) and job.due.day < @post.rulebooks.size
  proved require if outgoing.then is some(task) { is_in_plot(task, job.thread, @plots) }
  claim keeps_up(old self, self)

  subject = @plots[job.thread].subject
  waiting = match job.cue {
    :outsider(person) => @post.write_in(person, job.thread, subject, outgoing.draft, job.due)
    :mail(cause) => @post.act_on(cause, outgoing.draft, job.due)
  }

  // The post only stops a forward, so there's no circle to announce here.
  prove waiting is not none
  id = waiting else panic("a new message can't have gone in a circle")
  if outgoing.then is some(task) { @agenda.push(@job_after(job, id, task)) }
}

fn Office.pass_on(edit self, job: Job, to: Person, note: Text, matter: Matter) {
  proved require has_its_cue(job, @post.messages) and job.due.day < @post.rulebooks.size
  proved require job.cue is :mail(_) and is_in_plot(:respond(matter), job.thread, @plots)
  claim keeps_up(old self, self)

  :mail(cause) = job.cue else panic("an outsider has nothing to forward")
  forward = Draft { to, kind: :forward(note), body: "" }
  id = @post.act_on(cause, forward, job.due) else return @announce_circle(job, matter.request)
  @agenda.push(@job_after(job, id, :respond(matter)))
}

// Whoever got message `id` does the task, once they've had time to read it.
fn Office.job_after(self, job: Job, id: MessageId, task: Task) -> Job {
  due = after(job.due, minutes_to_act(@post.messages[id].to))
  Job { due, thread: job.thread, cue: :mail(id), task }
}

// The mail server tells Odile of each circle that it stops, which makes it part of the story.
fn Office.announce_circle(edit self, job: Job, stopped: Request) {
  proved require job.thread < @plots.size

  body = """
    A message was forwarded until it reached the same person twice, and has been stopped. Under
    company policy, everyone who touched it is now a committee.
    """
  news = News { headline: stopped.circle, merit: -1, prop: :committee }
  task = Task.follow(:report(body, news))
  @agenda.push(Job {
    due: after(job.due, 1),
    thread: job.thread,
    cue: :outsider(:postmaster),
    task,
  })
}

fn after(time: Time, minutes: Size) -> Time { Time { ..time, minute: time.minute + minutes } }

table minutes_to_act(person: Person) -> Size {
  :gus or :rex => 4
  :kit         => 2
  :odile       => 7
  :noor        => 41
  :bernard     => 26
  else         => 17
}
