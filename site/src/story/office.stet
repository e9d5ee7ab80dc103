// Runs the office while you're away. Nothing here is random, so the same rules always give the
// same week.
import ../mail/message { Message, MessageId, Time }
import ../mail/people { Person }
import ../mail/post { Post }
import ../mail/rules { Rulebook }
import ../mail/week
import ./habits { Mind, Outgoing, Task }
import ./news { News }
import ./script { Plot }

// What sets a task off.
type Cue = outsider(Person) | mail(MessageId)

data Job { due: Time, thread: Size, cue: Cue, task: Task }

type Office { plots: [Plot], your_name: Str, post: Post, agenda: List<Job> }

// Plays one day for each rulebook. A plot's thread is its place in `plots`.
pub fn run(plots: [Plot], your_name: Str, take rulebooks: List<Rulebook>) -> Post {
  end = min(Time { day: rulebooks.size, minute: 0 }, week.back_at_desk)
  var office = Office { plots, your_name, post: Post(rulebooks), agenda: [] }
  for thread, plot in plots {
    office.agenda.push(Job {
      due: plot.opens,
      thread,
      cue: :outsider(plot.from),
      task: :follow(plot.first),
    })
  }

  while office.next_job(end) is some(job) { office.work_on(job) }
  office.post
}

fn Office.next_job(edit self, end: Time) -> Job? {
  earliest = try @agenda.find_min_by(job => job.due)
  if @agenda[earliest].due < end { @agenda.remove(earliest) } else { none }
}

fn Office.work_on(edit self, job: Job) {
  match @mind_for(job).decide(job.task) {
    :wait(due, task) => @agenda.push(Job { ..job, due, task })
    :send(outbox) => for outgoing in outbox { @send(job, outgoing) }
  }
}

fn Office.mind_for(self, job: Job) -> Mind {
  (who, reading): (Person, Message?) = match job.cue {
    :outsider(person) => (person, none)
    :mail(id) => (@post.messages[id].to, some(@post.messages[id]))
  }

  Mind { who, inbox: @post.received_by(who), reading, your_name: @your_name, now: job.due }
}

fn Office.send(edit self, job: Job, outgoing: Outgoing) {
  subject = @plots[job.thread].subject
  waiting = match job.cue {
    :outsider(person) => @post.write_in(person, job.thread, subject, outgoing.draft, job.due)
    :mail(cause) => @post.act_on(cause, outgoing.draft, job.due)
  }

  id = waiting else return @announce_circle(job)
  task = outgoing.then else return
  due = after(job.due, minutes_to_act(@post.messages[id].to))
  @agenda.push(Job { due, thread: job.thread, cue: :mail(id), task })
}

// The mail server tells Odile of each circle that it stops, which makes it part of the story.
fn Office.announce_circle(edit self, job: Job) {
  body = """
    A message was forwarded until it reached the same person twice, and has been stopped. Under
    company policy, everyone who touched it is now a committee.
    """
  news = News { headline: @plots[job.thread].circle, merit: -1, prop: :committee }
  task = Task.follow(:report(body, news))
  @agenda.push(Job {
    due: after(job.due, 1),
    thread: job.thread,
    cue: :outsider(:postmaster),
    task,
  })
}

fn after(time: Time, minutes: Int) -> Time { Time { ..time, minute: time.minute + minutes } }

table minutes_to_act(person: Person) -> Int {
  :gus or :rex => 4
  :kit         => 2
  :odile       => 7
  :noor        => 41
  :bernard     => 26
  else         => 17
}
