// How people decide what to write. A person is shown their own inbox and nobody else's, so they
// can't act on mail that they didn't receive.
import ../mail/message { Answer, Draft, Message, Time }
import ../mail/people { Person }
import ./endings
import ./goodwill { Mood, takes_as_yes }
import ./news { News, Prop }
import ./phrases
import ./proofs/circles { is_within, stays_within, tells_odile }
import ./review { Verdict }
import ./script { Request, Step }

// A request that's waiting for an answer. `body` is what was asked, with its blanks filled in.
pub data Matter {
  request: Request,
  asker: Person,
  body: Text,
  stalls: Size = 0,
  was_doubted: Bool = false,
}

pub type Task =
  | follow(Step)
  | respond(Matter)
  | chase(Matter)
  | ask_again(Matter)
  | conclude(Verdict)

// A new message, and the task for whoever ends up with it.
pub type Outgoing { pub readonly draft: Draft, pub readonly then: Task? = none }
  claim @draft.kind is not :forward(_)

// Only a request is ever forwarded, so whatever goes in a circle has a headline for it.
pub type Decision =
  | send(List<Outgoing>)
  | pass_on(to: Person, note: Text, matter: Matter)
  | wait(until: Time, task: Task)

// All that a person knows. `reading` is the message that they're acting on, and `mood` is how
// they felt just before it arrived. `must_finish_today` is true from the second year's Sunday on,
// and never in the first year, when a request can be left waiting for your return.
pub data Mind {
  who: Person,
  inbox: List<Message>,
  reading: Message?,
  mood: Mood?,
  your_name: Text,
  now: Time,
  must_finish_today: Bool,
} where inbox.all(message => message.to == who and message.fate != :circled)

pub fn Mind.decide(self, task: Task) -> Decision {
  // Someone who is following a plot has nothing to forward.
  claim if task is :follow(_) { result is :send(_) | :wait(_, :follow(_)) }
  claim if task is :follow(:report(_, news)) { tells_odile(result, news) }
  claim if result is :wait(until, _) { @now < until }
  claim if task is :respond(matter) { result == @respond(matter) }
  claim if task is :ask_again(matter) {
    result is :send([only])
      and only.draft.to == :you
      and only.draft.kind == :letter
      and only.draft.body.starts_with("Are you sure?")
      and only.then == :respond(matter)
  }

  // Nobody strays into another plot, so a circle can't get another's headline.
  claim every start: Step {
    if is_within(task, start) { stays_within(result, start) }
  }

  // Only Odile's decision is left for the morning that you're back.
  claim if @must_finish_today and result is :wait(_, later) { later == :follow(:review) }

  match task {
    :follow(step) => @follow(step)
    :respond(matter) => @respond(matter)
    :chase(matter) => @ask(matter, "{@fill(phrases.reminders[matter.stalls - 1])} {matter.body}")
    :ask_again(matter) => @ask(matter, "{phrases.doubt} {matter.body}")
    :conclude(verdict) => endings.conclude(self, verdict)
  }
}

fn Mind.follow(self, step: Step) -> Decision {
  claim result is :send(_) | :wait(_, :follow(_))
  claim stays_within(result, step)
  claim if step is :report(_, news) { tells_odile(result, news) }
  claim if result is :wait(until, _) { @now < until }
  claim if @must_finish_today and result is :wait(_, later) { later == :follow(:review) }

  match step {
    :tell(to, body, then) => send(Draft { to, body: @fill(body) }, then: :follow(then))
    :ask(request) => {
      body = @fill(request.body)
      @ask(Matter { request, asker: @who, body }, body)
    }
    :report(body, news) => send(Draft { to: :odile, kind: :report(news), body: @fill(body) })
    :go_ahead(credit, body, news) => {
      opening = if @hears_yes_anyway() { phrases.defiance(@who) } else { credit }
      send(Draft { to: :odile, kind: :report(news), body: @fill("{opening} {body}") })
    }
    :tomorrow(next) => if @must_finish_today {
      @follow(next)
    } else {
      :wait(@tomorrow(), :follow(next))
    }
    :if_told(prop, then, otherwise) => @follow(if @was_told(prop) { then } else { otherwise })
    :review => review.decide(self)
  }
}

fn Mind.ask(self, matter: Matter, body: Str) -> Decision {
  send(Draft { to: :you, body }, then: :respond(matter))
}

fn Mind.respond(self, matter: Matter) -> Decision {
  spec request = matter.request
  spec from_rules = if @reading is some(it) and it.from == :you { some(it.kind) } else { none }
  spec is_worse = (from_rules == :answer(:yes)
      and @best_merit(request.no) > @best_merit(request.yes))
    or (from_rules == :answer(:no) and @best_merit(request.yes) > @best_merit(request.no))

  // Someone loyal questions the worse answer next morning, and only once.
  claim (result is :wait(_, :ask_again(_)))
    == (@mood == :loyal and is_worse and not matter.was_doubted and not @must_finish_today)
  claim if result is :wait(until, :ask_again(again)) {
    until.day == @now.day + 1
      and until.minute < 13 * 60
      and again.was_doubted
      and again.request == request
  }

  // Someone who is fed up hears a yes, and sends your forwards back.
  claim if @mood == :fed_up and from_rules is some(:answer(:yes | :no | :later)) {
    result == @follow(request.yes)
  }

  claim if @mood == :fed_up and from_rules is some(:forward(_)) { result is :pass_on(:you, _, _) }

  // Apart from those, every yes and every no is followed.
  claim if @reading?.kind == :answer(:no) and (@mood != :fed_up or from_rules is none) {
    result is :wait(_, :ask_again(_)) or result == @follow(request.no)
  }

  claim if @reading?.kind == :answer(:yes) {
    result is :wait(_, :ask_again(_)) or result == @follow(request.yes)
  }

  claim if @must_finish_today and @mood != :fed_up and from_rules == :answer(:later) {
    result == @follow(request.silence)
  }

  if @hears_yes_anyway() { return @follow(matter.request.yes) }
  if @has_doubts(matter) {
    return :wait(@tomorrow(), :ask_again(Matter { ..matter, was_doubted: true }))
  }

  match @reading?.kind {
    some(:answer(:yes)) => @follow(matter.request.yes)
    some(:answer(:no)) => @follow(matter.request.no)
    some(:answer(:later)) if matter.stalls < phrases.reminders.size and not @must_finish_today =>
      :wait(@tomorrow(), :chase(Matter { ..matter, stalls: matter.stalls + 1 }))
    some(:answer(_)) => @follow(matter.request.silence)
    else => @handle_forward(matter)
  }
}

fn Mind.has_doubts(self, matter: Matter) -> Bool {
  if @mood != :loyal or @reading?.from != :you or matter.was_doubted or @must_finish_today {
    return false
  }

  (yes, no) = (@best_merit(matter.request.yes), @best_merit(matter.request.no))
  match @reading?.kind {
    some(:answer(:yes)) => no > yes
    some(:answer(:no)) => yes > no
    else => false
  }
}

fn Mind.hears_yes_anyway(self) -> Bool { @reading is some(reply) and takes_as_yes(@mood, reply) }

fn Mind.handle_forward(self, matter: Matter) -> Decision {
  if @mood == :fed_up and @reading?.from == :you {
    return :pass_on(:you, phrases.fed_up_note, matter)
  }

  if @who == matter.asker { return :pass_on(:you, phrases.own_message_note, matter) }

  if @who == matter.request.desk {
    return :send([@answer_for_you(matter, @best_answer(matter.request))])
  }

  match @who {
    :rex => :send([@answer_for_you(matter, :yes)])
    :kit => :send([@answer_for_you(matter, @best_answer(matter.request)), @boast()])
    else => :pass_on(next_desk(@who), phrases.wrong_desk_note(@who), matter)
  }
}

// Where someone sends a request that isn't their job.
table next_desk(person: Person) -> Person {
  :bernard => :noor
  :noor    => :bernard
  :gus     => :wen
  else     => :you
}

fn Mind.answer_for_you(self, matter: Matter, answer: Answer) -> Outgoing {
  body = @fill(phrases.on_your_behalf(@who, answer))
  Outgoing {
    draft: Draft { to: matter.asker, kind: :answer(answer), body },
    then: :respond(matter),
  }
}

fn Mind.boast(self) -> Outgoing {
  Outgoing { draft: Draft { to: :odile, kind: :boast, body: @fill(phrases.boast) } }
}

// Someone who knows their job gives the answer that can turn out best.
fn Mind.best_answer(self, request: Request) -> Answer {
  if @best_merit(request.yes) > @best_merit(request.no) { :yes } else { :no }
}

fn Mind.best_merit(self, step: Step) -> Int {
  match step {
    :report(_, news) | :go_ahead(_, _, news) => news.merit
    :ask(request) =>
      max(max(@best_merit(request.yes), @best_merit(request.no)), @best_merit(request.silence))
    :tell(_, _, next) | :tomorrow(next) => @best_merit(next)
    :if_told(prop, then, otherwise) => @best_merit(if @was_told(prop) { then } else { otherwise })
    :review => 0
  }
}

fn Mind.was_told(self, prop: Prop) -> Bool {
  @inbox.any(message => message.kind is :report(news) and news.prop == prop)
}

// Work that's put off is spread over the next morning.
fn Mind.tomorrow(self) -> Time {
  Time { day: @now.day + 1, minute: 9 * 60 + 5 + @now.minute % 200 }
}

// Your reply and your name may look like blanks themselves, so neither is searched for the other.
pub fn Mind.fill(self, text: Str) -> Text {
  one_line = text.replace("\n", " ")
  parts = one_line.split_text("<reply>").list().map(part => part.replace("<you>", @your_name))
  parts.join(@reading?.body else "")
}

pub fn send(take draft: Draft, take then: Task? = none) -> Decision {
  proved require draft.kind is not :forward(_)

  :send([Outgoing { draft, then }])
}
