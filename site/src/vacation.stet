// All that you choose: the rules that you leave, and what you read and change on each evening.
import json { Json }
import ./mail/message { Message }
import ./mail/rules { Position, Rule, Rulebook, rule_count }
import ./mail/week { days_away }

// Takes out the rule at `from`, and puts `rule` in at `to`.
pub data Change is Json { from: Position, to: Position, rule: Rule }

// An evening has room for one thread and one change, so there's no way to record a second.
pub data Evening is Json { read: Size? = none, change: Change? = none }

// There's an evening for each day that has begun, and the last of them is today's.
pub type Vacation { pub readonly first_rules: Rulebook, pub readonly evenings: List<Evening> }
  where evenings.size <= days_away + 1
  // Whatever is added here later, nothing reaches back to an earlier day, or frees a thread.
  claim every method { keeps_the_past(old self, self) }

pub Vacation is Json

pub type Place = desk | beach | back

pub fn Vacation.new(take rules: Rulebook) -> Vacation {
  Vacation { first_rules: rules, evenings: [] }
}

pub fn Vacation.place(self) -> Place {
  if @evenings.is_empty() { :desk } else if @evenings.size <= days_away { :beach } else { :back }
}

pub fn Vacation.today(self) -> Size { max(@evenings.size - 1, 0) }

pub fn Vacation.tonight(self) -> Evening { @evenings.last() else Evening {} }

pub fn Vacation.next_day(edit self) {
  claim @first_rules == old @first_rules
  claim @evenings
    == if old @place() == :back { old @evenings } else { old @evenings + [Evening {}] }

  // The rules that you see at night are the ones that handle the next day's mail.
  claim if old @place() != :back { @rulebooks() == old @rulebooks() + [old @rules()] }
  claim @rules() == old @rules()

  if @place() != :back { @evenings.push(Evening {}) }
}

// Returns false if today's one thread was another.
pub fn Vacation.read_thread(edit self, thread: Size) -> Bool {
  spec was_read = (old self).tonight().read
  claim result == (old @place() == :beach and (was_read is none or was_read == some(thread)))
  claim @tonight().read == if result { some(thread) } else { was_read }
  claim @tonight().change == (old self).tonight().change and keeps_the_day(old self, self)

  if @place() != :beach or (@tonight().read else thread) != thread { return false }
  @evenings[@today()].read = thread
  true
}

// A download opens for free, and any other thread has to be today's one.
pub fn Vacation.open_thread(edit self, thread: Size) -> Bool {
  spec is_free = old @has_downloaded(thread)
  claim result == (old @place() == :beach and (is_free or (old self).tonight().read is none))
  claim if is_free or not result { identical(self, old self) } else { @tonight().read == thread }
  claim @tonight().change == (old self).tonight().change and keeps_the_day(old self, self)

  if @has_downloaded(thread) { @place() == :beach } else { @read_thread(thread) }
}

pub fn Vacation.has_downloaded(self, thread: Size) -> Bool {
  claim result == any evening in @evenings { evening.read == thread }

  @was_read_since(thread, 0)
}

// The part of `mail` that's on your phone. Reading a thread gets its mail so far, and no more.
pub fn Vacation.downloaded(self, mail: [Message]) -> List<Message> {
  claim result == mail.filter(message => any day in 0..@evenings.size {
    @evenings[day].read == message.thread and message.sent.day <= day
  })

  // However many downloads you have, you see today's mail in one thread at most.
  claim every message in result {
    if message.sent.day >= @today() { @tonight().read == message.thread }
  }

  mail.filter(message => @was_read_since(message.thread, message.sent.day))
}

fn Vacation.was_read_since(self, thread: Size, day: Size) -> Bool {
  @evenings.find_last_where(evening => evening.read == thread) is some(last) and last >= day
}

// On the beach, the rule that you've changed today can be changed again, and the others can't.
pub fn Vacation.can_change(self, position: Position) -> Bool {
  claim result
    == (@evenings.size == 0
      or (@evenings.size <= 7 and if @tonight().change is some(made) { made.to == position }))

  match @place() {
    :desk => true
    :beach => (@tonight().change?.to else position) == position
    :back => false
  }
}

// `change.from` is a place in the rules as they stand now. Returns false if it isn't allowed.
pub fn Vacation.change_rule(edit self, change: Change) -> Bool {
  claim result == old @can_change(change.from)
  claim if not result { identical(self, old self) }
  claim if result { @rules() == with_change(old @rules(), change) }
  claim @place() == old @place() and if @place() != :desk { keeps_the_day(old self, self) }
  claim @tonight().read == (old self).tonight().read

  if not @can_change(change.from) { return false }
  if @place() == :desk {
    @first_rules = changed(@first_rules, change)
    return true
  }

  // A second go at the same rule takes the place of the first, and one that leaves things as they
  // were this morning doesn't use up the day's change.
  whole = Change { ..change, from: @tonight().change?.from else change.from }
  morning = @rules_on(@today())
  @evenings[@today()].change = if changed(morning, whole) == morning { none } else { whole }
  true
}

pub fn Vacation.undo_change(edit self) {
  claim keeps_the_day(old self, self) and @tonight().read == (old self).tonight().read
  claim if @place() == :beach {
    @tonight().change is none and @rules() == @rulebooks()[@today()]
  }

  if @place() == :beach { @evenings[@today()].change = none }
}

// The rules that handled the mail on each day so far.
pub fn Vacation.rulebooks(self) -> List<Rulebook> {
  claim result.size == @evenings.size
  claim every day in 0..result.size { result[day] == rules_after(@first_rules, @evenings[..day]) }
  claim if result.size > 0 { result[0] == @first_rules }
  claim every day in 1..result.size { differ_by_one_rule(result[day - 1], result[day]) }

  var books = List<Rulebook>(), rules = @first_rules
  for evening in @evenings {
    books.push(rules)
    if evening.change is some(change) { rules = changed(rules, change) }
  }

  books
}

fn Vacation.rules_on(self, day: Size) -> Rulebook { @rulebooks()[day] }

// The rules as they stand, which will handle the next day's mail.
pub fn Vacation.rules(self) -> Rulebook {
  claim result == rules_after(@first_rules, @evenings)
  claim if @place() != :desk { differ_by_one_rule(@rulebooks()[@today()], result) }

  if @place() == :desk { return @first_rules }
  morning = @rules_on(@today())
  changed(morning, @tonight().change else return morning)
}

pub fn changed(take rules: Rulebook, change: Change) -> Rulebook {
  claim result == with_change(old rules, change)
  claim result[change.to] == change.rule
  claim are_equal_without(rules, change.from, result, change.to)

  var list: List<Rule> = rules
  _ = list.remove(change.from)
  list.insert(change.to, change.rule)
  list
}

// Each evening's change is made to the rules that the evening before left.
spec fn rules_after(first: [Rule], evenings: [Evening]) -> [Rule] {
  require first.size == rule_count
  claim result.size == rule_count

  last = evenings.last() else return first
  morning = rules_after(first, evenings[..evenings.size - 1])
  if last.change is some(change) { with_change(morning, change) } else { morning }
}

spec fn with_change(rules: [Rule], change: Change) -> [Rule] {
  require rules.size == rule_count

  others = rules.without(change.from)
  others[..change.to] + [change.rule] + others[change.to..]
}

// Leaving one rule out of each list, the other four are the same and in the same order.
spec fn differ_by_one_rule(before: Rulebook, after: Rulebook) -> Bool {
  any from in 0..rule_count {
    any to in 0..rule_count { are_equal_without(before, from, after, to) }
  }
}

spec fn are_equal_without(before: Rulebook, from: Int, after: Rulebook, to: Int) -> Bool {
  every at in 0..rule_count - 1 {
    before[if at < from { at } else { at + 1 }] == after[if at < to { at } else { at + 1 }]
  }
}

// Once you've left, nothing reaches back to the mail that has already been handled, or lets you
// choose an evening's thread again.
pub spec fn keeps_the_past(before: Vacation, after: Vacation) -> Bool {
  today = before.evenings.size - 1
  if today < 0 { return true }
  after.first_rules == before.first_rules
    and after.evenings.size > today
    and after.evenings[..today] == before.evenings[..today]
    and (before.evenings[today].read is none
      or after.evenings[today].read == before.evenings[today].read)
}

spec fn keeps_the_day(before: Vacation, after: Vacation) -> Bool {
  after.first_rules == before.first_rules and after.evenings.size == before.evenings.size
}

// The mail is worked out afresh from the days' rules, so those that have run must never change.
pub proof fn past_days_keep_their_rules(before: Vacation, after: Vacation) {
  require keeps_the_past(before, after)
  claim after.rulebooks().starts_with(before.rulebooks())
}

// Nothing that you choose in a week takes a download away, or any of its mail.
pub proof fn downloads_are_kept(before: Vacation, after: Vacation, thread: Size, mail: [Message]) {
  require keeps_the_past(before, after)
  claim if before.has_downloaded(thread) { after.has_downloaded(thread) }
  claim every message in before.downloaded(mail) { after.downloaded(mail).has(message) }
}
