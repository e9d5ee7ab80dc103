// All that you choose: the rules that you leave, and what you read and change on each evening.
import json { Json }
import ./mail/rules { Position, Rule, Rulebook, rule_count }
import ./mail/week { days_away }

// Takes out the rule at `from`, and puts `rule` in at `to`.
pub data Change is Json { from: Position, to: Position, rule: Rule }

// An evening has room for one thread and one change, so there's no way to record a second.
pub data Evening is Json { read: Size? = none, change: Change? = none }

// There's an evening for each day that has begun, and the last of them is today's.
pub type Vacation { pub readonly first_rules: Rulebook, pub readonly evenings: List<Evening> }
  where evenings.size <= days_away + 1

pub Vacation is Json

pub type Place = desk | beach | back

pub fn Vacation.new(take rules: Rulebook) -> Vacation {
  Vacation { first_rules: rules, evenings: [] }
}

pub fn Vacation.place(self) -> Place {
  if @evenings.is_empty() { :desk } else if @evenings.size <= days_away { :beach } else { :back }
}

pub fn Vacation.today(self) -> Size { max(@evenings.size - 1, 0) }

pub fn Vacation.tonight(self) -> Evening { @evenings.last() else Evening {} }

pub fn Vacation.next_day(edit self) {
  claim @first_rules == old @first_rules
  claim @evenings
    == if old @place() == :back { old @evenings } else { old @evenings + [Evening {}] }

  if @place() != :back { @evenings.push(Evening {}) }
}

// Returns false if today's one thread was another.
pub fn Vacation.read_thread(edit self, thread: Size) -> Bool {
  spec was_read = (old self).tonight().read
  claim result == (old @place() == :beach and (was_read is none or was_read == some(thread)))
  claim @tonight().read == if result { some(thread) } else { was_read }
  claim @tonight().change == (old self).tonight().change and keeps_the_past(old self, self)

  if @place() != :beach or (@tonight().read else thread) != thread { return false }
  @evenings[@today()].read = thread
  true
}

// On the beach, the rule that you've changed today can be changed again, and the others can't.
pub fn Vacation.can_change(self, position: Position) -> Bool {
  match @place() {
    :desk => true
    :beach => (@tonight().change?.to else position) == position
    :back => false
  }
}

// `change.from` is a place in the rules as they stand now. Returns false if it isn't allowed.
pub fn Vacation.change_rule(edit self, change: Change) -> Bool {
  claim result == old @can_change(change.from)
  claim if not result { identical(self, old self) }
  tested claim if result { @rules()[change.to] == change.rule }
  claim if old @place() != :desk { keeps_the_past(old self, self) }
  claim @tonight().read == (old self).tonight().read

  if not @can_change(change.from) { return false }
  if @place() == :desk {
    @first_rules = changed(@first_rules, change)
    return true
  }

  // A second go at the same rule takes the place of the first, and one that leaves things as they
  // were this morning doesn't use up the day's change.
  whole = Change { ..change, from: @tonight().change?.from else change.from }
  morning = @rules_on(@today())
  @evenings[@today()].change = if changed(morning, whole) == morning { none } else { whole }
  true
}

pub fn Vacation.undo_change(edit self) {
  claim keeps_the_past(old self, self) and @tonight().read == (old self).tonight().read

  if @place() == :beach { @evenings[@today()].change = none }
}

// The rules that handled the mail on each day so far.
pub fn Vacation.rulebooks(self) -> List<Rulebook> {
  claim result.size == @evenings.size
  claim if result.size > 0 { result[0] == @first_rules }
  claim every day in 1..result.size { differ_by_one_rule(result[day - 1], result[day]) }

  var books = List<Rulebook>(), rules = @first_rules
  for evening in @evenings {
    books.push(rules)
    if evening.change is some(change) { rules = changed(rules, change) }
  }

  books
}

fn Vacation.rules_on(self, day: Size) -> Rulebook { @rulebooks()[day] }

// The rules as they stand, which will handle the next day's mail.
pub fn Vacation.rules(self) -> Rulebook {
  if @place() == :desk { return @first_rules }
  morning = @rules_on(@today())
  changed(morning, @tonight().change else return morning)
}

pub fn changed(take rules: Rulebook, change: Change) -> Rulebook {
  claim result[change.to] == change.rule
  claim are_equal_without(rules, change.from, result, change.to)

  var list: List<Rule> = rules
  _ = list.remove(change.from)
  list.insert(change.to, change.rule)
  list
}

// Leaving one rule out of each list, the other four are the same and in the same order.
spec fn differ_by_one_rule(before: Rulebook, after: Rulebook) -> Bool {
  any from in 0..rule_count {
    any to in 0..rule_count { are_equal_without(before, from, after, to) }
  }
}

spec fn are_equal_without(before: Rulebook, from: Int, after: Rulebook, to: Int) -> Bool {
  every at in 0..rule_count - 1 {
    before[if at < from { at } else { at + 1 }] == after[if at < to { at } else { at + 1 }]
  }
}

// Nothing that you do on the beach reaches back to the mail that has already been handled.
spec fn keeps_the_past(before: Vacation, after: Vacation) -> Bool {
  after.first_rules == before.first_rules
    and after.evenings.size == before.evenings.size
    and every day in 0..before.evenings.size - 1 { after.evenings[day] == before.evenings[day] }
}
