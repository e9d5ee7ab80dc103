import ./mail/helpers { rule, rulebook }
import ./story/handover
import ./story/helpers as story_helpers { all_week, play }

fn named(name: Str) -> Rule { rule(:approve, words: [name]) }

fn names(rules: Rulebook) -> Text { rules.map(rule => rule.words.join("")).join("") }

fn at_desk() -> Vacation {
  Vacation(rulebook(["a", "b", "c", "d", "e"].map(name => named(name))))
}

fn on_beach() -> Vacation {
  var vacation = at_desk()
  vacation.next_day()
  vacation
}

fn put(name: Str, from: Position, to: Position) -> Change { Change { from, to, rule: named(name) } }

test "at the desk, any number of rules can be changed" {
  var vacation = at_desk()
  expect vacation.change_rule(put("X", 0, 0)) and vacation.change_rule(put("Y", 4, 1))
  expect names(vacation.rules()) == "XYbcd"
}

test "on the beach, a change starts the next morning, and a second rule has to wait" {
  var vacation = on_beach()
  expect vacation.change_rule(put("X", 3, 0))
  expect not vacation.change_rule(put("Y", 3, 3))
  expect vacation.rulebooks().map(names) == ["abcde"]
  vacation.next_day()
  expect vacation.change_rule(put("Y", 3, 3))
  vacation.next_day()
  expect vacation.rulebooks().map(names) == ["abcde", "Xabce", "XabYe"]
}

test "the rule that was changed today can be changed again, from where it now is" {
  var vacation = on_beach()
  expect vacation.change_rule(put("X", 3, 0)) and vacation.change_rule(put("Y", 0, 4))
  expect names(vacation.rules()) == "abceY"
}

test "undoing a change, or changing nothing, leaves the day's change free" {
  var vacation = on_beach()
  expect vacation.change_rule(put("b", 1, 1)) and vacation.change_rule(put("X", 2, 2))
  vacation.undo_change()
  expect vacation.change_rule(put("Y", 4, 4))
  expect names(vacation.rules()) == "abcdY"
}

test "one thread can be read each day, as often as you like" {
  var vacation = on_beach()
  expect vacation.read_thread(2) and vacation.read_thread(2) and not vacation.read_thread(0)
  vacation.next_day()
  expect vacation.read_thread(0)
}

test "a download opens before or after the day's thread, and uses up nothing" {
  var vacation = on_beach()
  expect not vacation.has_downloaded(2) and vacation.open_thread(2)
  vacation.next_day()
  expect vacation.open_thread(2) and vacation.tonight() == Evening {}
  expect vacation.open_thread(0) and vacation.open_thread(2) and not vacation.open_thread(1)
  expect vacation.tonight() == Evening { read: 0 }
}

type ThreadNumber = Int where 0 <= it <= 5
type Tap = sleep | open(ThreadNumber) | read(ThreadNumber)

// The model is a phone that keeps a copy of each thread as it's read.
test "your downloads have just the mail that you spent a day's signal on" (taps: List<Tap>) {
  mail = play(all_week(handover.first_draft))
  var vacation = on_beach(), kept = Map<Int, List<Message>>(), today = 0, chosen: Int? = none
  for tap in taps {
    match tap {
      :sleep => if today < 6 {
        vacation.next_day()
        today += 1
        chosen = none
      }
      :open(thread) if kept.has(thread) => expect vacation.open_thread(thread)
      :open(thread) | :read(thread) => {
        if chosen is none {
          chosen = thread
          kept[thread] = mail.filter(it => it.thread == thread and it.sent.day <= today)
        }

        opens = if tap is :open(_) {
          vacation.open_thread(thread)
        } else {
          vacation.read_thread(thread)
        }

        expect opens == (chosen == thread)
      }
    }

    expect vacation.tonight().read == chosen
    expect vacation.downloaded(mail)
      == kept.values().flat_map(it => it).sorted_by(it => mail.find(it) else 0)
  }
}

test "you're back after seven evenings, and stay back" {
  var vacation = at_desk()
  for _ in 0..7 { vacation.next_day() }
  expect (vacation.place(), vacation.today()) == (:beach, 6)
  for _ in 0..2 { vacation.next_day() }
  expect (vacation.place(), vacation.today()) == (:back, 7)
  expect not vacation.change_rule(put("X", 0, 0))
}

type Move = sleep | undo | change(from: Position, to: Position, name: u8)

test "whatever you try, tomorrow's rules keep four of today's" (moves: List<Move>) {
  var vacation = on_beach()
  for move in moves {
    match move {
      :sleep => vacation.next_day()
      :undo => vacation.undo_change()
      :change(from, to, name) => _ = vacation.change_rule(put("{name}", from, to))
    }

    todays = vacation.rulebooks()[vacation.today()]
    expect vacation.rules().count(rule => todays.has(rule)) >= 4
  }
}
