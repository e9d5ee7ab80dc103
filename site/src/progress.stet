// All that's saved, and the one way to change it.
import json { Json }
import ./mail/rules { Rule }
import ./story/endings { Ending }
import ./story/handover
import ./vacation { Change, Vacation, keeps_the_past }

type Finished = Vacation where it.place() == :back

// In the second year, `last_year` has the choices of the first.
pub type Progress {
  pub readonly vacation: Vacation,
  pub readonly name: Text = "",
  pub readonly knows_ending: Bool = false,
  pub readonly endings_found: List<Ending> = [],
  pub readonly last_year: Finished? = none,
}

pub Progress is Json

pub type Choice =
  | set_name(Text)
  | change_rule(opened: Rule, change: Change)
  | undo_change
  | read_thread(Size)
  | open_thread(Size)
  | next_day
  | learn_ending(Ending)
  | next_july
  | replay_year
  | start_over
  | accept_damage

// A choice is `outdated` if another tab has saved something that this one wasn't showing.
pub type Outcome = done | refused | outdated

pub fn Progress.new() -> Progress { Progress { vacation: Vacation(handover.first_draft) } }

// `seen` is what the tab was showing when you chose.
pub fn Progress.choose(edit self, choice: Choice, seen: Progress) -> Outcome {
  // A choice only ever takes effect on the week that you were looking at.
  claim (result == :outdated) == (seen != old self)
  claim if result != :done { self == old self }

  // A change can't cost you any rule but the one that you opened.
  claim if choice is :change_rule(opened, _) {
    every rule in old @vacation.rules() { rule == opened or @vacation.rules().has(rule) }
  }

  // Opening a download always works on the beach, and uses up nothing.
  claim if choice is :open_thread(number) and old @vacation.has_downloaded(number) {
    self == old self and if @vacation.place() == :beach { result != :refused }
  }

  // Each week begins with no downloads.
  claim if @vacation.place() == :desk {
    every thread: Size { not @vacation.has_downloaded(thread) }
  }

  // Only starting over throws a week away. That and next July put you at your desk, with your
  // rules.
  claim if result == :done and choice is :next_july | :replay_year | :start_over {
    @vacation.rules() == old @vacation.rules() and @vacation.place() == :desk and not @knows_ending
  } else {
    keeps_the_past(old @vacation, @vacation)
  }

  // Next July comes after Odile's first letter, and never again.
  claim if choice == :next_july and result != :outdated {
    (result == :done)
      == (old @knows_ending and old @vacation.place() == :back and old @last_year is none)
  }

  // The first year is kept as you played it, until you begin again from there.
  claim match choice {
    :next_july if result == :done => @last_year is some(kept) and kept == old @vacation
    :start_over if result == :done => @last_year is none
    else => @last_year == old @last_year
  }

  claim if old @vacation.place() != :desk or old @last_year is not none { @name == old @name }
  claim @endings_found.starts_with(old @endings_found)

  if seen != self { return :outdated }
  if @apply(choice) { :done } else { :refused }
}

fn Progress.apply(edit self, choice: Choice) -> Bool {
  match choice {
    // Your name is in the mail, so it's fixed once you've left.
    :set_name(name) if @vacation.place() == :desk and @last_year is none => @name = name
    :set_name(_) => return false
    :change_rule(opened, change) =>
      return @vacation.rules()[change.from] == opened and @vacation.change_rule(change)
    :undo_change => @vacation.undo_change()
    :read_thread(number) => return @vacation.read_thread(number)
    :open_thread(number) => return @vacation.open_thread(number)
    :next_day => @vacation.next_day()
    :learn_ending(ending) => {
      @knows_ending = true
      if not @endings_found.has(ending) { @endings_found.push(ending) }
    }
    :next_july => {
      if not @knows_ending or @last_year is not none { return false }
      @last_year = Finished.of(@vacation) else return false
      @return_to_desk()
    }
    :replay_year => @return_to_desk()
    :start_over => {
      @last_year = none
      @return_to_desk()
    }
    // A save that can't be read has already left you with a fresh week.
    :accept_damage => {}
  }

  true
}

// You keep the rules as you last had them.
fn Progress.return_to_desk(edit self) {
  last_rules = @vacation.rules()
  @vacation = Vacation(last_rules)
  @knows_ending = false
}
