// All that's saved, and the one way to change it.
import json { Json }
import ./mail/rules { Rule }
import ./story/endings { Ending }
import ./story/handover
import ./vacation { Change, Vacation, keeps_the_past }

pub type Progress {
  pub readonly vacation: Vacation,
  pub readonly name: Text = "",
  pub readonly knows_ending: Bool = false,
  pub readonly endings_found: List<Ending> = [],
}

pub Progress is Json

pub type Choice =
  | set_name(Text)
  | change_rule(opened: Rule, change: Change)
  | undo_change
  | read_thread(Size)
  | next_day
  | learn_ending(Ending)
  | start_over
  | accept_damage

// A choice is `outdated` if another tab has saved something that this one wasn't showing.
pub type Outcome = done | refused | outdated

pub fn Progress.new() -> Progress { Progress { vacation: Vacation(handover.first_draft) } }

// `seen` is what the tab was showing when you chose.
pub fn Progress.choose(edit self, choice: Choice, seen: Progress) -> Outcome {
  // A choice only ever takes effect on the week that you were looking at.
  claim (result == :outdated) == (seen != old self)
  claim if result != :done { self == old self }

  // A change can't cost you any rule but the one that you opened.
  claim if choice is :change_rule(opened, _) {
    every rule in old @vacation.rules() { rule == opened or @vacation.rules().has(rule) }
  }

  // Only starting over throws a week away, and even that keeps your rules.
  claim if choice == :start_over {
    @vacation.rules() == old @vacation.rules()
  } else {
    keeps_the_past(old @vacation, @vacation)
  }

  claim if old @vacation.place() != :desk { @name == old @name }
  claim @endings_found.starts_with(old @endings_found)

  if seen != self { return :outdated }
  if @apply(choice) { :done } else { :refused }
}

fn Progress.apply(edit self, choice: Choice) -> Bool {
  match choice {
    // Your name is in the mail, so it's fixed once you've left.
    :set_name(name) if @vacation.place() == :desk => @name = name
    :set_name(_) => return false
    :change_rule(opened, change) =>
      return @vacation.rules()[change.from] == opened and @vacation.change_rule(change)
    :undo_change => @vacation.undo_change()
    :read_thread(number) => return @vacation.read_thread(number)
    :next_day => @vacation.next_day()
    :learn_ending(ending) => {
      @knows_ending = true
      if not @endings_found.has(ending) { @endings_found.push(ending) }
    }
    // You go back to your desk with the rules as you last had them.
    :start_over => {
      last_rules = @vacation.rules()
      @vacation = Vacation(last_rules)
      @knows_ending = false
    }
    // A save that can't be read has already left you with a fresh week.
    :accept_damage => {}
  }

  true
}
