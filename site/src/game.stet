// The page's state. Only your choices are saved, and the mail is worked out from them.
import json { Json }
import storage
import widgets/dialog
import ./mail/wording { tidy }
import ./story/endings { Ending }
import ./story/handover
import ./story/office
import ./story/plots
import ./story/threads { all_threads }
import ./vacation { Change, Vacation }

pub const usual_name = "Sam"

data Saved is Json {
  vacation: Vacation,
  name: Text = "",
  knows_ending: Bool = false,
  endings_found: List<Ending> = [],
}

live store = storage.slot("nineteenth", Saved { vacation: Vacation(handover.first_draft) })

pub live trip = @store.value.vacation
pub live rules = @trip.rules()
pub live typed_name = @store.value.name
pub live name = if tidy(@typed_name).is_empty() { usual_name } else { tidy(@typed_name) }

live rulebooks = @trip.rulebooks()
pub live post = office.run(plots.all, @name, @rulebooks)
pub live threads = all_threads(@post)

// The message to Payroll that ends the story, once there is one.
pub live last_word = @post.messages.last_where(message => message.kind is :ending(_))
pub live knows_ending = @store.value.knows_ending
pub live endings_found = @store.value.endings_found

// Your name is in the mail, so it's fixed once you've left, even for a tab that still shows the
// desk.
pub fn set_name(typed: Str) {
  @store.change(it => if it.vacation.place() == :desk { it.name = typed })
}

pub fn change_rule(change: Change) -> Bool { @store.change(it => it.vacation.change_rule(change)) }

pub fn undo_change() { @store.change(it => it.vacation.undo_change()) }

pub fn read_thread(number: Size) -> Bool { @store.change(it => it.vacation.read_thread(number)) }

// The new day takes a moment to dawn, so a double click can't lose you one.
pub action next_day() {
  skip if running

  @store.change(it => it.vacation.next_day())
  await sleep(700ms)
}

pub fn learn_ending() {
  some(:ending(ending)) = @last_word?.kind else return
  @store.change(it => {
    it.knows_ending = true
    if not it.endings_found.has(ending) { it.endings_found.push(ending) }
  })
}

pub action ask_to_start_over() {
  skip if running

  detail =
    "This week's mail will be thrown away. You keep your rules, and any endings you've found."
  if await dialog.confirm("Start the week again?", detail: detail, accept: "Start again") {
    start_over()
  }
}

// You go back to your desk with the rules as you last had them.
pub fn start_over() {
  @store.change(it => {
    last_rules = it.vacation.rules()
    it.vacation = Vacation(last_rules)
    it.knows_ending = false
  })
}
