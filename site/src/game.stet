// The page's state. Only your choices are saved, and the mail is worked out from them.
import storage
import widgets/dialog
import widgets/toasts
import ./mail/rules { Rule }
import ./mail/typing { tidy }
import ./progress { Choice, Outcome, Progress }
import ./story/office
import ./story/plots
import ./story/threads { all_threads }
import ./story/year { Year }
import ./ui/restart
import ./vacation { Change }

pub const usual_name = "Sam"

const save_key = "nineteenth"
const dawn_time = 700ms

live store = storage.slot(save_key, Progress())

pub live trip = @store.value.vacation
pub live rules = @trip.rules()
pub live typed_name = @store.value.name
pub live name = if tidy(@typed_name).is_empty() { usual_name } else { tidy(@typed_name) }

live last_year = @store.value.last_year
pub live is_second_year = @last_year is not none

pub live year: Year = if @last_year is some(first) {
  :second(office.run(plots.first_july, @name, first.rulebooks()).post.messages)
} else {
  :first
}

live rulebooks = @trip.rulebooks()
live played = office.run(@year.plots(), @name, @rulebooks, year: @year)
pub live post = @played.post
pub live doubted = @played.doubted
pub live threads = all_threads(@post)

// The message to Payroll that ends the story, once there is one.
pub live last_word = @post.messages.last_where(message => message.kind is :ending(_))
pub live knows_ending = @store.value.knows_ending
pub live endings_found = @store.value.endings_found

// The notice goes by itself once anything has been saved over the damage, here or in another tab.
task tell_of_damage {
  run while @store.is_unreadable

  notice = "Your saved week couldn't be read, so you're starting afresh."
  _ = await toasts.show_with_button(notice, "OK", kind: :warning, duration: 0s)
  _ = choose(:accept_damage)
}

// Every save goes through here. A tab that has fallen behind changes nothing, and catches up.
pub fn save(choice: Choice, seen: Progress) -> Outcome {
  outcome = @store.change(it => it.choose(choice, seen))
  if outcome == :outdated {
    toasts.show("That wasn't done, since you've played on in another tab.", kind: :warning)
  }

  // The slot only writes a value that has changed, so the notice would be back after a reload.
  if choice == :accept_damage and @store.is_unreadable { _ = Storage.set(:local, save_key, none) }

  outcome
}

fn choose(choice: Choice) -> Outcome { save(choice, @store.value) }

pub fn set_name(typed: Str) { _ = choose(:set_name(typed)) }

pub fn change_rule(opened: Rule, change: Change) -> Outcome { choose(:change_rule(opened, change)) }

pub fn undo_change() { _ = choose(:undo_change) }

pub fn read_thread(number: Size) -> Bool { choose(:read_thread(number)) == :done }

pub fn open_thread(number: Size) -> Bool { choose(:open_thread(number)) == :done }

// The new day takes a moment to dawn, so a double click can't lose you one.
pub action next_day() {
  skip if running

  _ = choose(:next_day)
  await sleep(dawn_time)
}

pub action next_july() {
  skip if running

  _ = choose(:next_july)
  await sleep(dawn_time)
}

pub fn learn_ending() {
  some(:ending(ending)) = @last_word?.kind else return
  _ = choose(:learn_ending(ending))
}

pub action ask_to_start_over() {
  skip if running

  asked_about = copy @store.value
  if @is_second_year {
    if await restart.ask() is some(choice) { _ = save(choice, asked_about) }
    return
  }

  detail =
    "This week's mail will be thrown away. You keep your rules, and any endings you've found."
  if await dialog.confirm("Start the week again?", detail: detail, accept: "Start again") {
    _ = save(:start_over, asked_about)
  }
}
