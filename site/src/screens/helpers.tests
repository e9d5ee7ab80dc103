// How every test opens the page and gets about in it.
import json
import test_tabs { BrowserTab, css, open_blank_tab, open_tab, wait }
import ../mail/helpers { rule, rulebook }
import ../mail/rules { Rulebook }
import ../mail/week { days_away, weekday }
import ../story/handover { first_draft }
import ../story/helpers as story_helpers { year_after }
import ../story/year { Year }
import ../vacation { Vacation }

pub fn leave(tab: BrowserTab) {
  tab.click("Leave for the beach")
  wait(1s)
}

// Sleeps through from one day to another, where Monday is 0.
pub fn sleep_through(tab: BrowserTab, from: Size, to: Size) {
  for day in from..to {
    tab.click(if day == 6 { "Fly home" } else { "Sleep until {weekday(day + 1)}" })
    wait(1s)
  }
}

// Opens the page, and goes to this day with the rules that it starts with.
pub fn tab_on(day: Size) -> BrowserTab {
  tab = open_tab("/")
  leave(tab)
  sleep_through(tab, 0, day)
  tab
}

pub fn read_verdict(tab: BrowserTab) {
  tab.click("Open Odile's letter")
  tab.click("Close")
}

pub fn go_on_to_next_july(tab: BrowserTab) {
  tab.click("Next July")
  wait(1s)
}

// A week that has got to this day, with the same rules throughout and nothing read.
pub fn trip_on(day: Size, rules: Rulebook) -> Vacation {
  var trip = Vacation(rules)
  for _ in 0..=day { trip.next_day() }
  trip
}

// This is written out again, since changing the game's own would lose everyone's week.
const save_key = "nineteenth"

pub fn save_in(tab: BrowserTab) -> Text {
  tab.stored(:local, save_key) else panic("nothing was saved")
}

// The page takes this for another tab's save, if it hears of it.
pub fn put_save(tab: BrowserTab, saved: Str, is_heard: Bool = true) {
  tab.store(:local, save_key, saved, is_heard: is_heard)
}

// A tab that's frozen in the background doesn't hear what the others save.
pub fn fall_behind(tab: BrowserTab, ahead: BrowserTab) {
  put_save(tab, save_in(ahead), is_heard: false)
}

// A tab in another browser, which has been played up to the evening of this day.
pub fn ahead_on(day: Size) -> BrowserTab {
  ahead = open_tab("/", browser: "ahead")
  leave(ahead)
  sleep_through(ahead, 0, day)
  ahead
}

// Opens the page on this text, which needn't be a sound save.
pub fn open_save(saved: Str) -> BrowserTab {
  tab = open_blank_tab()
  put_save(tab, saved)
  tab.visit("/")
  tab
}

pub fn save_of(trip: Vacation, last_year: Vacation? = none) -> Text {
  earlier: Text = if last_year is some(it) { ",\"last_year\":{json.encode(it)}" } else { "" }
  "\{\"vacation\":{json.encode(trip)}{earlier}}"
}

// Opens the page on a first year.
pub fn tab_with(trip: Vacation) -> BrowserTab { open_save(save_of(trip)) }

// Opens the page on a second year, after a first that was played by the same rules throughout.
pub fn next_july_with(trip: Vacation, last_rules: Rulebook = first_draft) -> BrowserTab {
  open_save(save_of(trip, last_year: trip_on(days_away, last_rules)))
}

// The phone's tabs, whatever is left of the day's allowances.
pub fn open_mail(tab: BrowserTab) { tab.click(css("[role=tab]", showing: "Mail")) }
pub fn open_rules(tab: BrowserTab) { tab.click(css("[role=tab]", showing: "Rules")) }

pub const word_field = "And mentions any of"

pub fn add_word(tab: BrowserTab, word: Str) {
  tab.type(word_field, word)
  tab.press("enter")
}

// Opens a rule, by its number on the page, and changes just what it's given. `words` are added to
// the rule's own, and `to` is who gets a forward. The editor is left open.
pub fn edit_rule(
  tab: BrowserTab,
  number: Int,
  from: Str? = none,
  words: [Text] = [],
  verb: Str? = none,
  to: Str? = none,
  place: Int? = none,
) {
  tab.click("Edit rule {number}")
  if from is some(sender) { tab.type("When mail is from", sender) }
  for word in words { add_word(tab, word) }
  if verb is some(label) { tab.click(label) }
  if to is some(colleague) { tab.type("Forward it to", colleague) }
  if place is some(at) { tab.type("Place in the list", "{at}") }
}

pub fn save_rule(tab: BrowserTab) { tab.click("Save rule") }

pub fn downloads(tab: BrowserTab) -> List<Text> {
  tab.texts(css(".thread-row:has(.downloaded) .subject"))
}

pub fn allowances(tab: BrowserTab) -> List<Text> { tab.texts(css(".allowance")) }

// Opens a thread from the list, counts its messages, and goes back.
pub fn read_thread(tab: BrowserTab, subject: Str) -> Int {
  tab.click("Read “{subject}”")
  expect tab.texts(css(".toolbar h2")) == [subject]
  count = tab.count(css(".mail"))
  tab.click("All threads")
  count
}

// Reads one of these each evening from Monday, and ends on the morning after the last.
pub fn tab_after_reading(subjects: [Text]) -> BrowserTab {
  tab = tab_on(0)
  for day, subject in subjects {
    _ = read_thread(tab, subject)
    sleep_through(tab, day, day + 1)
  }

  tab
}

pub data Week { rules: Rulebook, year: Year = :first }

// Between them, these get every kind of answer, forwards, boasts, circles and both moods.
pub const varied_weeks: List<Week> = [
  Week { rules: first_draft },
  Week {
    rules: rulebook([
      rule(:forward(:kit), words: ["please"]),
      rule(:forward(:gus), from: :rex),
      rule(:decline),
    ]),
  },
  Week { rules: first_draft, year: year_after(first_draft) },
]

// Opens the page on `trip`, in this week's year.
pub fn Week.open(self, trip: Vacation) -> BrowserTab {
  if @year is :first { tab_with(trip) } else { next_july_with(trip) }
}

// Opens the inbox's filter for one of its columns.
pub fn open_filter(tab: BrowserTab, column: Str) {
  tab.click(css(".panel button:not(th *, tbody *)", showing: column))
}
