import json
import test_tabs { BrowserTab, open_blank_tab, open_tab, wait }
import ../mail/rules { Rulebook }
import ../mail/week { weekday }
import ../story/handover
import ../vacation { Vacation }

pub fn leave(tab: BrowserTab) {
  tab.click("Leave for the beach")
  wait(1s)
}

// Sleeps through from one day to another, where Monday is 0.
pub fn sleep_through(tab: BrowserTab, from: Size, to: Size) {
  for day in from..to {
    tab.click(if day == 6 { "Fly home" } else { "Sleep until {weekday(day + 1)}" })
    wait(1s)
  }
}

// Opens the page, and goes to this day with the rules that it starts with.
pub fn tab_on(day: Size) -> BrowserTab {
  tab = open_tab("/")
  leave(tab)
  sleep_through(tab, 0, day)
  tab
}

// Opens the page on a week that's been saved.
pub fn tab_with(trip: Vacation) -> BrowserTab {
  tab = open_blank_tab()
  tab.store(:local, "nineteenth", "\{\"vacation\":{json.encode(trip)}}")
  tab.visit("/")
  tab
}

pub fn trip_on(day: Size, rules: Rulebook) -> Vacation {
  var trip = Vacation(rules)
  for _ in 0..=day { trip.next_day() }
  trip
}

// Opens the page on a second year, after a first that was played by the same rules throughout.
pub fn next_july_with(trip: Vacation, last_rules: Rulebook = handover.first_draft) -> BrowserTab {
  tab = open_blank_tab()
  last_year = json.encode(trip_on(7, last_rules))
  tab.store(:local, "nineteenth", "\{\"vacation\":{json.encode(trip)},\"last_year\":{last_year}}")
  tab.visit("/")
  tab
}

pub fn read_verdict(tab: BrowserTab) {
  tab.click("Open Odile's letter")
  tab.click("Close")
}

pub fn go_on_to_next_july(tab: BrowserTab) {
  tab.click("Next July")
  wait(1s)
}

// A tab that's frozen in the background doesn't hear what the others save.
pub fn fall_behind(tab: BrowserTab, ahead: BrowserTab) {
  tab.store(:local, "nineteenth", ahead.stored(:local, "nineteenth"), is_heard: false)
}
