import json
import test_tabs { BrowserTab, open_blank_tab, open_tab, wait }
import ../mail/week { weekday }
import ../vacation { Vacation }

pub fn leave(tab: BrowserTab) {
  tab.click("Leave for the beach")
  wait(1s)
}

// Sleeps through from one day to another, where Monday is 0.
pub fn sleep_through(tab: BrowserTab, from: Size, to: Size) {
  for day in from..to {
    tab.click(if day == 6 { "Fly home" } else { "Sleep until {weekday(day + 1)}" })
    wait(1s)
  }
}

// Opens the page, and goes to this day with the rules that it starts with.
pub fn tab_on(day: Size) -> BrowserTab {
  tab = open_tab("/")
  leave(tab)
  sleep_through(tab, 0, day)
  tab
}

// Opens the page on a week that's been saved.
pub fn tab_with(trip: Vacation) -> BrowserTab {
  tab = open_blank_tab()
  tab.store(:local, "nineteenth", "\{\"vacation\":{json.encode(trip)}}")
  tab.visit("/")
  tab
}

// A tab that's frozen in the background doesn't hear what the others save.
pub fn fall_behind(tab: BrowserTab, ahead: BrowserTab) {
  tab.store(:local, "nineteenth", ahead.stored(:local, "nineteenth"), is_heard: false)
}
