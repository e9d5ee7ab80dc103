import test_tabs { BrowserTab, open_tab, wait }
import ../mail/week { weekday }

pub fn leave(tab: BrowserTab) {
  tab.click("Leave for the beach")
  wait(1s)
}

// Sleeps through from one day to another, where Monday is 0.
pub fn sleep_through(tab: BrowserTab, from: Size, to: Size) {
  for day in from..to {
    tab.click(if day == 6 { "Fly home" } else { "Sleep until {weekday(day + 1)}" })
    wait(1s)
  }
}

// Opens the page, and goes to this day with the rules that it starts with.
pub fn tab_on(day: Size) -> BrowserTab {
  tab = open_tab("/")
  leave(tab)
  sleep_through(tab, 0, day)
  tab
}
