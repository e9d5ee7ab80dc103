import test_tabs { css, open_tab }
import ./screens/helpers { leave, sleep_through, tab_on }

with test_tabs

test "every screen fits a phone" {
  set_time_limit(120s)
  tab = open_tab("/")
  tab.resize(360, 740)
  tab.type("Your name", "Wwwwwwwwwwwwwwwwwwww")
  expect not tab.overflows_horizontally(css("html"))
  leave(tab)
  tab.click("Read “Wire”")
  expect not tab.overflows_horizontally(css("html"))
  sleep_through(tab, 0, 7)
  expect not tab.overflows_horizontally(css("html"))
  tab.click("Open Odile's letter")
  tab.click("Close")
  expect not tab.overflows_horizontally(css("html"))
}

test "a saved week that's been damaged starts you at your desk" {
  tab = tab_on(2)
  saved = tab.stored(:local, "nineteenth") else panic("nothing was saved")
  tab.store(:local, "nineteenth", saved.replace(`"noor"`, `"you"`))
  tab.reload()
  expect tab.texts(css("h1")) == ["Back on the Nineteenth"]
}

test "clicking about at random breaks nothing" {
  set_time_limit(120s)
  tab_on(each(1, 7)).run_random_steps(40)
}
