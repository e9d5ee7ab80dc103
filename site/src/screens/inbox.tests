import test_tabs { BrowserTab, css, wait }
import ../mail/helpers as mail_helpers { rule, rulebook }
import ../mail/message { Message }
import ../story/handover { first_draft }
import ../story/helpers as story_helpers { play }
import ../story/plots
import ../vacation { Change, Vacation }
import ./helpers { open_filter, tab_on, tab_with, trip_on }

with test_tabs

test "the inbox lists each message with its rule, and opens its thread" {
  set_time_limit(120s)
  tab = tab_on(7)
  expect tab.texts(css("tbody .opener b"))[..4] == ["Your chair", "Quick favor", "Wire", "Wire"]
  expect tab.texts(css("tbody .stamp"))[..4]
    == ["Rule 5 · Approve", "Rule 3 · Decline", "Rule 2 · Forward to Noor", "Circle · Stopped"]
  expect tab.texts(css("tbody time"))[..2] == ["Mon 12, 9:04", "Mon 12, 10:20"]
  tab.click(css("tbody .opener", showing: "May I please order one replacement?"))
  expect tab.is_visible("Four hundred chairs are delivered") and tab.is_disabled("Previous")
  tab.click("Next")
  expect tab.texts(css("dialog h2")) == ["Quick favor"]
}

// The last rule is moved to the top on Wednesday evening, so that every rule has two numbers.
fn varied_week() -> Vacation {
  rules = rulebook([
    rule(:approve, from: :gus),
    rule(:decline, words: ["urgent"]),
    rule(:stall, from: :rex),
    rule(:forward(:wen), from: :bernard),
    rule(:forward(:kit), from: :odile),
  ])

  var trip = Vacation(rules)
  for day in 0..8 {
    trip.next_day()
    if day == 2 {
      expect trip.change_rule(Change { from: 4, to: 0, rule: rules[4] })
    }
  }

  trip
}

// This goes by the rules above, and not by what the post has recorded of them.
fn stamp_for(message: Message) -> Text {
  if message.fate == :circled { return "Circle · Stopped" }
  is_urgent = message.body.lower_ascii().contains("urgent")
  (early, late, action) = match message.from {
    :gus => (1, 2, "Approve")
    :odile if message.sent.day > 2 or not is_urgent => (5, 1, "Forward to Kit")
    _ if is_urgent => (2, 3, "Decline")
    :rex => (3, 4, "Stall")
    :bernard => (4, 5, "Forward to Wen")
    else => return "No rule · Out of office"
  }

  "Rule {if message.sent.day > 2 { late } else { early }} · {action}"
}

fn mail_to_you(trip: Vacation) -> List<Message> {
  play(trip.rulebooks()).filter(it => it.to == :you)
}

test "every message to you shows its rule, in the inbox and in its thread" {
  set_time_limit(120s)
  trip = varied_week()
  (tab, mail) = (tab_with(trip), mail_to_you(trip))
  expect tab.texts(css("tbody .stamp")) == mail.map(stamp_for)
  tab.click(css("tbody .opener", showing: "May I please order one replacement?"))
  for thread, plot in plots.first_july {
    expect tab.texts(css("dialog h2")) == [plot.subject]
    expect tab.texts(css("dialog .stamp")) == mail.filter(it => it.thread == thread).map(stamp_for)
    if thread + 1 < plots.first_july.size { tab.click("Next") }
  }
}

test "the inbox's filter finds just the mail that shows each stamp" {
  set_time_limit(120s)
  trip = varied_week()
  (tab, stamps) = (tab_with(trip), mail_to_you(trip).map(stamp_for))
  open_filter(tab, "Handled by")
  for label in ["Rule 1", "Rule 2", "Rule 3", "Rule 4", "Rule 5", "No rule", "Circle"] {
    tab.click(css("label", showing: label))
    expect tab.texts(css("tbody .stamp")) == stamps.filter(it => it.starts_with(label))
    tab.click(css("label", showing: label))
  }
}

test "the inbox can be narrowed to one rule's mail" {
  set_time_limit(120s)
  tab = tab_on(7)
  open_filter(tab, "Handled by")
  tab.click(css("label", showing: "Rule 1"))
  expect tab.texts(css("tbody .opener b")) == ["Fire inspection", "Savings", "Your future"]
}

test "the inbox can be narrowed to one sender's mail" {
  set_time_limit(120s)
  tab = tab_with(trip_on(7, first_draft))
  open_filter(tab, "From")
  tab.click(css("label", showing: "Odile"))
  expect tab.texts(css("tbody :is(.opener b, time)")) == [
    "Fire inspection", "Fri 16, 10:12", "Savings", "Fri 16, 11:02", "Your future", "Mon 19, 8:10",
  ]
  expect tab.texts(css("tbody .stamp")) == List.filled(3, "Rule 1 · Approve")
}

// The stamps of the rows that a search finds.
fn search(tab: BrowserTab, words: Str) -> List<Text> {
  tab.type(css(".panel input[type=search]"), words)
  wait(1s)
  tab.texts(css("tbody .stamp"))
}

test "the inbox's search finds a row by its text" {
  set_time_limit(120s)
  tab = tab_with(trip_on(7, first_draft))
  _ = search(tab, "extinguisher")
  expect tab.texts(css("tbody .opener b")) == ["Server is warm"]
}

test "the inbox's search finds rows by the action on their stamps" {
  set_time_limit(120s)
  tab = tab_with(trip_on(7, first_draft))
  expect tab.count(css("tbody .stamp")) == 27
  expect search(tab, "decline") == List.filled(6, "Rule 3 · Decline")
  expect search(tab, "stall") == List.filled(5, "Rule 4 · Stall")
  approved = search(tab, "approve")
  expect approved.size == 13 and approved.count(it => it.ends_with("Approve")) == 8
  expect search(tab, "circle") == List.filled(2, "Circle · Stopped")
}

test "a search finds just the rows that show its words, for every stamp and each word of one" {
  set_time_limit(120s)
  trip = varied_week()
  (tab, mail) = (tab_with(trip), mail_to_you(trip))
  stamps = tab.texts(css("tbody .stamp"))
  words = stamps.flat_map(stamp => stamp.words().list().map(word => "{word}"))
  for wanted in Set.of(stamps + words + ["Bernard", "leak decline", "spinning"]) {
    showing = mail.filter(it => {
      row = "{it.subject} {it.body} {it.from.label} {stamp_for(it)}"
      wanted.words().list().all(word => row.lower_ascii().contains(word.lower_ascii()))
    })

    expect (wanted, search(tab, wanted)) == (wanted, showing.map(stamp_for))
  }
}
