import test_tabs { BrowserTab, css, open_tab }
import ../mail/helpers as mail_helpers { rule, rulebook }
import ../screens/helpers { leave, sleep_through, tab_on, tab_with }
import ../vacation { Vacation }

with test_tabs

const field = "And mentions any of"

fn editing(number: Int) -> BrowserTab {
  tab = open_tab("/")
  tab.click("Edit rule {number}")
  tab
}

fn for_anyone() -> BrowserTab {
  tab = editing(1)
  tab.type("When mail is from", "Anyone")
  tab
}

fn add_word(tab: BrowserTab, word: Str) {
  tab.type(field, word)
  tab.press("enter")
}

test "a rule's sender, words, action, reply and place can all be changed" {
  tab = editing(5)
  tab.type("When mail is from", "Anyone")
  add_word(tab, "  BULK ")
  add_word(tab, "it’s an app")
  tab.click("Forward")
  tab.type("Forward it to", "Kit · Intern")
  tab.type("With the note", "Good practice for you.")
  tab.type("Place in the list", "1")
  expect tab.is_visible("Of last week's mail, this would get 2: “Hall lights”, “Idea”.")
  tab.click("Save rule")
  expect tab.texts(css(".condition"))[..2]
    == ["From anyone, mentioning “bulk” or “it's an app”", "From Odile"]
  expect tab.texts(css(".effect"))[0] == "Forward to Kit Good practice for you."
  expect tab.texts(css(".samples .stamp"))[1..3]
    == ["No rule · Out of office", "Rule 1 · Forward to Kit"]
}

test "a word that's typed but not entered is still saved" {
  tab = editing(5)
  tab.type(field, "light")
  tab.click("Save rule")
  expect tab.texts(css(".condition"))[4] == "From Gus, mentioning “light”"
}

test "canceling leaves the rule alone, and the next edit starts afresh" {
  tab = editing(1)
  tab.click("Decline")
  tab.click("Cancel")
  expect tab.texts(css(".effect"))[0] == "Approve Absolutely. I was thinking the same."
  tab.click("Edit rule 1")
  expect tab.attribute("Approve", "aria-pressed") == "true"
}

test "a new action brings its own reply, unless one has been typed" {
  tab = editing(1)
  tab.click("Decline")
  expect tab.value("With the reply") == "Not on my watch."
  tab.type("With the reply", "Hmm.")
  tab.click("Stall")
  expect tab.value("With the reply") == "Hmm."
  tab.type("With the reply", "  ")
  tab.click("Save rule")
  expect tab.texts(css(".effect"))[0] == "Stall Let me sit with this."
}

test "a fourth word has to be removed before saving, and a repeated one doesn't count" {
  tab = editing(2)
  add_word(tab, "Invoice")
  add_word(tab, "bees")
  expect not tab.is_disabled("Save rule")
  add_word(tab, "roof")
  expect tab.is_disabled("Save rule")
  expect tab.is_visible("A rule has room for 3 words or phrases. Remove 1.")
}

test "a rule that can never run says so" {
  tab = editing(4)
  expect tab.count(css(".caution")) == 0
  tab.type("When mail is from", "Gus · Facilities")
  tab.click("Save rule")
  expect tab.texts(css(".caution")) == ["This never runs, since rule 4 gets its mail first."]
}

fn warnings_with(words: [Text]) -> List<Text> {
  tab = open_tab("/", browser: words.join(" "))
  tab.click("Edit rule 5")
  for word in words { add_word(tab, word) }
  tab.click("Save rule")
  tab.texts(css(".caution"))
}

test "so does one whose words all contain an earlier rule's" {
  expect warnings_with(["urgently"]) == ["This never runs, since rule 3 gets its mail first."]
  expect warnings_with(["urgently", "bees"]) == []
  expect warnings_with(["urge"]) == []
}

test "trying another action and coming back keeps the rule's own reply" {
  tab = editing(1)
  tab.click("Decline")
  tab.click("Approve")
  expect tab.value("With the reply") == "Absolutely. I was thinking the same."
}

test "a click beside the dialog doesn't throw away what you've written, but Escape cancels" {
  tab = editing(1)
  tab.type("With the reply", "By all means.")
  tab.point_at(css("dialog[open]"), -30.0, 100.0)
  tab.pointer_down()
  tab.pointer_up()
  expect tab.count(css("dialog form")) == 1 and tab.value("With the reply") == "By all means."
  tab.press("escape")
  expect tab.count(css("dialog form")) == 0
}

test "a phrase matches the mail that it looks like, even with a doubled space" {
  tab = for_anyone()
  add_word(tab, "tell  no one")
  expect tab.texts(css(".preview")) == ["Of last week's mail, this would get 1: “Hello employee”."]
}

test "a phrase in quotes matches without them, and keeps its comma when it's corrected" {
  tab = for_anyone()
  add_word(tab, `"9,000 bulbs"`)
  expect tab.texts(css(".preview")) == ["Of last week's mail, this would get 1: “Hall lights”."]
  tab.press("backspace")
  tab.press("enter")
  tab.click("Save rule")
  expect tab.texts(css(".condition"))[0] == "From anyone, mentioning “9,000 bulbs”"
}

test "Enter keeps the word that you typed, even if a suggestion begins with it" {
  word = common_words[each(0..common_words.size)]
  typed = word[..each(1, word.size - 2)]
  tab = editing(5)
  add_word(tab, typed)
  add_word(tab, typed)  // This time it has been chosen already.
  tab.click("Save rule")
  expect tab.texts(css(".condition"))[4] == "From Gus, mentioning “{typed}”"
}

test "a suggestion can be picked with the arrow keys" {
  tab = editing(5)
  tab.type(field, "urge")
  tab.press("down")
  tab.press("enter")
  tab.click("Save rule")
  expect tab.texts(css(".condition"))[4] == "From Gus, mentioning “urgent”"
}

// Saves rule 1, and reads it back.
fn save_first(tab: BrowserTab) -> Text {
  tab.click("Save rule")
  tab.texts(css(".condition"))[0]
}

fn stamps_on(tab: BrowserTab, subject: Str) -> List<Text> {
  tab.texts(css(".thread-row[aria-label='Read “{subject}”'] .stamp"))
}

test "Enter after a comma or a semicolon adds no other word" {
  tab = for_anyone()
  add_word(tab, each("invoice,", "invoice, ", "invoice;"))
  expect save_first(tab) == "From anyone, mentioning “invoice”"
  leave(tab)
  expect stamps_on(tab, "Wire") == ["Rule 1 · Approve"]
  expect stamps_on(tab, "Quick favor") == ["Rule 3 · Decline"]
}

test "nor does it on the beach" {
  tab = tab_on(0)
  tab.click("Rules 1 to change")
  tab.click("Edit rule 1")
  tab.type("When mail is from", "Anyone")
  add_word(tab, each("invoice,", "invoice, ", "invoice;"))
  expect save_first(tab) == "From anyone, mentioning “invoice”"
}

type Way = enter | comma | semicolon | tab_away | paste | pick_by_mouse | pick_by_keys

// Things to do in the field that ask for no word.
type Fidget = nothing | click | space | comma | quote | erase | escape

fn put_in(tab: BrowserTab, word: Text, way: Way) {
  match way {
    :comma => tab.type(field, "{word},")
    :semicolon => tab.type(field, "{word}; ")
    :paste => tab.paste(field, "{word}\n")
    :tab_away => {
      tab.type(field, word)
      tab.press("tab")
    }
    :pick_by_mouse if common_words.has(word) => {
      tab.type(field, " ")
      tab.click(css("[role=option]", text: word))
    }
    :pick_by_keys if common_words.has(word) => {
      tab.focus(field)
      while tab.texts(css("[role=option][aria-selected=true]")) != [word] { tab.press("down") }
      tab.press("enter")
    }
    else => add_word(tab, word)
  }
}

fn fidget_in(tab: BrowserTab, fidget: Fidget) {
  match fidget {
    :nothing => tab.focus(field)
    :click => tab.click(field)
    :space => tab.type(field, " ")
    :comma => tab.type(field, ",")
    :quote => tab.type(field, `"`)
    :erase => {
      tab.type(field, "u")
      tab.press("backspace")
    }
    :escape => {
      tab.type(field, " ")
      tab.press("escape")
    }
  }
}

// One of the words begins a suggestion, and the other is one.
test "a rule gets just the word that you typed or picked, whatever else you do in the field" {
  set_time_limit(120s)
  (word, fidget) = (each("urge", "bulk"), Fidget.all[each(0..Fidget.all.size)])
  tab = for_anyone()
  for way in Way.all {
    put_in(tab, word, way)
    fidget_in(tab, fidget)
    tab.press("enter")

    // Enter saves the rule if there's nothing to enter, and no list is open.
    if tab.is_visible("Save rule") { tab.click("Save rule") }
    expect tab.texts(css(".condition"))[0] == "From anyone, mentioning “{word}”"
    tab.click("Edit rule 1")
    tab.click("Remove: {word}")
  }
}

test "single quotes around a phrase are dropped" {
  tab = for_anyone()
  add_word(tab, each("'gift cards'", "‘gift cards’"))
  expect save_first(tab) == "From anyone, mentioning “gift cards”"
  leave(tab)
  expect stamps_on(tab, "Quick favor") == ["Rule 1 · Approve"]
}

test "any other apostrophe stays" {
  tab = for_anyone()
  for word in ["it's", "minds'", "'s"] { add_word(tab, word) }
  expect save_first(tab) == "From anyone, mentioning “it's” or “minds'” or “'s”"
}

test "curly double quotes keep a comma, whether they're typed or pasted" {
  set_time_limit(120s)
  (tab, text) = (for_anyone(), "“Urgent, I'm afraid”")
  if each(true, false) { tab.type(field, text) } else { tab.paste(field, text) }
  tab.press("enter")
  expect save_first(tab) == "From anyone, mentioning “urgent, i'm afraid”"
  leave(tab)
  sleep_through(tab, 0, 7)
  tab.click(css(".panel button:not(th *)", showing: "Handled by"))
  tab.click(css("label", showing: "Rule 1"))
  expect tab.texts(css("tbody :is(.opener b, time)")) == ["Small leak", "Sat 17, 9:34"]
}

// The first has more than the field's 30 characters in all, and the last has quotes of its own.
const phrase_lists: List<List<Text>> = [
  ["9,000 bulbs", "urgent, i'm afraid", "yes; no"],
  ["bees", "a, b, c"],
  ["said “no” twice", "a, b"],
]

test "a list of phrases in double quotes of any shape gives those phrases, typed or pasted" {
  set_time_limit(120s)
  (open, close) = (each(`"`, "“"), each(`"`, "”"))
  (is_typed, gap) = each((true, ", "), (true, ";"), (false, ","), (false, "\n"), (false, "\t"))
  tab = for_anyone()
  for phrases in phrase_lists {
    text = phrases.map(it => "{open}{it}{close}").join(gap)
    if is_typed { tab.type(field, text) } else { tab.paste(field, text) }
    expect save_first(tab) == "From anyone, mentioning “{phrases.join("” or “")}”"
    tab.click("Edit rule 1")
    for _ in phrases { tab.click(css(":nth-child(1 of .chip) .chip-remove")) }
  }
}

// An earlier build let these through.
test "a saved rule keeps its words, even when you add another" {
  tab = tab_with(Vacation(rulebook([rule(:approve, words: ["'gift cards'", "‘a, b'"])])))
  tab.click("Edit rule 1")
  add_word(tab, "bees")
  expect save_first(tab) == "From anyone, mentioning “'gift cards'” or “‘a, b'” or “bees”"
}

test "last week's mail is named by its subjects alone" {
  expect editing(5).texts(css(".preview"))
    == ["Of last week's mail, this would get 2: “Hall light”, “Hall lights”."]
}

test "the empty field lists its suggestions under a first row that adds nothing" {
  tab = for_anyone()
  tab.click(field)
  expect tab.texts(css("[role=option]"))
    == ["Type a word, or pick one", "urgent", "please", "invoice", "repair", "bulk", "exciting"]
  tab.click(css("[role=option]", text: "Type a word, or pick one"))
  expect save_first(tab) == "Any mail at all"
}
