import test_tabs { BrowserTab, css, open_tab }
import ../mail/helpers as mail_helpers { rule, rulebook }
import ../screens/helpers {
  add_word, edit_rule, leave, open_filter, open_rules, save_rule, sleep_through, tab_on, tab_with,
  word_field,
}
import ../vacation { Vacation }

with test_tabs

// Saves rule 1, and reads it back.
fn save_first(tab: BrowserTab) -> Text {
  save_rule(tab)
  tab.texts(css(".condition"))[0]
}

fn stamps_on(tab: BrowserTab, subject: Str) -> List<Text> {
  tab.texts(css(".thread-row[aria-label='Read “{subject}”'] .stamp"))
}

test "a word that's typed but not entered is still saved" {
  tab = open_tab("/")
  edit_rule(tab, 5)
  tab.type(word_field, "light")
  save_rule(tab)
  expect tab.texts(css(".condition"))[4] == "From Gus, mentioning “light”"
}

test "a fourth word has to be removed before saving, and a repeated one doesn't count" {
  tab = open_tab("/")
  edit_rule(tab, 2)
  add_word(tab, "Invoice")
  add_word(tab, "bees")
  expect not tab.is_disabled("Save rule")
  add_word(tab, "roof")
  expect tab.is_disabled("Save rule")
  expect tab.is_visible("A rule has room for 3 words or phrases. Remove 1.")
}

test "the empty field lists its suggestions under a first row that adds nothing" {
  tab = open_tab("/")
  edit_rule(tab, 1, from: "Anyone")
  tab.click(word_field)
  expect tab.texts(css("[role=option]"))
    == ["Type a word, or pick one", "urgent", "please", "invoice", "repair", "bulk", "exciting"]
  tab.click(css("[role=option]", text: "Type a word, or pick one"))
  expect save_first(tab) == "Any mail at all"
}

test "Enter keeps the word that you typed, even if a suggestion begins with it" {
  word = common_words[each(0..common_words.size)]
  typed = word[..each(1, word.size - 2)]
  tab = open_tab("/")
  edit_rule(tab, 5)
  add_word(tab, typed)
  add_word(tab, typed)  // This time it has been chosen already.
  save_rule(tab)
  expect tab.texts(css(".condition"))[4] == "From Gus, mentioning “{typed}”"
}

test "a suggestion can be picked with the arrow keys" {
  tab = open_tab("/")
  edit_rule(tab, 5)
  tab.type(word_field, "urge")
  tab.press("down")
  tab.press("enter")
  save_rule(tab)
  expect tab.texts(css(".condition"))[4] == "From Gus, mentioning “urgent”"
}

test "Enter after a comma or a semicolon adds no other word" {
  tab = open_tab("/")
  edit_rule(tab, 1, from: "Anyone")
  add_word(tab, each("invoice,", "invoice, ", "invoice;"))
  expect save_first(tab) == "From anyone, mentioning “invoice”"
  leave(tab)
  expect stamps_on(tab, "Wire") == ["Rule 1 · Approve"]
  expect stamps_on(tab, "Quick favor") == ["Rule 3 · Decline"]
}

test "on the beach, Enter after a comma or a semicolon adds no other word" {
  tab = tab_on(0)
  open_rules(tab)
  edit_rule(tab, 1, from: "Anyone")
  add_word(tab, each("invoice,", "invoice, ", "invoice;"))
  expect save_first(tab) == "From anyone, mentioning “invoice”"
}

type Way = enter | comma | semicolon | tab_away | paste | pick_by_mouse | pick_by_keys

// Things to do in the field that ask for no word.
type Fidget = nothing | click | space | comma | quote | erase | escape

fn put_in(tab: BrowserTab, word: Text, way: Way) {
  match way {
    :comma => tab.type(word_field, "{word},")
    :semicolon => tab.type(word_field, "{word}; ")
    :paste => tab.paste(word_field, "{word}\n")
    :tab_away => {
      tab.type(word_field, word)
      tab.press("tab")
    }
    :pick_by_mouse if common_words.has(word) => {
      tab.type(word_field, " ")
      tab.click(css("[role=option]", text: word))
    }
    :pick_by_keys if common_words.has(word) => {
      tab.focus(word_field)
      while tab.texts(css("[role=option][aria-selected=true]")) != [word] { tab.press("down") }
      tab.press("enter")
    }
    else => add_word(tab, word)
  }
}

fn fidget_in(tab: BrowserTab, fidget: Fidget) {
  match fidget {
    :nothing => tab.focus(word_field)
    :click => tab.click(word_field)
    :space => tab.type(word_field, " ")
    :comma => tab.type(word_field, ",")
    :quote => tab.type(word_field, `"`)
    :erase => {
      tab.type(word_field, "u")
      tab.press("backspace")
    }
    :escape => {
      tab.type(word_field, " ")
      tab.press("escape")
    }
  }
}

// One of the words begins a suggestion, and the other is one.
test "a rule gets just the word that you typed or picked, whatever else you do in the field" {
  set_time_limit(120s)
  (word, fidget) = (each("urge", "bulk"), Fidget.all[each(0..Fidget.all.size)])
  tab = open_tab("/")
  edit_rule(tab, 1, from: "Anyone")
  for way in Way.all {
    put_in(tab, word, way)
    fidget_in(tab, fidget)
    tab.press("enter")

    // Enter saves the rule if there's nothing to enter, and no list is open.
    if tab.is_visible("Save rule") { save_rule(tab) }
    expect tab.texts(css(".condition"))[0] == "From anyone, mentioning “{word}”"
    edit_rule(tab, 1)
    tab.click("Remove: {word}")
  }
}

test "a phrase matches the mail that it looks like, even with a doubled space" {
  tab = open_tab("/")
  edit_rule(tab, 1, from: "Anyone")
  add_word(tab, "tell  no one")
  expect tab.texts(css(".preview")) == ["Of last week's mail, this would get 1: “Hello employee”."]
}

test "a phrase in quotes matches without them, and keeps its comma when it's corrected" {
  tab = open_tab("/")
  edit_rule(tab, 1, from: "Anyone")
  add_word(tab, `"9,000 bulbs"`)
  expect tab.texts(css(".preview")) == ["Of last week's mail, this would get 1: “Hall lights”."]
  tab.press("backspace")
  tab.press("enter")
  save_rule(tab)
  expect tab.texts(css(".condition"))[0] == "From anyone, mentioning “9,000 bulbs”"
}

test "single quotes around a phrase are dropped" {
  tab = open_tab("/")
  edit_rule(tab, 1, from: "Anyone")
  add_word(tab, each("'gift cards'", "‘gift cards’"))
  expect save_first(tab) == "From anyone, mentioning “gift cards”"
  leave(tab)
  expect stamps_on(tab, "Quick favor") == ["Rule 1 · Approve"]
}

test "an apostrophe stays in a word, unless it's one of a pair of quotes around it" {
  tab = open_tab("/")
  edit_rule(tab, 1, from: "Anyone", words: ["it's", "minds'", "'s"])
  expect save_first(tab) == "From anyone, mentioning “it's” or “minds'” or “'s”"
}

test "curly double quotes keep a comma, whether they're typed or pasted" {
  set_time_limit(120s)
  text = "“Urgent, I'm afraid”"
  tab = open_tab("/")
  edit_rule(tab, 1, from: "Anyone")
  if each(true, false) { tab.type(word_field, text) } else { tab.paste(word_field, text) }
  tab.press("enter")
  expect save_first(tab) == "From anyone, mentioning “urgent, i'm afraid”"
  leave(tab)
  sleep_through(tab, 0, 7)
  open_filter(tab, "Handled by")
  tab.click(css("label", showing: "Rule 1"))
  expect tab.texts(css("tbody :is(.opener b, time)")) == ["Small leak", "Sat 17, 9:34"]
}

// The first has more than the field's 30 characters in all, and the last has quotes of its own.
const phrase_lists: List<List<Text>> = [
  ["9,000 bulbs", "urgent, i'm afraid", "yes; no"],
  ["bees", "a, b, c"],
  ["said “no” twice", "a, b"],
]

test "a list of phrases in double quotes of any shape gives those phrases, typed or pasted" {
  set_time_limit(120s)
  (open, close) = (each(`"`, "“"), each(`"`, "”"))
  (is_typed, gap) = each((true, ", "), (true, ";"), (false, ","), (false, "\n"), (false, "\t"))
  tab = open_tab("/")
  edit_rule(tab, 1, from: "Anyone")
  for phrases in phrase_lists {
    text = phrases.map(it => "{open}{it}{close}").join(gap)
    if is_typed { tab.type(word_field, text) } else { tab.paste(word_field, text) }
    expect save_first(tab) == "From anyone, mentioning “{phrases.join("” or “")}”"
    edit_rule(tab, 1)
    for _ in phrases { tab.click(css(":nth-child(1 of .chip) .chip-remove")) }
  }
}

// An earlier build let these through.
test "a saved rule keeps its words, even when you add another" {
  tab = tab_with(Vacation(rulebook([rule(:approve, words: ["'gift cards'", "‘a, b'"])])))
  edit_rule(tab, 1)
  add_word(tab, "bees")
  expect save_first(tab) == "From anyone, mentioning “'gift cards'” or “‘a, b'” or “bees”"
}
