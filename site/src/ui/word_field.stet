// The rule editor's field for words. mail/typing.stet says how its text becomes a rule's words.
//
// A MultiSelect's Enter always takes the first row of its list. So that row is kept equal to what
// has been typed, even if that's nothing, and a suggestion is only added if you pick it.
import widgets/combobox { MultiSelect, Option }
import ../mail/rules { max_words }
import ../mail/typing { as_entry, phrase, words_from }
import ./curly_quotes { CurlyQuotes }

const common_words: List<Text> = ["urgent", "please", "invoice", "repair", "bulk", "exciting"]

// The first row of an empty field. A screen reader is told "Added: nothing" if it's picked.
const no_word = Option { value: "", label: "nothing" }

// The field leaves a chosen word out of its list, so if that's what was typed, nothing is offered.
fn suggestions(typed: Text, chosen: [Text]) -> List<Option> {
  found = common_words.filter(word => word.starts_with(typed))
  if typed.is_empty() { return [no_word] + as_options(found) }
  if found.all(word => word == typed) { return as_options(found) }
  if chosen.has(typed) { [] } else { as_options([typed] + found) }
}

fn as_options(words: [Text]) -> List<Option> {
  words.map(word => as_entry(word)).map(entry => Option { value: entry, label: entry })
}

pub view WordField(edit words: List<Text>) {
  var search = ""

  <div class="words">
    <label for="words">"And mentions any of"</label>
    <CurlyQuotes>
      <MultiSelect
        id="words"
        maxlength="30"
        placeholder={if @words.is_empty() { "Any wording" } else { "" }}
        allows_custom={true}
        chosen={as_options(@words)}
        options={suggestions(@search, @words)}
        on.search={@search = phrase(value)}
        on.change={@words = words_from(value.map(option => option.value), @words)}
      >
        view row(option) {
          if option == no_word {
            <span class="muted">"Type a word, or pick one"</span>
          } else {
            {option.label}
          }
        }
      </MultiSelect>
    </CurlyQuotes>
    if @words.size > max_words {
      <small class="danger" role="alert">
        "A rule has room for {max_words} words or phrases. Remove {@words.size - max_words}."
      </small>
    } else {
      <small>
        "Up to {max_words} words or phrases, in the subject or the text. Press Enter after each. "
        "Put one in double quotes if it has a comma."
      </small>
    }
  </div>
}
