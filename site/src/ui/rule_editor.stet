// The dialog for changing one rule. Nothing is changed until it's saved.
import widgets/dialog { AlertDialog }
import widgets/toasts
import ../game
import ../mail/people { Colleague, Person, colleagues }
import ../mail/rules { Position, Rule, Words, rule_count }
import ../mail/typing { tidy }
import ../vacation { Change }
import ./rule_preview { RulePreview }
import ./verbs { Verb, verb_of }
import ./word_field { WordField }

const senders = Person.all.filter(it => it.is_colleague or it is :impostor | :press)

// The button that opens a rule. The editor finds it by its id, to hand the focus back.
pub view EditButton(position: Position, ...button) {
  <button id="edit-rule-{position}" aria-label="Edit rule {position + 1}" ...>"Edit"</button>
}

pub view RuleEditor(position: Position, on.close) {
  // Another tab may put a different rule at `position` while this is open.
  var opened = game.rules[position]

  var sender = game.rules[position].sender
  var words: List<Text> = game.rules[position].words
  var verb = verb_of(game.rules[position].action)
  var colleague: Colleague = if game.rules[position].action is :forward(to) { to } else { :bernard }
  var reply = game.rules[position].reply
  var new_position = position

  live change: Change? = Words.of(@words).map(words => {
    rule = Rule {
      sender: @sender,
      words,
      action: @verb.action(@colleague),
      reply: reply_or_stock(),
    }

    Change { from: position, to: @new_position, rule }
  })

  fn reply_or_stock() -> Text {
    if tidy(@reply).is_empty() { @verb.stock_reply } else { tidy(@reply) }
  }

  fn usual_reply(choice: Verb) -> Text {
    if choice == verb_of(@opened.action) { @opened.reply } else { choice.stock_reply }
  }

  // A reply that was meant for another action would say the wrong thing, so it's swapped. One that
  // has just been typed is left alone.
  fn choose(chosen: Verb) {
    if @reply == usual_reply(@verb) { @reply = usual_reply(chosen) }
    @verb = chosen
  }

  // If it can't be saved, the dialog stays open, so that what you've written isn't lost.
  fn save() {
    saved = @change else return
    match game.change_rule(@opened, saved) {
      :done => {
        // Left alone, the focus would go back to the place that the rule was moved from.
        Window.focus("edit-rule-{saved.to}")
        on.close()
      }
      :refused if game.rules[position] != @opened =>
        toasts.show("That rule has been moved or changed in another tab.", kind: :error)
      :refused => toasts.show("That rule can't be changed today.", kind: :error)
      :outdated => {}  // `game.save` has said so.
    }
  }

  <AlertDialog aria-label="Rule {position + 1}" class="window" on.close={on.close()}>
    <header class="title-bar"><h2>"Rule {position + 1}"</h2></header>
    <form on.submit={save()}>
      <div class="pair">
        <label>
          "When mail is from"
          <select value={edit @sender}>
            <option value="">"Anyone"</option>
            for person in senders key person {
              <option value={person.name}>"{person.label} · {person.job}"</option>
            }
          </select>
        </label>
        <label>
          "Place in the list"
          <select value={edit @new_position}>
            for at in 0..rule_count { <option value="{at}">"{at + 1}"</option> }
          </select>
        </label>
      </div>
      <WordField words={edit @words}/>
      <div class="verbs" role="group" aria-label="What to do">
        for choice in Verb.all {
          <button
            type="button"
            class={choice.name}
            aria-pressed={choice == @verb}
            on.click={choose(choice)}
          >
            {choice.label}
          </button>
        }
      </div>
      if @verb == :forward {
        <label>
          "Forward it to"
          <select value={edit @colleague}>
            for person in colleagues() key person {
              <option value={person.name}>"{person.label} · {person.job}"</option>
            }
          </select>
        </label>
      }
      <label>
        if @verb == :forward { "With the note" } else { "With the reply" }
        <input maxlength="60" placeholder={@verb.stock_reply} value={edit @reply}/>
      </label>
      if @change is some(change) { <RulePreview change={change}/> }
      <footer>
        <button type="button" on.click={on.close()}>"Cancel"</button>
        <button class="primary" disabled={@change is none}>"Save rule"</button>
      </footer>
    </form>
  </AlertDialog>
}
