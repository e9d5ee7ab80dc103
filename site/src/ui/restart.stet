// Asks how far back to start over in the second year. `dialog.confirm` has room for only one yes.
import widgets/dialog { AlertDialog }
import ../progress { Choice }

var is_asking = false
var answer: Choice? = none

// Returns none if you cancel.
pub fn ask() -> Choice? {
  @is_asking = true
  await until not @is_asking
  @answer
}

fn give(choice: Choice?) {
  @answer = choice
  @is_asking = false
}

pub view RestartDialog() {
  if not @is_asking { return }

  <AlertDialog class="confirm" aria-labelledby="restart" on.close={give(none)}>
    <h2 id="restart">"Start over from where?"</h2>
    <p>
      "This week's mail will be thrown away, and so will last year's if you begin from the first. "
      "You keep your rules, and any endings you've found."
    </p>
    <div class="choices">
      <button class="primary" on.click={give(:replay_year)}>"Replay this year"</button>
      <button on.click={give(:start_over)}>"Begin again from the first year"</button>
      <button autofocus on.click={give(none)}>"Cancel"</button>
    </div>
  </AlertDialog>
}
