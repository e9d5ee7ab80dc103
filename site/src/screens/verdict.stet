// How it all turned out.
import icons { Icon }
import widgets/toasts
import ../game
import ../story/endings { Ending }
import ../story/review { promotion_merit }
import ../ui/parts { DesktopWindow, signed }

// `last_word` is the message that went to Payroll.
pub view Verdict(ending: Ending, writer: Str, last_word: Str) {
  inbox = game.post.received_by(:odile)

  <DesktopWindow title="Your future">
    <div class="verdict">
      <header>
        <h3 tabindex="-1" autofocus>{ending.title}</h3>
        <span
          class="stamp result"
          class.approve={ending.is_promotion}
          class.decline={not ending.is_promotion}
        >
          if ending.is_promotion { "Promoted" } else { "Not promoted" }
        </span>
      </header>
      <p class="nameplate"><b>{game.name}</b><span>{ending.job}</span></p>
      <blockquote><p>{last_word}</p><cite>"{writer}, to Payroll"</cite></blockquote>
      <p class="score">
        "Odile scored your week at {signed(review.merit(inbox))}. An offer takes +{promotion_merit}."
        if review.boasts(inbox) > 0 {
          " Kit took the credit {review.boasts(inbox).with_noun("time", "times")}."
        }
      </p>
      <footer>
        if not game.is_second_year {
          <button class="big" on.click={game.next_july()}>
            "Next July" <Icon name={icons.calendar}/>
          </button>
        }
        <button class.big={game.is_second_year} on.click={game.ask_to_start_over()}>
          "Take another vacation"
        </button>
        <button on.click={copy_summary(ending)}>
          <Icon name={icons.clipboard}/>"Copy my week"
        </button>
      </footer>
    </div>
  </DesktopWindow>
}

action copy_summary(ending: Ending) {
  skip if running

  scene = game.year.scene(game.post.messages)
  summary = "Back on the Nineteenth: “{ending.title}”. I left five mail rules in charge, and came back to “{ending.job}” on my door. {scene.description()}"
  if await Clipboard.write(summary) {
    toasts.show("Copied, for you to paste to a friend.", kind: :success)
  } else {
    toasts.show("This browser wouldn't copy it.", kind: :error)
  }
}

pub view EndingList() {
  <ul class="endings">
    for ending in Ending.all {
      is_found = game.endings_found.has(ending)
      <li class.found={is_found}>
        if is_found {
          <b>{ending.title}</b><small>{ending.job}</small>
        } else {
          <b>"?"</b><small>{ending.hint()}</small>
        }
      </li>
    }
  </ul>
}
