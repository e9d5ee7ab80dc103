// What can be seen of a thread without opening it.
import icons { Icon }
import ../art/figures { Face }
import ../game
import ../mail/message { Message }
import ../story/threads { Thread }
import ./stamps { Stamped, stamp_on }

// `mail` is the part of the thread to count and show the stamps of.
pub view ThreadRow(thread: Thread, mail: [Message], ...button) {
  writers = thread.writers()
  main_writer = writers.first_where(it => it.is_colleague) else writers[0]
  is_doubted = game.doubted.has(thread.number)
  is_downloaded = game.trip.has_downloaded(thread.number)
  <button
    class="plain thread-row"
    aria-label="Read “{thread.subject}”"
    aria-description={if is_downloaded { some("Downloaded") } else { none }}
    ...
  >
    <Face person={main_writer}/>
    <span class="about">
      <span class="top">
        <b class="subject">{thread.subject}</b>
        <small class="count">{mail.size.with_noun("message", "messages")}</small>
      </span>
      <span class="top">
        <small>{writers.map(it => "{it.label}").join(", ")}</small>
        <small class="progress" class.open={not thread.is_settled()} class.doubted={is_doubted}>
          if is_doubted {
            "Having doubts"
          } else if thread.is_settled() {
            "Settled"
          } else {
            "More to come"
          }
        </small>
      </span>
      <span class="stamps">
        for at, message in mail key at { <Stamped stamp={stamp_on(game.post, message)}/> }
        if is_downloaded {
          <small class="downloaded"><Icon name={icons.download}/>"Downloaded"</small>
        }
      </span>
    </span>
  </button>
}
