// Plays the office's mail back one message at a time. It shows who wrote to whom and which rule
// ran, and never what was said.
import icons { Icon }
import ../art/building { Building, spot }
import ../game
import ../mail/message { Message }
import ../mail/people { Person }
import ../mail/week { clock }
import ./parts { DesktopWindow, Shift, recipient_label, sender_label }
import ./stamps { Stamped, stamp_on }

const time_per_message = 1100ms

pub view Camera(day: Size) {
  // How many of the day's messages have landed.
  var landed = 0

  live earlier = game.post.messages.count(message => message.sent.day < day)
  live in_flight = game.post.messages.get(@earlier + @landed)
  live scene = game.year.scene(game.post.messages.first_items(@earlier + @landed))

  task play {
    run while @in_flight is not none

    loop {
      await sleep(time_per_message)
      @landed += 1
    }
  }

  <DesktopWindow title="Meanwhile, at the office">
    <Building scene={@scene}>
      if @in_flight is some(message) { <Envelope key={@landed} message={message}/> }
    </Building>
    <footer>
      <p class="caption">
        if @in_flight is some(message) {
          <time>{clock(message.sent)}</time>
          <span>"{sender_label(message)} to {recipient_label(message)}"</span>
          <Stamped stamp={stamp_on(game.post, message)}/>
          <Shift year={game.year} post={game.post} id={message.id}/>
        } else {
          {@scene.description()}
        }
      </p>
      <button
        class="small"
        on.click={@landed = if @in_flight is none { 0 } else { game.post.messages.size - @earlier }}
      >
        if @in_flight is none {
          <Icon name={icons.rotate_ccw}/>"Replay"
        } else {
          <Icon name={icons.skip_forward}/>"Skip"
        }
      </button>
    </footer>
  </DesktopWindow>
}

view Envelope(message: Message) {
  ((from_x, from_y), (to_x, to_y)) = (tray(message.from), tray(message.to))

  <path class="trail" d="M{from_x} {from_y}L{to_x} {to_y}"/>
  <g
    class="envelope"
    class.automatic={message.from == :you}
    style.--from="{from_x}px {from_y}px"
    style.translate="{to_x}px {to_y}px"
  >
    <rect x="-17" y="-12" width="34" height="24" rx="2"/>
    <path d="M-17-11 0 3l17-14" fill="none"/>
  </g>
}

fn tray(person: Person) -> (Int, Int) {
  (x, floor) = spot(person)
  (if person.is_outsider() { x } else { x + 30 }, floor - 70)
}
