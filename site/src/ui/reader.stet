// A thread, opened for reading.
import ../art/figures { Face }
import ../game
import ../mail/message { Message }
import ../mail/week { clock, long_date }
import ../story/goodwill { takes_as_yes }
import ../story/threads { Thread }
import ./parts { Highlighted, Merit, Shift, recipient_label, sender_label }
import ./rule_card { condition }
import ./stamps { Stamped, stamp_on }

pub view Reader(thread: Thread) {
  <ol class="thread" aria-label={thread.subject}>
    for at, message in thread.messages key at {
      day = message.sent.day
      <li>
        if at == 0 or thread.messages[at - 1].sent.day != day {
          <p class="day">{long_date(day)}</p>
        }
        <Mail message={message}/>
        if takes_as_yes(game.year.mood_for(game.post.messages, message.id), message) {
          <p class="overruled">"{message.to.label} was fed up, and took this as a yes."</p>
        }
        if message.kind is :report(news) {
          <p class="news"><span>{news.headline}</span> <Merit merit={news.merit}/></p>
        }
      </li>
    }
  </ol>
}

view Mail(message: Message) {
  stamp = stamp_on(game.post, message)
  rule = stamp?.rule
  is_automatic = message.from == :you

  <article class="mail" class.automatic={is_automatic}>
    <header>
      if not is_automatic { <Face person={message.from}/> }
      <span class="route"><b>{sender_label(message)}</b>" to {recipient_label(message)}"</span>
      <time>{clock(message.sent)}</time>
    </header>
    if message.kind is :forward(note) {
      <p class="body"><i>"Forwarded: "</i>{note}</p>
    } else {
      <p class="body"><Highlighted text={message.body} words={rule?.words else []}/></p>
    }
    <Shift year={game.year} post={game.post} id={message.id}/>
    if stamp is not none {
      <footer>
        <Stamped stamp={stamp}/>
        if rule is some(it) { <small>{condition(it)}</small> }
        if message.fate == :circled {
          <small>"{message.to.label} had already had this message."</small>
        }
      </footer>
    }
  </article>
}
