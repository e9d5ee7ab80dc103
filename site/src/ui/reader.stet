// A thread, opened for reading.
import ../art/figures { Face }
import ../game
import ../mail/message { Message, MessageId }
import ../mail/week { clock, date, weekday }
import ../story/goodwill { takes_as_yes }
import ../story/threads { Thread, handler }
import ./parts { Highlighted, Merit, Shift, Stamp, recipient_label, sender_label }
import ./rule_card { condition }

pub view Reader(thread: Thread) {
  <ol class="thread" aria-label={thread.subject}>
    for at, message in thread.messages key at {
      day = message.sent.day
      id = game.post.messages.find(message) else panic("a thread's mail is all in the post")
      <li>
        if at == 0 or thread.messages[at - 1].sent.day != day {
          <p class="day">"{weekday(day)} the {date(day)}th"</p>
        }
        <Mail message={message} id={id}/>
        if takes_as_yes(game.year.mood_for(game.post.messages, id), message) {
          <p class="overruled">"{message.to.label} was fed up, and took this as a yes."</p>
        }
        if message.kind is :report(news) {
          <p class="news"><span>{news.headline}</span> <Merit merit={news.merit}/></p>
        }
      </li>
    }
  </ol>
}

view Mail(message: Message, id: MessageId) {
  rule = handler(game.post, message)
  is_automatic = message.from == :you

  <article class="mail" class.automatic={is_automatic}>
    <header>
      if not is_automatic { <Face person={message.from}/> }
      <span class="route"><b>{sender_label(message)}</b>" to {recipient_label(message)}"</span>
      <time>{clock(message.sent)}</time>
    </header>
    if message.kind is :forward(note) {
      <p class="body"><i>"Forwarded: "</i>{note}</p>
    } else {
      <p class="body"><Highlighted text={message.body} words={rule?.words else []}/></p>
    }
    <Shift year={game.year} post={game.post} id={id}/>
    if message.fate != :delivered {
      <footer>
        <Stamp post={game.post} message={message}/>
        if rule is some(it) { <small>{condition(it)}</small> }
        if message.fate == :circled {
          <small>"{message.to.label} had already had this message."</small>
        }
      </footer>
    }
  </article>
}
