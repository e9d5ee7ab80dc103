// The story of the week, as Odile heard it.
import ../mail/message { Kind, Message, Time }
import ./news { News }
import ./review { merit }

// `total` is your score with Odile once she had read this.
pub data Event { sent: Time, thread: Size, news: News, total: Int }

pub fn events(inbox: [Message]) -> List<Event> {
  // The story adds up to the score that she decides by.
  claim result.sum(event => event.news.merit) == merit(inbox)
  claim (result.last()?.total else 0) == merit(inbox)

  // Each report is told once, in order, and nothing else is.
  claim result.map(event => (event.sent, event.thread, Kind.report(event.news)))
    == inbox.filter(it => it.kind is :report(_)).map(it => (it.sent, it.thread, it.kind))
  claim every at in 0..result.size {
    result[at].total == result[at].news.merit + if at == 0 { 0 } else { result[at - 1].total }
  }

  var found = List<Event>(), total = 0
  for at, message in inbox {
    invariant total == merit(inbox[..at]) and total == (found.last()?.total else 0)

    :report(news) = message.kind else continue
    total += news.merit
    found.push(Event { sent: message.sent, thread: message.thread, news, total })
  }

  found
}
