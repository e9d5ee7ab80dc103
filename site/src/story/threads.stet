// The mail, sorted into threads for reading.
import ../mail/message { Message }
import ../mail/people { Person }
import ../mail/post { Post }

pub data Thread { key number: Size, subject: Text, messages: List<Message> }

// The threads are in the order that they began.
pub fn all_threads(post: Post) -> List<Thread> {
  // Opening a thread shows all of its mail, and none of another's.
  claim every thread in result {
    thread.messages == post.messages.filter(message => message.thread == thread.number)
  }

  claim every message in post.messages {
    any thread in result { thread.number == message.thread }
  }

  // No thread is listed before it has begun.
  claim every thread in result {
    any message in thread.messages { message.sent.day < post.rulebooks.size }
  }

  post.messages
    .group_by(message => message.thread)
    .map((number, messages) => Thread { number, subject: messages[0].subject, messages })
}

pub fn Thread.mail_on(self, day: Size) -> List<Message> {
  @messages.filter(it => it.sent.day == day)
}

// The threads that had mail on this day, and then all the others. Each list keeps its order.
pub fn split_by_day(threads: [Thread], day: Size) -> (List<Thread>, List<Thread>) {
  claim result.0 == threads.filter(thread => any it in thread.messages { it.sent.day == day })
  claim result.1 == threads.filter(thread => every it in thread.messages { it.sent.day != day })

  quiet = threads.filter(thread => thread.mail_on(day).is_empty())
  (threads.filter(thread => not thread.mail_on(day).is_empty()), quiet)
}

// Everyone but you who has written in it, in order.
pub fn Thread.writers(self) -> List<Person> {
  var found = List<Person>()
  for message in @messages {
    if message.from != :you and not found.has(message.from) { found.push(message.from) }
  }

  found
}

// Whether it has had its last message.
pub fn Thread.is_settled(self) -> Bool { @messages.any(it => it.kind is :report(_) | :ending(_)) }
