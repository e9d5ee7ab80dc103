// The rule editor's line about which mail a rule would get. That's tried on last week's mail at
// your desk, and on the beach, on the mail to you that you've downloaded.
import ../game
import ../mail/message { Message }
import ../mail/rules { first_match }
import ../mail/week { clock, short_weekday }
import ../vacation { Change, changed }

pub view RulePreview(change: Change) {
  live downloads =
    game.trip.downloaded(game.post.messages).filter(it => it.to == :you and it.fate != :circled)

  rules = changed(game.rules, change)

  if game.trip.place() == :desk {
    caught = game.year.last_week().filter(mail => first_match(rules, mail) == change.to)
    <Line source="last week's mail" names={caught.map(mail => "“{mail.subject}”")}/>
  } else if not @downloads.is_empty() {
    caught = @downloads.filter(message => first_match(rules, message.incoming()) == change.to)
    names = caught.map(message => name_of(message, @downloads))
    <Line source="the mail to you that you've downloaded" names={names}/>
  }
}

view Line(source: Str, names: [Text]) {
  caught: Text = if names.is_empty() { "none" } else { "{names.size}: {names.join(", ")}" }

  <p class="preview" role="status">"Of {source}, this would get {caught}."</p>
}

// The messages of one thread share a subject, so those are told apart by when they were sent.
fn name_of(message: Message, downloads: [Message]) -> Text {
  name = "“{message.subject}”"
  if downloads.count(other => other.subject == message.subject) == 1 { return name }
  "{name} ({short_weekday(message.sent.day)} {clock(message.sent)})"
}
