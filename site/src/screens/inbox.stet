// Every message that reached you while you were away.
import fields
import extra/data_table { DataTable, column }
import ../art/figures { Face }
import ../game
import ../mail/message { Message, MessageId }
import ../mail/post { Post }
import ../mail/week { clock, date, short_weekday }
import ../ui/stamps { Stamped, stamp_on }

// The filter goes by `rule`, and the search by all of `stamp`.
data Row { id: MessageId, from: Text, subject: Text, body: Text, rule: Text, stamp: Text }
Row is fields.Fields

fn row_for(post: Post, message: Message) -> Row {
  stamp = stamp_on(post, message) else panic("all mail to you is stamped")
  Row {
    id: message.id,
    from: message.from.label,
    subject: message.subject,
    body: message.body,
    rule: stamp.handler,
    stamp: stamp.label(),
  }
}

fn rows_for(post: Post) -> List<Row> {
  var rows = List<Row>()
  for message in post.messages {
    if message.to == :you { rows.push(row_for(post, message)) }
  }

  rows
}

// `on.open` is given the number of a thread.
pub view Inbox(on.open: Size) {
  live rows = rows_for(game.post)
  live columns = [
    column("subject", "Subject", also_shows: ["body"]),
    column("from", "From", filter: true, width: 200),
    column("rule", "Handled by", filter: true, width: 240, also_shows: ["stamp"]),
    column("id", "Arrived", width: 130, searchable: false),
  ]

  live table =
    data_table.table(@rows, row => "{row.id}", @columns, default_sort: "id", is_paged: false)

  <DataTable table={@table} label="Inbox">
    view cell(row, field) {
      message = game.post.messages[row.id]
      match field {
        "subject" => <button class="plain row-link opener" on.click={on.open(message.thread)}>
          <b>{row.subject}</b><span class="snippet">{row.body}</span>
        </button>
        "from" => <span class="sender"><Face person={message.from}/>{row.from}</span>
        "rule" => <Stamped stamp={stamp_on(game.post, message)}/>
        else => <time>
          "{short_weekday(message.sent.day)} {date(message.sent.day)}, {clock(message.sent)}"
        </time>
      }
    }
  </DataTable>
}
