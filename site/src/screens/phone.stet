// Your phone, which has signal enough for one thread and one change each day.
import icons { Icon }
import widgets/tabs { Panel, Tabs }
import ../game
import ../mail/rules { Position, rule_count }
import ../story/handover { Letter }
import ../story/threads { Thread, split_by_day }
import ../ui/directory { Directory }
import ../ui/reader { Reader }
import ../ui/rule_card { RuleCard }
import ../ui/rule_editor { EditButton, RuleEditor }
import ../ui/thread_row { ThreadRow }

type App = mail | rules | people

pub view Phone(day: Size) {
  var app = App.mail

  live apps = App.all.filter(it => it != :people or game.is_second_year)
  live tonight = game.trip.tonight()
  live todays_thread = game.threads.first_where(thread => thread.number == @tonight.read)

  <section class="phone" aria-label="Your phone">
    <p class="status-bar">
      <span>"19:30"</span><span class="row">"One bar" <Icon name={icons.signal_low}/></span>
    </p>
    <Tabs id="apps" aria-label="Apps" items={@apps} selected={@app} on.select={@app = value}>
      view label(app) {
        match app {
          :mail => <Allowance name="Mail" left="1 to read" is_used={@tonight.read is not none}/>
          :rules => <Allowance
            name="Rules"
            left="1 to change"
            is_used={@tonight.change is not none}
          />
          :people => "Who's who"
        }
      }
    </Tabs>
    <Panel id="apps" class="screen">
      match @app {
        :mail => <MailApp
          key={day}
          day={day}
          chosen={@todays_thread}
          on.change_rule={@app = :rules}
        />
        :rules => <RulesApp samples={letters_to_you(@todays_thread)}/>
        :people => <div class="scroller" tabindex="0"><Directory/></div>
      }
    </Panel>
  </section>
}

view Allowance(name: Str, left: Str, is_used: Bool) {
  "{name} "
  <span class="allowance" class.used={is_used}>
    if is_used { "done" } else { {left} }
  </span>
}

view MailApp(day: Size, chosen: Thread?, on.change_rule) {
  var is_open = chosen is not none

  if @is_open and chosen is some(thread) {
    <header class="toolbar">
      <button class="ghost icon" aria-label="All threads" autofocus on.click={@is_open = false}>
        <Icon name={icons.chevron_left}/>
      </button>
      <h2>{thread.subject}</h2>
    </header>
    <div class="scroller reading" tabindex="0">
      <Reader thread={thread}/>
      <button on.click={on.change_rule()}>"Look at your rules"</button>
    </div>
  } else {
    <p class="hint">
      if chosen is none {
        "Today's threads come first. There's signal enough to read one."
      } else {
        "That was today's signal. You can read another tomorrow."
      }
    </p>
    <div class="scroller">
      (todays, earlier) = split_by_day(game.threads, day)
      for at, thread in todays + earlier {
        if at == todays.size { <h2 class="earlier">"Earlier"</h2> }
        <ThreadRow
          thread={thread}
          mail={if at < todays.size { thread.mail_on(day) } else { thread.messages }}
          disabled={chosen is some(it) and it.number != thread.number}
          on.click={@is_open = game.read_thread(thread.number)}
        />
      }
    </div>
  }
}

view RulesApp(samples: [Letter]) {
  var editing: Position? = none

  <p class="hint changed">
    if game.trip.tonight().change is some(change) {
      <span>"Rule {change.to + 1} is today's change, and starts tomorrow."</span>
      <button class="small" on.click={game.undo_change()}>"Undo"</button>
    } else {
      "You can rewrite or move one rule. It starts tomorrow."
    }
  </p>
  <ol class="rules scroller">
    for position in 0..rule_count {
      <li>
        <RuleCard rules={game.rules} position={position}>
          <EditButton
            position={position}
            class="small"
            disabled={not game.trip.can_change(position)}
            on.click={@editing = position}
          />
        </RuleCard>
      </li>
    }
  </ol>
  if @editing is some(position) {
    <RuleEditor
      position={position}
      samples={samples}
      samples_label="Of the mail to you in today's thread"
      on.close={@editing = none}
    />
  }
}

fn letters_to_you(read: Thread?) -> List<Letter> {
  thread = read else return []
  thread.messages
    .filter(it => it.to == :you and it.fate != :circled)
    .map(it => Letter { from: it.from, subject: it.subject, body: it.body })
}
