// Your phone, which has signal enough for one thread and one change each day.
import icons { Icon }
import widgets/tabs { Panel, Tabs }
import ../game
import ../mail/rules { Position, rule_count }
import ../story/threads { Thread, split_by_day }
import ../ui/directory { Directory }
import ../ui/reader { Reader }
import ../ui/rule_card { RuleCard }
import ../ui/rule_editor { EditButton, RuleEditor }
import ../ui/thread_row { ThreadRow }

type App = mail | rules | people

pub view Phone(day: Size) {
  var app = App.mail
  var last_opened: Size? = none

  live apps = App.all.filter(it => it != :people or game.is_second_year)
  live tonight = game.trip.tonight()

  <section class="phone" aria-label="Your phone">
    <p class="status-bar">
      <span>"19:30"</span><span class="row">"One bar" <Icon name={icons.signal_low}/></span>
    </p>
    <Tabs id="apps" aria-label="Apps" items={@apps} selected={@app} on.select={@app = value}>
      view label(app) {
        match app {
          :mail => <Allowance name="Mail" left="1 to read" is_used={@tonight.read is not none}/>
          :rules => <Allowance
            name="Rules"
            left="1 to change"
            is_used={@tonight.change is not none}
          />
          :people => "Who's who"
        }
      }
    </Tabs>
    <Panel id="apps" class="screen">
      match @app {
        :mail => <MailApp
          key={day}
          day={day}
          last_opened={edit @last_opened}
          on.change_rule={@app = :rules}
        />
        :rules => <RulesApp/>
        :people => <div class="scroller" tabindex="0"><Directory/></div>
      }
    </Panel>
  </section>
}

view Allowance(name: Str, left: Str, is_used: Bool) {
  "{name} "
  <span class="allowance" class.used={is_used}>
    if is_used { "done" } else { {left} }
  </span>
}

view MailApp(day: Size, edit last_opened: Size?, on.change_rule) {
  live has_signal = game.trip.tonight().read is none
  live shown = download(@last_opened) else download(game.trip.tonight().read)
  var is_open = @shown is not none

  fn open(number: Size) {
    @is_open = game.open_thread(number)
    if @is_open { @last_opened = number }
  }

  if @is_open and @shown is some(thread) {
    mail = game.trip.downloaded(thread.messages)
    newer = thread.messages.size - mail.size
    <header class="toolbar">
      <button class="ghost icon" aria-label="All threads" autofocus on.click={@is_open = false}>
        <Icon name={icons.chevron_left}/>
      </button>
      <h2>{thread.subject}</h2>
    </header>
    if newer > 0 {
      <p class="hint newer">
        <span>"{newer.with_noun("newer message isn't", "newer messages aren't")} downloaded."</span>
        <button
          class="small"
          disabled={not @has_signal}
          on.click={_ = game.read_thread(thread.number)}
        >
          if @has_signal { "Use today's signal" } else { "No signal left today" }
        </button>
      </p>
    }
    <div class="scroller reading" tabindex="0">
      <Reader thread={Thread { ..thread, messages: mail }}/>
      <button on.click={on.change_rule()}>"Look at your rules"</button>
    </div>
  } else {
    <p class="hint">
      if @has_signal {
        "Today's threads come first. There's signal enough to read one."
      } else {
        "That was today's signal. You can read another tomorrow."
      }
      " Downloads are free to open."
    </p>
    <div class="scroller">
      (todays, earlier) = split_by_day(game.threads, day)
      for at, thread in todays + earlier {
        if at == todays.size { <h2 class="earlier">"Earlier"</h2> }
        <ThreadRow
          thread={thread}
          mail={if at < todays.size { thread.mail_on(day) } else { thread.messages }}
          disabled={not @has_signal and not game.trip.has_downloaded(thread.number)}
          on.click={open(thread.number)}
        />
      }
    </div>
  }
}

// The thread with this number, if it's been downloaded. Another tab may have replayed the week.
fn download(number: Size?) -> Thread? {
  game.threads.first_where(it => it.number == number and game.trip.has_downloaded(it.number))
}

view RulesApp() {
  var editing: Position? = none

  <p class="hint changed">
    if game.trip.tonight().change is some(change) {
      <span>"Rule {change.to + 1} is today's change, and starts tomorrow."</span>
      <button class="small" on.click={game.undo_change()}>"Undo"</button>
    } else {
      "You can rewrite or move one rule. It starts tomorrow."
    }
  </p>
  <ol class="rules scroller">
    for position in 0..rule_count {
      <li>
        <RuleCard rules={game.rules} position={position}>
          <EditButton
            position={position}
            class="small"
            disabled={not game.trip.can_change(position)}
            on.click={@editing = position}
          />
        </RuleCard>
      </li>
    }
  </ol>
  if @editing is some(position) {
    <RuleEditor position={position} on.close={@editing = none}/>
  }
}
