// The morning of the nineteenth, when you can read everything.
import icons { Icon }
import widgets/dialog { Dialog }
import widgets/tabs { Panel, Tabs }
import ../art/building { Building }
import ../game
import ../story/endings { Ending }
import ../ui/directory { Directory }
import ../ui/parts { DesktopWindow, MenuBar }
import ../ui/reader { Reader }
import ./gazette { Gazette }
import ./inbox { Inbox }
import ./verdict { EndingList, Verdict }

type Tab = inbox | story | endings | people

pub view Back() {
  var tab = Tab.inbox
  var open_thread: Size? = none

  live scene = game.year.scene(game.post.messages)

  // The verdict waits until you've put Odile's letter down, so that it doesn't spoil it.
  fn show(thread: Size?) {
    if not game.knows_ending and @open_thread is some(open) and open == game.last_word?.thread {
      game.learn_ending()
      @tab = :story
    }

    @open_thread = thread
  }

  <div class="desktop">
    <MenuBar time="Monday 19 July, 9:00"/>
    <main>
      if game.knows_ending and game.last_word is some(message) and message.kind is :ending(ending) {
        <Verdict ending={ending} writer={message.from.label} last_word={message.body}/>
      } else {
        <div class="welcome">
          <h1 tabindex="-1" autofocus>"Welcome back, " <em>{game.name}</em></h1>
          <p>
            "You have {@scene.inbox} messages, and everyone is looking at you differently. "
            "Odile wrote this morning about your future. Your rules have already dealt with it."
          </p>
          <button class="big" on.click={show(game.last_word?.thread)}>
            "Open Odile's letter" <Icon name={icons.mail_open}/>
          </button>
        </div>
      }
      <DesktopWindow title="The office, as you found it">
        <Building scene={@scene}></Building>
        <p class="hint">{@scene.description()}</p>
      </DesktopWindow>
      <DesktopWindow title="While you were out" class="records">
        <Tabs
          id="records"
          aria-label="Your week"
          items={Tab.all.filter(it => it != :people or game.is_second_year)}
          selected={@tab}
          on.select={@tab = value}
        >
          view label(tab) {
            match tab {
              :inbox => "Inbox ({@scene.inbox})"
              :story => "The story"
              :endings => "Endings ({game.endings_found.size} of {Ending.all.size})"
              :people => "Who's who"
            }
          }
        </Tabs>
        <Panel id="records" class="panel">
          match @tab {
            :inbox => <Inbox on.open={show(value)}/>
            :story => <Gazette on.open={show(value)}/>
            :endings => <EndingList/>
            :people => <Directory/>
          }
        </Panel>
      </DesktopWindow>
    </main>
    if @open_thread is some(number) { <ThreadDialog number={number} on.show={show(value)}/> }
  </div>
}

// `on.show` is given another thread to turn to, or none to close.
view ThreadDialog(number: Size, on.show: Size?) {
  at = game.threads.find_where(thread => thread.number == number) else return
  thread = game.threads[at]
  (previous, next) = (game.threads.get(at - 1)?.number, game.threads.get(at + 1)?.number)

  <Dialog aria-label={thread.subject} class="window letter" on.close={on.show(none)}>
    <header class="title-bar"><h2>{thread.subject}</h2></header>
    <div class="pages" key={number} tabindex="0" autofocus><Reader thread={thread}/></div>
    <footer>
      <button disabled={previous is none} on.click={on.show(previous)}>"Previous"</button>
      <button disabled={next is none} on.click={on.show(next)}>"Next"</button>
      <button class="primary end" on.click={on.show(none)}>"Close"</button>
    </footer>
  </Dialog>
}
