// An evening on the beach, after the office has had its day.
import icons { Icon }
import ../art/seaside { Seaside }
import ../game
import ../mail/week { date, days_away, long_date, weekday }
import ../ui/camera { Camera }
import ./phone { Phone }

pub view Beach(day: Size) {
  <main class="beach">
    <Seaside day={day}/>
    <header>
      <h1 tabindex="-1" autofocus>{long_date(day)}</h1>
      <WeekStrip today={day}/>
    </header>
    <div class="camera"><Camera day={day}/></div>
    <div class="in-hand"><Phone day={day}/></div>
    <footer>
      <button class="again" on.click={game.ask_to_start_over()}>"Start over"</button>
      <button class="big" on.click={game.next_day()}>
        if day + 1 < days_away {
          "Sleep until {weekday(day + 1)}" <Icon name={icons.moon}/>
        } else {
          "Fly home" <Icon name={icons.plane}/>
        }
      </button>
    </footer>
  </main>
}

view WeekStrip(today: Size) {
  <ol class="week" aria-label="Your week">
    for day in 0..=days_away {
      <li
        class.past={day < today}
        class.last={day == days_away}
        aria-current={if day == today { "date" } else { "false" }}
      >
        "{date(day)}"
      </li>
    }
  </ol>
}
