// The week's headlines, and what they did for your standing.
import ../game
import ../mail/message { Time }
import ../mail/week { days_away, long_date, short_weekday }
import ../story/chronicle { Event }
import ../story/review { promotion_merit }
import ../ui/parts { Merit, signed }

// `on.open` is given the number of a thread.
pub view Gazette(on.open: Size) {
  events = chronicle.events(game.post.received_by(:odile))
  unsettled = game.threads.filter(thread => not thread.is_settled())

  <div class="gazette">
    <header>
      <h3>"The Tolliver Clipping"</h3>
      <p>"All the news that reached Odile. Choose a headline to see how it happened."</p>
    </header>
    <Standing events={events}/>
    <div class="days">
      for day in 0..days_away {
        todays = events.filter(event => event.sent.day == day)
        if todays.is_empty() { continue }
        <section>
          <h4>{long_date(day)}</h4>
          for event in todays key event.thread {
            <button class="plain headline" on.click={on.open(event.thread)}>
              <span>{event.news.headline}</span>
              <Merit merit={event.news.merit}/>
              <small class="total">"making {signed(event.total)}"</small>
            </button>
          }
        </section>
      }
      if not unsettled.is_empty() {
        <section>
          <h4>"Still waiting for you"</h4>
          for thread in unsettled {
            <button class="plain headline" on.click={on.open(thread.number)}>
              {thread.subject}
            </button>
          }
        </section>
      }
    </div>
  </div>
}

const chart_height = 150

// Each day is a seventh of the width, and runs from 8:00 to 20:00.
fn percent_across(time: Time) -> F64 {
  (F64(time.day) + F64(time.minute - 8 * 60) / (12.0 * 60.0)) * 100.0 / F64(days_away)
}

// Widths are in percent and heights in pixels, so the labels keep their size on a phone.
view Standing(events: [Event]) {
  totals = [0] + events.map(event => event.total)
  (high, low) = (max(totals.max() else 0, promotion_merit) + 3, (totals.min() else 0) - 2)
  heights = totals.map(total => (high - total) * chart_height / (high - low))
  (zero, bar) = (heights[0], (high - promotion_merit) * chart_height / (high - low))
  stops = [0.0] + events.map(event => percent_across(event.sent)) + [100.0]

  <svg
    width="100%"
    height={chart_height + 22}
    role="img"
    aria-label="Your score with Odile through the week, ending at {signed(totals[events.size])}"
  >
    for day in 0..days_away {
      left = "{(F64(day) * 100.0 / F64(days_away)).to_fixed(2)}%"
      <line class="grid" x1={left} x2={left} y2={chart_height + 18}/>
      <text x={left} dx="5" y={chart_height + 16}>{short_weekday(day)}</text>
    }
    <line class="bar" x2="100%" y1={bar} y2={bar}/>
    <text class="bar-label" x="5" y={bar - 5}>"Promotion, at +{promotion_merit}"</text>
    <line class="zero" x2="100%" y1={zero} y2={zero}/>
    <text x="100%" y={zero - 4} text-anchor="end">"0"</text>
    for at, y in heights key at {
      (from, to) = ("{stops[at].to_fixed(2)}%", "{stops[at + 1].to_fixed(2)}%")
      <line class="level" x1={from} x2={to} y1={y} y2={y}/>
      if at > 0 {
        <line class="step" x1={from} x2={from} y1={heights[at - 1]} y2={y}/>
      }
    }
    for at, event in events key at {
      <circle
        class.approve={event.news.merit > 0}
        class.decline={event.news.merit < 0}
        cx="{stops[at + 1].to_fixed(2)}%"
        cy={heights[at + 1]}
        r="4.5"
      >
        <title>
          "{event.news.headline} ({signed(event.news.merit)}, making {signed(event.total)})"
        </title>
      </circle>
    }
  </svg>
}
