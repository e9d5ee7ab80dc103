// The news that a forwarding circle becomes.
import ../mail/helpers { rule }
import ../mail/message { Message }
import ../mail/rules { Rule }
import ./helpers as story_helpers {
  all_week, ending_of, plain_words, play, report_in, starting_with,
}
import ./news { Prop }
import ./outcomes { every_outcome, every_telling, everyone_at, requests_in, sequels }
import ./plots
import ./plots/weekend
import ./review
import ./scene { scene_after }
import ./script { Plot }
import ./year { Year }

// The headline for the request that this message asks, which is known by how it ends.
pub fn circle_for(plot: Plot, message: Message) -> Text {
  asked = requests_in(plot).first_where(request => {
    message.body.ends_with(
      request.body.replace("\n", " ").split_text("<reply>").list().last() else ""
    )
  })

  (asked else panic("only a request can go in a circle")).circle
}

// The headline of a thread that has to have ended in a circle.
fn circle_headline(subject: Str, mail: [Message]) -> Text {
  report = report_in(subject, mail)
  news = report.news
  expect (report.from, news.merit, news.prop, news.clears) == (:postmaster, -1, :committee, none)
  news.headline
}

fn has_next_july(subject: Str, mail: List<Message>) -> Bool {
  Year.second(mail).plots().any(plot => plot.subject == subject)
}

test "a circle on a first request has that request's headline, and not its follow-up's" {
  mail = play(all_week(starting_with([rule(:forward(:wen), words: ["ministry"])])))
  expect review.merit(mail) == -7
  expect circle_headline("Nine million clips", mail)
    == "The Ministry admires our paperwork, and buys staples"
}

test "a circle says what became of a signed order, and of a fire" {
  var rules = starting_with([rule(:forward(:wen), words: ["golden", "extinguisher"])])
  rules[3].action = :approve
  mail = play(all_week(rules))
  expect review.merit(mail) == -11
  expect ending_of(mail)?.title == "Out of office"
  expect not scene_after(mail).props.has(:fire) and has_next_july("Server is fine", mail)
  expect circle_headline("Nine million clips", mail).contains("cancels its signed order")
  expect circle_headline("Server is warm", mail).contains("fire burns itself out")
}

test "a circle says what became of a pond and its ducks" {
  mail = play(all_week(starting_with([rule(:forward(:wen), words: ["wetland"])])))
  expect review.merit(mail) == -11 and has_next_july("Dry air", mail)
  headline = circle_headline("Small leak", mail)
  expect headline.contains("pond drains away") and headline.contains("ducks fly off")
}

// By the time of each follow-up, its thread has said that something is so. `things` are the words
// for that, and `prop` is how the office would show it. The rows go by the follow-up's own words.
data Standing { asked: Text, things: Text, prop: Prop? = none }

const standings: List<Standing> = [
  Standing { asked: "discount starts at 400", things: "one chair" },
  Standing { asked: "Chairs have made us soft", things: "chairs" },
  Standing { asked: "the entire pension fund", things: "gift cards" },
  Standing { asked: "Since we have no wire", things: "wire" },
  Standing { asked: "Phase two: nobody owns", things: "clyp", prop: :new_sign },
  Standing { asked: "the entire hive indoors", things: "hive bees", prop: :hive },
  Standing { asked: "slightly on fire", things: "fire", prop: :fire },
  Standing { asked: "They signed!", things: "order", prop: :statue },
  Standing { asked: "demands satisfaction", things: "duel" },
  Standing { asked: "Could we hire him?", things: "douglas", prop: :alpaca },
  Standing { asked: "declined not to sign", things: "contract", prop: :border },
  Standing { asked: "As money wasn't approved", things: "unpaid" },
  Standing { asked: "It's a pond now", things: "pond ducks", prop: :pond },
  Standing { asked: "each of them a footstool", things: "400 chairs", prop: :chairs },
  Standing { asked: "Sales are up a third", things: "jingle sales" },
  Standing { asked: "the deeds of the building", things: "invoice" },
  Standing { asked: "have balanced the books", things: "bees books", prop: :swarm },
  Standing { asked: "outgrown the cupboard", things: "fire", prop: :fire },
  Standing { asked: "loves Cardboard You", things: "cardboard", prop: :cutout },
  Standing { asked: "duly failed to reject it", things: "merger", prop: :border },
  Standing { asked: "goes round the block", things: "ducks visitors", prop: :pond },
  Standing { asked: "humidifier's a triumph", things: "humidifier" },
  Standing { asked: "left us the dinosaur", things: "dinosaur", prop: :dinosaur },
]

// The ways in which a headline says that something has gone.
const departures: List<Text> = [
  "away", "out", "off", "home", "back", "drops", "cancels", "loses", "recycled",
]

// A circle leaves only a committee, so the office has just what the plot began with.
fn is_left_after_a_circle(plot: Plot, prop: Prop) -> Bool {
  plots.next_july([prop]).has(plot) and not plots.next_july([]).has(plot)
}

test "a circle's news takes up whatever its thread has said, and says if that has gone" {
  set_time_limit(120s)
  both_years = plots.first_july.filter(it => it != weekend.future) + sequels
  plot = both_years[each(0..both_years.size)]
  tellings = if plots.first_july.has(plot) {
    every_telling(plot)
  } else {
    every_outcome([plot], List.filled(8, List<Rule>()), year: everyone_at(0))
  }

  for mail in tellings {
    circle = mail.first_where(it => it.fate == :circled) else continue
    :report(news) = mail[mail.size - 1].kind else panic("a circle is always news")
    expect (news.merit, news.prop, news.clears) == (-1, :committee, none)

    // A chaser ends with the request that it repeats.
    first = mail.first_where(it => it.to == :you) else panic("a circle begins with a request")
    if circle.body.ends_with(first.body) {
      expect news.headline == circle_for(plot, first)
      continue
    }

    standing = standings.first_where(it => circle.body.contains(it.asked))
      else panic("this follow-up needs a row in `standings`: {circle.body}")
    said = plain_words(news.headline)
    for thing in standing.things.words() { expect said.contains(" {thing} ") }
    if standing.prop is some(prop) {
      expect departures.any(it => said.contains(" {it} ")) != is_left_after_a_circle(plot, prop)
    }
  }
}
