// Who's who, and in the second year, what they think of you after all the mail so far.
import ../art/figures { Face }
import ../game
import ../mail/people { colleagues }
import ./parts { signed }

pub view Directory() {
  <ul class="directory">
    for person in colleagues() key person {
      mood = game.year.mood(person, game.post.messages)
      <li>
        <Face person={person} mood={mood}/>
        <p><b>{person.label}</b> <small>" {person.job}"</small><br/>{game.year.note_on(person)}</p>
        if game.year.goodwill(person, game.post.messages) is some(count) {
          <span class="goodwill" class.approve={count > 0} class.decline={count < 0}>
            <b class="merit">{signed(count)}</b>
            if mood is some(it) { " " <small>{it.label}</small> }
          </span>
        }
      </li>
    }
  </ul>
  if game.is_second_year {
    <p class="hint">
      "Goodwill goes up by 1 when your rules approve, and down by 1 when they decline, stall or "
      "forward to that person. At +3, people ask again if you've given the worse answer. At −3, "
      "they take a refusal or a stall as a yes, and send your forwards back."
    </p>
  }
}
