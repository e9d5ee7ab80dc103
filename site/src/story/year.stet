// Which July it is. All that the second has from the first is worked out from the first one's mail.
import ../mail/message { Message }
import ../mail/people { Person }
import ../mail/promises { inbox_of }
import ../mail/rules { Incoming }
import ../mail/week { Day }
import ./goodwill { Goodwill, Mood, keeps_count, mood_at, tally }
import ./handover
import ./plots
import ./scene { Scene, scene_after }
import ./script { Plot }

pub type Year = first | second(last_year: List<Message>)

pub fn Year.plots(self) -> List<Plot> {
  match self {
    :first => plots.first_july
    :second(last_year) => plots.next_july(scene_after(last_year).props)
  }
}

pub fn Year.last_week(self) -> [Incoming] {
  if self is :first { handover.last_week } else { handover.last_week_next_july }
}

pub fn Year.note_on(self, person: Person) -> Str {
  if self is :first { handover.note_on(person) } else { handover.note_next_july(person) }
}

pub fn Year.memo(self) -> Str? {
  :second(last_year) = self else return none
  endings = last_year.filter_map(it => if it.kind is :ending(ending) { ending } else { none })
  handover.memo(try endings.last())
}

// The office once `mail` has been sent this year. Only your desk was cleared in between.
pub fn Year.scene(self, mail: [Message]) -> Scene {
  :second(last_year) = self else return scene_after(mail)
  var scene = scene_after(mail, from: Scene { ..scene_after(last_year), inbox: 0 })
  for person in Person.all {
    if @mood(person, mail) is some(mood) { scene.moods[person] = mood }
  }

  scene
}

// A person's count once `mail` has been sent this year. The office acts on this, and the page
// shows it. It's none in the first year, when it has no effects.
pub fn Year.goodwill(self, person: Person, mail: [Message]) -> Goodwill? {
  claim (result is not none) == (self is :second(_) and keeps_count(person))
  claim if result is some(count) and self is :second(earlier) {
    count == tally(tally(0, inbox_of(earlier, person)), inbox_of(mail, person))
  }

  :second(last_year) = self else return none
  if not keeps_count(person) { return none }
  goodwill.count(person, mail, from: goodwill.count(person, last_year))
}

pub fn Year.mood(self, person: Person, mail: [Message]) -> Mood? {
  mood_at(try @goodwill(person, mail))
}

// The mood of whoever got this message, just before it arrived.
pub fn Year.mood_for(self, mail: [Message], id: Size) -> Mood? { @mood(mail[id].to, mail[..id]) }

// The count of whoever got this message, before and after it, unless those are the same.
pub fn Year.shift(self, mail: [Message], id: Size) -> (Goodwill, Goodwill)? {
  spec had = @goodwill(mail[id].to, mail[..id])
  spec has = @goodwill(mail[id].to, mail[..id + 1])
  claim if result is some((from, to)) {
    from != to and had == from and has == to
  } else {
    had == has
  }

  before = try @goodwill(mail[id].to, mail[..id])
  after = try @goodwill(mail[id].to, mail[..id + 1])
  if before == after { none } else { (before, after) }
}

// Whether nothing can be put off from this day. In the second year, every plot has to be reported
// before Odile decides. The first year has no such day.
pub fn Year.must_finish_on(self, day: Size) -> Bool {
  self is :second(_) and day >= Int(Day.sunday)
}
