// What the office looks like after some mail has been sent.
import ../mail/message { Message }
import ../mail/people { Person }
import ./goodwill { Mood }
import ./news { Prop }

// `props` are in the order that they turned up.
pub data Scene {
  props: List<Prop> = [],
  committees: Int = 0,
  inbox: Int = 0,
  moods: Map<Person, Mood> = Map(),
}

pub fn scene_after(mail: [Message], from: Scene = Scene {}) -> Scene {
  var scene = from
  for message in mail {
    if message.to == :you { scene.inbox += 1 }
    :report(news) = message.kind else continue
    if news.prop == :committee { scene.committees += 1 }
    if news.prop is some(prop) and not scene.props.has(prop) { scene.props.push(prop) }
    scene.props.retain(prop => news.clears != prop)
  }

  scene
}

pub fn Scene.description(self) -> Text {
  sightings = @props.map(prop => match prop {
    :committee if @committees > 1 => "{@committees} committees"
    else => "{prop.sighting}"
  })

  if sightings.is_empty() { "Nothing unusual so far." } else { "Spotted: {sightings.join(", ")}." }
}
