// The office, with its front wall taken off.
import ../mail/people { Person, colleagues }
import ../story/news { Prop }
import ../story/scene { Scene }
import ./figures { Figure }
import ./props { PropDrawing }

pub const upstairs = 235
pub const downstairs = 400

// Where each person's mail lands. Outsiders share the mailbox in the street.
pub table spot(person: Person) -> (Int, Int) {
  :odile   => (140, upstairs)
  :you     => (300, upstairs)
  :bernard => (460, upstairs)
  :noor    => (610, upstairs)
  :rex     => (175, downstairs)
  :kit     => (325, downstairs)
  :gus     => (475, downstairs)
  :wen     => (615, downstairs)
  else     => (32, downstairs + 20)
}

// The children are drawn on top.
pub view Building(scene: Scene, children: view()) {
  moods = scene.moods.map((person, mood) => " {person.label} looks {mood.label.lower_ascii()}.")
  label =
    "The office, with seven colleagues and your empty desk. {scene.description()}{moods.join("")}"

  <svg class="building" viewBox="0 0 760 440" role="img" aria-label={label}>
    <Street/>
    <g stroke="#20303a" stroke-width="2" stroke-linejoin="round" stroke-linecap="round">
      <Walls/>
      <RoofSign is_rebranded={scene.props.has(:new_sign)}/>
      <CoffeeCorner has_machine={not scene.props.has(:no_coffee)}/>
      <Server/>
      for person in colleagues() key person { <Workplace person={person} scene={scene}/> }
      <YourDesk scene={scene}/>
      for prop in Prop.all {
        if scene.props.has(prop) { <PropDrawing prop={prop} committees={scene.committees}/> }
      }
      children()
    </g>
  </svg>
}

view Street() {
  <rect width="760" height="440" fill="#c9e6ec"/>
  <path
    d="M20 60a16 16 0 0 1 24-18 20 20 0 0 1 36 2 11 11 0 0 1 4 16zM560 36a12 12 0 0 1 20-12 15 15 0 0 1 28 2 8 8 0 0 1 4 10z"
    fill="white"
  />
  <path d="M0 400V210h34v-40h40v230zM725 400V150h35v250z" fill="#aed3dc"/>
  <rect y="400" width="760" height="40" fill="#8e9a9c"/>
  <g stroke="#20303a" stroke-width="2" stroke-linejoin="round">
    <path d="M0 400h760M22 400v-12M42 400v-12" fill="none"/>
    <path d="M16 390v-32a16 16 0 0 1 32 0v32z" fill="#3f76b5"/>
    <path d="M23 360h18" stroke-width="4"/>
  </g>
}

view Walls() {
  <rect x="62" y="78" width="676" height="322" fill="#c9704f"/>
  <rect x="72" y="88" width="656" height="147" fill="#fdf1d6"/>
  <rect x="72" y="247" width="656" height="153" fill="#e6efdc"/>
  <rect x="54" y="70" width="692" height="11" fill="#8c4a36"/>
  for x in [112, 432, 582] { <WallWindow x={x} y={100}/> }
  for x in [147, 297, 447, 587] { <WallWindow x={x} y={261}/> }
  <rect x="80" y="318" width="42" height="82" fill="#a8794f"/>
  <circle cx="114" cy="362" r="2" fill="#ffd666"/>
  <rect x="278" y="100" width="44" height="42" rx="2" fill="white"/>
  <rect x="278" y="100" width="44" height="12" rx="2" fill="#bb372c"/>
  <text x="300" y="135" font-size="20">"19"</text>
}

view WallWindow(x: Int, y: Int) {
  <g transform="translate({x} {y})" stroke="#b9c4bd">
    <rect width="56" height="34" fill="#dcf0f4"/>
    <path d="M28 0v34"/>
  </g>
}

view RoofSign(is_rebranded: Bool) {
  <path d="M190 70V56M380 70V56"/>
  if is_rebranded {
    <rect x="160" y="14" width="250" height="42" rx="21" fill="#ff7ad9"/>
    <text x="292" y="46" font-size="30" font-style="italic" letter-spacing="14">"CLYP"</text>
  } else {
    <rect x="160" y="20" width="250" height="36" rx="4" fill="#fffaef"/>
    <text x="285" y="45" font-size="19">"TOLLIVER CLIP CO."</text>
  }
}

view CoffeeCorner(has_machine: Bool) {
  <rect x="672" y="200" width="48" height="35" fill="#d9b98a"/>
  if has_machine {
    <path d="M680 200v-40h32v40h-8v-24h-16v24z" fill="#bb372c"/>
    <rect x="691" y="189" width="10" height="11" fill="white"/>
  } else {
    <path d="M680 200v-40h32v40" fill="none" stroke-dasharray="3 5"/>
  }
}

view Server() {
  <rect x="680" y="326" width="40" height="74" rx="3" fill="#4a5863"/>
  for y in [340, 356, 372, 388] {
    <path d="M698 {y}h15" stroke="#9fb0ba"/>
    <circle cx="689" cy={y} r="2.5" fill="#7fe0a0" stroke="none"/>
  }
}

view Workplace(person: Person, scene: Scene) {
  (has_chair, is_asleep) = (not scene.props.has(:no_chairs), scene.props.has(:no_coffee))
  (x, floor) = spot(person)

  <g transform="translate({x} {floor})">
    if has_chair {
      <rect x="-31" y="-68" width="46" height="40" rx="9" fill="#55666f"/>
    }
    <g transform="translate(-8 {if has_chair { -76 } else { -46 }})">
      <Figure person={person} mood={scene.moods.get(person)} is_asleep={is_asleep}/>
    </g>
    if is_asleep {
      <text class="bobbing" x="24" y="-72" font-size="14">"zZ"</text>
    }
    <DeskFront name={person.label}/>
    <path d="M16-36l5-22h24l-5 22z" fill="#dfe3e0"/>
  </g>
}

view DeskFront(name: Str) {
  <rect x="-42" y="-31" width="84" height="31" fill="#d9b98a"/>
  <rect x="-47" y="-36" width="94" height="6" rx="2" fill="#a8794f"/>
  <text y="-10" font-size="14">{name}</text>
}

// Each message that reaches you adds a sheet to the pile.
view YourDesk(scene: Scene) {
  (x, floor) = spot(:you)

  <g transform="translate({x} {floor})">
    if not scene.props.has(:no_chairs) { <YourChair/> }
    <DeskFront name="You"/>
    for sheet in 0..scene.inbox {
      <rect
        class="sheet"
        x={17 + sheet * 7 % 5}
        y={-39 - sheet * 2}
        width="26"
        height="3"
        fill="white"
        stroke-width="0.8"
      />
    }
  </g>
}

view YourChair() {
  <g transform="translate(-14 0)">
    <g class="spinning">
      <path d="M0-36v-14" stroke-width="5"/>
      <rect x="-21" y="-88" width="42" height="40" rx="11" fill="#bb372c"/>
      <path d="M-27-38v-16h7M27-38v-16h-7" fill="none" stroke-width="3"/>
    </g>
  </g>
}
