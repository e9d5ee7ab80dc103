// The things that your decisions leave lying around the office. Each has a place of its own.
import ../story/news { Prop }

pub view PropDrawing(prop: Prop, committees: Int) {
  <g class="prop" data-prop={prop.name}>
    match prop {
      :chairs => <ChairHeap/>
      :yacht => <Postcard/>
      :spaghetti => <Vat/>
      :hive => <Hive/>
      :swarm => <Bees x={455} y={150} count={16}/>
      :fire => <Fire/>
      :statue => <Statue/>
      :poster => <MagazineCover/>
      :alpaca => <Alpaca/>
      :border => <Border/>
      :picket => <PicketLine/>
      :pond => <Pond/>
      :party => <MirrorBall/>
      :committee => <Committee count={committees}/>
      :ball_pit => <BallPit/>
      :cutout => <Cutout/>
      :goose => <Goose/>
      :slide => <Slide/>
      :dinosaur => <Dinosaur/>
      :airship => <Airship/>

      // These change the building itself.
      :no_chairs | :new_sign | :no_coffee => {}
    }
  </g>
}

// They're stacked in the doorway, and the rest are on the roof.
view ChairHeap() {
  for at in 0..10 {
    <Chair x={86 + at % 2 * 30} y={384 - at / 2 * 29} number={at}/>
  }
  for at in 0..3 { <Chair x={76 + at * 30} y={54} number={at}/> }
  for at in 0..2 { <Chair x={90 + at * 30} y={25} number={at + 3}/> }
}

view Chair(x: Int, y: Int, number: Int) {
  <g transform="translate({x} {y}) rotate({number * 13 % 30 - 15})" stroke-width="1.5">
    <path d="M-10 4v11M10 4v11M-8-6v5M8-6v5" stroke-width="2.5"/>
    <g fill={if number % 3 == 0 { "#f2a93b" } else { "#d9564a" }}>
      <rect x="-10" y="-17" width="20" height="12" rx="3"/>
      <rect x="-13" y="-1" width="26" height="6" rx="2"/>
    </g>
  </g>
}

view Postcard() {
  <g transform="translate(192 99) rotate(-5)" stroke-width="1.5">
    <rect width="58" height="40" fill="#bfe6f2"/>
    <path d="M0 30h58v10H0z" fill="#3b9ea5"/>
    <path d="M11 26h37l-7 8H16zM28 23V5l14 18zM25 23V10l-9 13z" fill="white"/>
    <circle cx="29" r="2.5" fill="#bb372c"/>
  </g>
}

view Vat() {
  <g transform="translate(400 400)">
    <path d="M-22-44q2-18 13-12 5-13 15-3 14-5 16 15z" fill="#ffe08a"/>
    <rect x="-24" y="-44" width="48" height="44" rx="4" fill="#aab4b8"/>
    <path
      d="M-15-46q-7 12 0 18t-3 16M0-48q7 10 0 17t4 12M14-46q7 14 0 22t7 20"
      fill="none"
      stroke="#f5c84c"
      stroke-width="3"
    />
  </g>
}

view Hive() {
  <g transform="translate(480 70)">
    <path d="M-22 0q-2-40 22-40T22 0z" fill="#f2b632"/>
    <path d="M-21-12h42M-18-25h36"/>
    <path d="M-5 0v-4a5 5 0 0 1 10 0v4z" fill="#20303a"/>
    for x in [32, 50] {
      <rect x={x} y="-16" width="14" height="16" rx="3" fill="#e8941a"/>
      <path d="M{x + 1}-17h12" stroke-width="4"/>
    }
  </g>
  <Bees x={490} y={26} count={3}/>
}

view Bees(x: Int, y: Int, count: Size) {
  for at in 0..count {
    <g
      transform="translate({x - 48 + at * 37 % 100} {y - 16 + at * at * 13 % 62 * min(count, 16) / 20})"
      stroke-width="1"
    >
      <g class="buzzing" style.animation-delay="{at * -130}ms">
        <ellipse cy="-4" rx="3" ry="3.5" fill="white"/>
        <ellipse rx="5.5" ry="3.5" fill="#ffd23f"/>
        <path d="M-1.5-3v6M2-3v6" stroke-width="1.6"/>
      </g>
    </g>
  }
}

view Fire() {
  <g transform="translate(700 328)">
    <g class="flickering">
      <path
        d="M-19 0q-12-22 2-38 0 10 6 12-3-24 14-38-2 20 9 28 4-4 4-11 16 24 3 47z"
        fill="#f0662b"
      />
      <path d="M-9 0q-6-14 9-30 0 10 7 14 6 8 2 16z" fill="#ffd666" stroke="none"/>
    </g>
  </g>
}

view Statue() {
  clip = "M7-88v44a7 7 0 0 1-14 0v-56a11 11 0 0 1 22 0v64a15 15 0 0 1-30 0v-52"

  <g transform="translate(382 235)">
    <path d={clip} fill="none" stroke-width="8"/>
    <path d={clip} fill="none" stroke="#f2b632" stroke-width="4"/>
    <rect x="-21" y="-18" width="42" height="18" fill="#ece9e4"/>
  </g>
}

// Nobody has seen you, so the picture is of your chair.
view MagazineCover() {
  <g transform="translate(226 253) rotate(3)" stroke-width="1.5">
    <rect width="50" height="56" fill="#ffd666"/>
    <text x="25" y="14" font-size="11">"GENIUS"</text>
    <rect x="15" y="20" width="20" height="20" rx="6" fill="#bb372c"/>
    <path d="M12 42h26M25 42v8m-8 1h16"/>
  </g>
}

view Alpaca() {
  <g transform="translate(252 400)" fill="#fffaef">
    <path d="M-19-22V0h7v-22M8-22V0h7v-22"/>
    <path d="M6-74l-2-12 7 7M20-74l2-12-7 7"/>
    <path d="M-22-20q-9-8-3-17 2-10 12-8 8-4 17 0V-68q0-12 9-12t9 12v34q0 14-10 15z"/>
    <ellipse cx="13" cy="-62" rx="5" ry="4" fill="#e8cfae" stroke-width="1.2"/>
    <path d="M9-70v.5M17-70v.5" stroke-width="2.5"/>
    <path d="M13-52l-4 15 4 5 4-5z" fill="#bb372c" stroke-width="1.2"/>
  </g>
}

view Border() {
  <path d="M545 88v312" stroke-width="8" stroke-linecap="butt"/>
  <path
    d="M545 88v312"
    stroke="#ffd23f"
    stroke-width="6"
    stroke-dasharray="10"
    stroke-linecap="butt"
  />
  <path d="M660 70V12"/>
  <rect x="660" y="12" width="52" height="32" fill="#7a3fb0"/>
  <path d="M673 35V22h26v13" fill="none" stroke="white" stroke-width="4"/>
}

view PicketLine() {
  for (x, words) in [(250, "PAY US"), (400, "IN MONEY"), (550, "PLEASE")] key x {
    <g transform="translate({x} 440) rotate({x % 7 - 3})">
      <path d="M0 0v-14" stroke-width="4"/>
      <rect x="-42" y="-36" width="84" height="24" fill="white"/>
      <text y="-19" font-size="14">{words}</text>
    </g>
  }
}

view Pond() {
  <path
    d="M72 235v-17{"q20.5-7 41 0".repeat(16)}v17z"
    fill="#58b4dd"
    fill-opacity="0.55"
    stroke="none"
  />
  for x in [86, 355, 525, 664] {
    <g transform="translate({x} 217)" stroke-width="1.5">
      <g class="bobbing" style.animation-delay="{-x}ms">
        <path d="M11-14l7 2-7 3z" fill="#f0662b"/>
        <path d="M-13-8q8 3 15 0a6.5 6.5 0 1 1 8 1q2 11-10 11t-13-12z" fill="#ffd23f"/>
        <path d="M7-13v.5"/>
      </g>
    </g>
  }
}

view MirrorBall() {
  <g transform="translate(400 282)">
    for (x, hue) in [(-150, 340), (-30, 45), (110, 200)] key x {
      <path d="M0 0L{x} 118h60z" fill="hsl({hue} 90% 62%)" fill-opacity="0.3" stroke="none"/>
    }
    <path d="M0-35v19"/>
    <circle r="17" fill="#dfe6ee"/>
    <path d="M-16-6h32M-16 6h32M0-17q-15 17 0 34 15-17 0-34" fill="none" stroke-width="1"/>
  </g>
}

view Committee(count: Int) {
  <g transform="translate(220 235)">
    <path d="M-14 0l8-32M14 0l-8-32"/>
    <rect x="-27" y="-84" width="54" height="54" rx="3" fill="white"/>
    <path d="M13-68a17 17 0 1 0 4 11l-6 5m6-5 5 6" fill="none" stroke="#7a3fb0" stroke-width="3"/>
    <text y="-52" font-size="15">"{count}"</text>
  </g>
}

// The balls are heaped between the desks, so that the names can still be read.
view BallPit() {
  for at in 0..66 { <Ball x={78 + at * 98 / 10} y={396} number={at}/> }
  for x in [124, 250, 400, 545, 668] {
    for at in 0..7 {
      <Ball x={x - 14 + at % 4 * 9 + at / 4 * 5} y={388 - at / 4 * 8} number={x + at * 2}/>
    }
  }
}

view Ball(x: Int, y: Int, number: Int) {
  <circle cx={x} cy={y} r="5" fill="hsl({number * 137 % 360} 80% 62%)" stroke-width="1"/>
}

// It stands behind your desk, in front of your chair.
view Cutout() {
  <g transform="translate(286 159) rotate(-4)" fill="#d2a565" stroke-width="1.5">
    <path d="M-19 40V22l12-5h14l12 5v19z"/>
    <path d="M-9-16H8l8 9V7l-8 9H-8l-8-9V-7z"/>
    <path d="M-6-3v1M6-4v1" stroke-width="3"/>
    <path d="M-8 5q8 8 16-1M-9 37V25m-4 4 4-4 4 4M9 37V25m-4 4 4-4 4 4" fill="none"/>
    <path d="M-9 13h18v6H-9z" fill="#fff1b8" stroke="none" fill-opacity="0.8"/>
  </g>
}

// She patrols the street outside the door.
view Goose() {
  <g transform="translate(100 436)" stroke-width="1.5">
    <path d="M-5-12V0h6M5-12V0h6" fill="none" stroke="#f0662b" stroke-width="3"/>
    <g class="bobbing">
      <path d="M22-56l13-2-9 5 8 5-12-1z" fill="#f0662b"/>
      <path
        d="M-26-31q14 5 30 2 6-2 5-22 0-9 8-9t7 10q-1 4-6 4 5 35-18 35-20 0-26-20z"
        fill="white"
      />
      <path d="M-12-23q8 7 17-1M14-57l6 2" fill="none"/>
      <path d="M18-52v.5" stroke-width="2.5"/>
    </g>
  </g>
}

// It leaves from Odile's office, and ends at the mailbox.
view Slide() {
  chute = "M72 206q-58 4-58 32 0 18 36 26t-2 30q-36 8-32 26"

  <path d={chute} fill="none" stroke-width="17"/>
  <path d={chute} fill="none" stroke="#f2a93b" stroke-width="13"/>
  <path d={chute} fill="none" stroke="#ffe9a3" stroke-width="3"/>
  <rect x="62" y="180" width="16" height="55" rx="7" fill="#bb372c"/>
}

// It lies in a hole in the road.
view Dinosaur() {
  <g transform="translate(676 421)" stroke-width="1.5">
    <rect x="-72" y="-17" width="148" height="34" rx="14" fill="#6b4a32"/>
    <path
      d="M-34-5q30-10 56 0t46-3M-22-7q-4 8 0 13M-13-9q-4 9 0 17M-4-9q-4 9 0 17M5-9q-3 8 0 14M20-5l-6 10 8 7h-9M-29-3l-3 7h-3"
      fill="none"
      stroke="#fffaef"
      stroke-width="3"
    />
    <path d="M-34-10q-12-5-30 1v8l4 3 3-3 3 3 3-3 5 3-15 6q20 4 27-6z" fill="#fffaef"/>
    <path d="M-43-6v.5" stroke-width="4"/>
  </g>
}

view Airship() {
  <path d="M602 52l-12 18" stroke-width="1.5"/>
  <g transform="translate(602 27)" stroke-width="1.5">
    <g class="bobbing">
      <path d="M30-8l19-11-3 19 3 19-19-11z" fill="#bb372c"/>
      <rect x="-12" y="16" width="24" height="10" rx="3" fill="#fffaef"/>
      <ellipse rx="44" ry="19" fill="#f08fa0"/>
      <text y="6" font-size="17">"REX!"</text>
    </g>
  </g>
}
