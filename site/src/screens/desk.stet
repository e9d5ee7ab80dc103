// The morning that you leave, when you can change as many rules as you like.
import icons { Icon }
import extra/sortable { Sortable }
import ../art/building { Building }
import ../game
import ../mail/rules { Incoming, Position, first_match }
import ../story/review { promotion_merit }
import ../ui/directory { Directory }
import ../ui/parts { DesktopWindow, Highlighted, MenuBar }
import ../ui/rule_card { RuleCard, condition }
import ../ui/rule_editor { EditButton, RuleEditor }
import ../ui/stamps { Stamped, stamp_by }
import ../vacation { Change }

pub view Desk() {
  live scene = game.year.scene([])

  <div class="desktop">
    <MenuBar time="Monday 12 July, 8:55"/>
    <main>
      <div class="column">
        <hgroup class="early">
          <h1 tabindex="-1" autofocus>"Back on the " <em>"Nineteenth"</em></h1>
          <p>
            if game.is_second_year {
              "It's next July, and you're off again. "
              "The promotion is still going, and your colleagues remember everything."
            } else {
              "You're off for a week, and five mail rules will answer for you. "
              "Your colleagues will think that you meant every word. There's a promotion going."
            }
          </p>
        </hgroup>
        if game.year.memo() is some(memo) {
          <DesktopWindow title="Memo: why we're all in our old jobs" class="early">
            <p class="memo">{memo}</p>
          </DesktopWindow>
        }
        <div class="leaving">
          <label>
            "Your name"
            <input
              maxlength="20"
              placeholder={game.usual_name}
              value={if game.is_second_year { game.name } else { game.typed_name }}
              disabled={game.is_second_year}
              on.input={game.set_name(value)}
            />
          </label>
          <button class="big" on.click={game.next_day()}>
            "Leave for the beach" <Icon name={icons.tree_palm}/>
          </button>
        </div>
        <DesktopWindow title="The office" class="early">
          <Building scene={@scene}></Building>
          if game.is_second_year { <p class="hint">{@scene.description()}</p> }
        </DesktopWindow>
        <DesktopWindow title="Who's who" class="late"><Directory/></DesktopWindow>
      </div>
      <div class="column">
        <RuleWindow/>
        <DesktopWindow title="Last week's mail, as these rules would handle it">
          <ul class="samples">
            for at, letter in game.year.last_week() key at { <Sample letter={letter}/> }
          </ul>
        </DesktopWindow>
        <StickyNotes/>
      </div>
    </main>
  </div>
}

view RuleWindow() {
  // Rules have no names of their own, so these follow them around as they're dragged.
  var row_ids: List<Position> = [0, 1, 2, 3, 4]
  var editing: Position? = none

  fn position_of(id: Position) -> Position { @row_ids.find(id) else panic("every row is listed") }

  fn reorder(move: sortable.Move<Position>) {
    from = position_of(move.id)
    rule = game.rules[from]
    move.apply(edit @row_ids, id => id)
    _ = game.change_rule(rule, Change { from, to: position_of(move.id), rule })
  }

  <DesktopWindow title="Mail rules" class="early">
    <p class="hint">"The first rule that matches a message handles it. Drag them into order."</p>
    <Sortable
      class="rules"
      items={@row_ids}
      id={id => id}
      name={id => condition(game.rules[position_of(id)])}
      label="Your five rules"
      on.move={reorder(value)}
    >
      view row(id) {
        position = position_of(id)
        <RuleCard rules={game.rules} position={position}>
          <EditButton position={position} on.click={@editing = position}/>
        </RuleCard>
      }
    </Sortable>
    if @editing is some(position) {
      <RuleEditor position={position} on.close={@editing = none}/>
    }
  </DesktopWindow>
}

view StickyNotes() {
  <ul class="notes" aria-label="Notes to self">
    <li>"From the beach I can read one thread and change one rule a day."</li>
    <li>"Stall, and they ask again tomorrow, twice. No rule, and they use their own judgment."</li>
    <li>"Odile scores each report she gets. An offer takes {promotion_merit} points."</li>
  </ul>
}

view Sample(letter: Incoming) {
  stamp = stamp_by(game.rules, first_match(game.rules, letter))
  words = stamp.rule?.words else []

  <li>
    <p>
      <b>"{letter.from.label}: " <Highlighted text={letter.subject} words={words}/></b>
      <Highlighted text={letter.body} words={words}/>
    </p>
    <Stamped stamp={stamp}/>
  </li>
}
