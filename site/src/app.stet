// Back on the Nineteenth: set five mail rules, go on vacation, and read what they did.
import widgets/dialog { ConfirmDialog }
import widgets/toasts { ToastList }
import ./game
import ./screens/back { Back }
import ./screens/beach { Beach }
import ./screens/desk { Desk }
import ./ui/restart { RestartDialog }

// A week is never thrown away without asking, and there's no other way to save.
claim before game.save(choice, _) {
  if choice is :start_over | :replay_year {
    dialog.confirm returned true or restart.ask returned some(choice)
  }
}

claim never uses Storage.set except [game.save]

view Page() {
  <div class="light">
    match game.trip.place() {
      :desk => <Desk key={game.is_second_year}/>
      :beach => <Beach key={(game.is_second_year, game.trip.today())} day={game.trip.today()}/>
      :back => <Back key={game.is_second_year}/>
    }
    if game.next_day.running or game.next_july.running { <div class="dawn"></div> }
    <ConfirmDialog/>
    <RestartDialog/>
    <ToastList/>
  </div>
}
