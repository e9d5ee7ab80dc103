// Back on the Nineteenth: set five mail rules, go on vacation, and read what they did.
import widgets/dialog { ConfirmDialog }
import widgets/toasts { ToastList }
import ./game
import ./screens/back { Back }
import ./screens/beach { Beach }
import ./screens/desk { Desk }

// A week is never thrown away without asking.
claim before game.start_over() { dialog.confirm returned true }

view Page() {
  <div class="light">
    match game.trip.place() {
      :desk => <Desk/>
      :beach => <Beach key={game.trip.today()} day={game.trip.today()}/>
      :back => <Back/>
    }
    if game.next_day.running { <div class="dawn"></div> }
    <ConfirmDialog/>
    <ToastList/>
  </div>
}
