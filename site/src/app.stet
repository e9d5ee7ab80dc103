// Back on the Nineteenth: set five mail rules, go on vacation, and read what they did.
import widgets/toasts { ToastList }
import ./game
import ./screens/back { Back }
import ./screens/beach { Beach }
import ./screens/desk { Desk }

view Page() {
  <div class="light">
    match game.trip.place() {
      :desk => <Desk/>
      :beach => <Beach key={game.trip.today()} day={game.trip.today()}/>
      :back => <Back/>
    }
    if game.next_day.running { <div class="dawn"></div> }
    <ToastList/>
  </div>
}
