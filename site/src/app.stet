// Back on the Nineteenth: set five mail rules, go on vacation, and read what they did.
import widgets/toasts { ToastList }
import ./screens/desk { Desk }

view Page() {
  <div class="light">
    <Desk/>
    <ToastList/>
  </div>
}
