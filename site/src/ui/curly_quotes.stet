// A MultiSelect splits its text at each separator that isn't in straight double quotes, and has no
// setting for the curly ones that a phone types. So its text is put right just before it looks.
import browser
import ../mail/typing { on_one_line, straighten }

// Goes around a MultiSelect.
pub view CurlyQuotes(children: view()) {
  var pasted: Text? = none

  fn listen(box: HTMLElement) {
    box.on_input(event => straighten_input(event), capture: true)
    box.on_paste(event => straighten_paste(event), capture: true)
  }

  fn straighten_input(event: Event) {
    // An input method types its word again if the text is changed under it.
    if event.as<InputEvent>()?.is_composing == true { return }
    field = event.target?.as<HTMLInputElement>() else return
    if @pasted.take() is some(text) { field.value = text }
    straight = straighten(field.value)
    if straight == field.value { return }
    (start, end) = (field.selection_start, field.selection_end)
    field.value = straight
    field.set_selection_range(start, end)
  }

  // The MultiSelect reads the clipboard, which can't be changed. So it isn't told of such a paste,
  // and gets the text from the input event that follows, as if that had been typed.
  fn straighten_paste(event: ClipboardEvent) {
    field = event.target?.as<HTMLInputElement>() else return
    clipboard = event.clipboard_data else return
    before = String.slice(field.value, 0, field.selection_start else return)
    after = String.slice(field.value, field.selection_end else return, field.value.utf16_size())
    whole = "{before}{clipboard.get_data("text/plain")}{after}"
    if whole.lines().all(line => straighten(line) == line) { return }
    event.stop_propagation()
    @pasted = on_one_line(whole)
    field.value = ""  // A full field would refuse the paste, and send no event.
  }

  <div on.mount={listen(element)}>children()</div>
}
