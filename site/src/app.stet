import ./desk { Desk }
import ./map { TownMap }
import ./picker
import ./state

view Page() {
  <main class="game" on.keydown={type_key(event)}>
    <div class="stage"><TownMap/></div>
    <Desk/>
  </main>
}

// Typing spells with the bikes at hand, wherever the focus is.
fn type_key(event: KeyEvent) {
  if event.ctrl or event.meta or event.alt or state.draft is none { return }
  match event.key {
    "Backspace" => state.remove_last()
    "Escape" => state.clear()
    else => {
      [letter] = event.key.upper_ascii().bytes else return
      if letter is not 'A'..='Z' { return }
      state.add_letter(letter)
    }
  }

  event.prevent_default()

  // Enter should now send these bikes off, and not press whichever button was clicked last.
  Window.focus(picker.send_button)
}
