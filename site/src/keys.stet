// Playing from the keyboard.
import browser
import widgets/shortcuts { Command }
import ./card
import ./hour
import ./picker
import ./saved_game

pub type Shortcut = next_card | previous_card | remove_last | clear | undo | next_hour

pub const commands: List<Command<Shortcut>> = [
  Command { id: :remove_last, label: "Put the last bike back", keys: "backspace" },
  Command { id: :clear, label: "Put them all back", keys: "escape" },
  Command { id: :next_card, label: "Next group, or the van", keys: "down" },
  Command { id: :previous_card, label: "Previous group", keys: "up" },
  Command { id: :undo, label: "Undo", keys: "mod+z" },
  Command { id: :next_hour, label: "Next hour", keys: "mod+enter" },
]

// The id of the element that hears the keys.
pub const page_id = "game"

var listener = shortcuts.Listener()

// What a click in a card left the focus on, for as long as it stays there. The player was choosing
// bikes, and not a button for Enter to press.
var clicked: Element? = none

// A button that's pressed by a key is clicked too, but with a count of 0.
pub fn note_click(event: PointerEvent) {
  if event.click_count > 0 { @clicked = document.active_element }
}

// Coming back from another window gives the same element the focus again, which changes nothing.
pub fn note_focus() {
  if document.active_element != @clicked { @clicked = none }
}

pub fn press(event: KeyEvent) {
  if @listener.press(event, commands) is some(shortcut) {
    // An hour can't be taken back, so holding the keys down ends only one.
    if shortcut == :next_hour and event.repeat { return }
    run(shortcut)
  } else if event.key == "Enter" and (event.target_is_self or @clicked is not none) {
    event.prevent_default()
    card.send_draft()
  } else {
    card.add_letter(typed_letter(event) else return)
    event.prevent_default()
  }

  // Enter should now send these bikes off, and not press whichever button was clicked last. While
  // trips are rolling there's nothing to send, and that button is likely to be Next hour.
  if hour.is_rolling { Window.focus(page_id) } else { picker.focus_send_button() }
}

fn run(shortcut: Shortcut) {
  match shortcut {
    :next_card => card.step_choice(1)
    :previous_card => card.step_choice(-1)
    :remove_last => card.remove_last()
    :clear => card.clear()
    :undo => saved_game.undo()
    :next_hour => hour.end()
  }
}

fn typed_letter(event: KeyEvent) -> u8? {
  if event.ctrl or event.meta or event.alt { return none }
  [letter] = event.key.upper_ascii().bytes else return none
  if letter is 'A'..='Z' { letter } else { none }
}
