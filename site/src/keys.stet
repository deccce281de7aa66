// Playing from the keyboard.
import widgets/shortcuts { Command }
import ./card
import ./enter
import ./hour
import ./saved_game

pub type Shortcut = next_card | previous_card | remove_last | clear | undo | next_hour

pub const commands: List<Command<Shortcut>> = [
  Command { id: :remove_last, label: "Put the last bike back", keys: "backspace" },
  Command { id: :clear, label: "Put them all back", keys: "escape" },
  Command { id: :next_card, label: "Next group, or the van", keys: "down" },
  Command { id: :previous_card, label: "Previous group", keys: "up" },
  Command { id: :undo, label: "Undo", keys: "mod+z" },
  Command { id: :next_hour, label: "Next hour", keys: "mod+enter" },
]

var listener = shortcuts.Listener()

pub fn press(event: KeyEvent) {
  if @listener.press(event, commands) is some(shortcut) {
    // An hour can't be taken back, so holding the keys down ends only one.
    if shortcut == :next_hour and event.repeat { return }
    run(shortcut)
  } else if enter.should_send(event) {
    event.prevent_default()
    card.send_draft()
  } else {
    card.add_letter(typed_letter(event) else return)
    event.prevent_default()
  }

  enter.follow_key()
}

fn run(shortcut: Shortcut) {
  match shortcut {
    :next_card => card.step_choice(1)
    :previous_card => card.step_choice(-1)
    :remove_last => card.remove_last()
    :clear => card.clear()
    :undo => saved_game.undo()
    :next_hour => hour.end()
  }
}

fn typed_letter(event: KeyEvent) -> u8? {
  if event.ctrl or event.meta or event.alt { return none }
  [letter] = event.key.upper_ascii().bytes else return none
  if letter is 'A'..='Z' { letter } else { none }
}
