import widgets/toasts
import ./bell
import ./card
import ./desk { Desk }
import ./enter
import ./game
import ./hints
import ./hour
import ./keys
import ./map { TownMap }
import ./masthead { Masthead }
import ./saved_game

// No other handler makes a move or takes one back, including any that's added later.
claim never uses saved_game.play except [card.send_draft, hints.take_hint, hour.end]
claim never uses hints.take_hint except [hints.hint, hints.suggest_load]
claim never uses game.Game.play except [saved_game.play]
claim never uses game.Game.undo except [saved_game.undo]

// Nor does one write to the saved game by another way. The bell's setting has a slot of its own.
claim never uses saved_game.change_game except [saved_game.play, saved_game.undo, saved_game.start]
claim never uses Storage.set except [saved_game.change_game, bell.toggle]

view Page() {
  <main
    id={enter.page_id}
    class="game"
    on.keydown={keys.press(event)}
    on.focusin={enter.note_focus()}
  >
    <div class="stage">
      <Masthead/>
      <TownMap/>
    </div>
    <Desk/>
    <toasts.ToastList/>
  </main>
}
