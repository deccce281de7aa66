import widgets/toasts
import ./bell
import ./card
import ./desk { Desk }
import ./game
import ./hints
import ./keys
import ./map { TownMap }
import ./masthead { Masthead }
import ./state

// No other handler makes a move or takes one back, including any that's added later.
claim never uses state.play except [card.send_draft, hints.take_hint, state.end_hour]
claim never uses hints.take_hint except [hints.hint, hints.suggest_load]
claim never uses game.Game.play except [state.play]
claim never uses game.Game.undo except [state.undo]

// Nor does one write to the saved game by another way. The bell's setting has a slot of its own.
claim never uses state.change_game except [state.play, state.undo, state.start]
claim never uses Storage.set except [state.change_game, bell.toggle]

view Page() {
  <main
    id={keys.page_id}
    class="game"
    on.keydown={keys.press(event)}
    on.focusin={keys.note_focus()}
  >
    <div class="stage">
      <Masthead/>
      <TownMap/>
    </div>
    <Desk/>
    <toasts.ToastList/>
  </main>
}
