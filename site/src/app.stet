import widgets/toasts
import ./desk { Desk }
import ./game
import ./keys
import ./map { TownMap }
import ./masthead { Masthead }
import ./state

// No other handler makes a move or takes one back, including any that's added later.
claim never uses state.play except [state.send_draft, state.hint, state.end_hour]
claim never uses game.Game.play except [state.play]
claim never uses game.Game.undo except [state.undo]

view Page() {
  <main id={keys.page_id} class="game" on.keydown={keys.press(event)}>
    <div class="stage">
      <Masthead/>
      <TownMap/>
    </div>
    <Desk/>
    <toasts.ToastList/>
  </main>
}
