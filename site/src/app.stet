import widgets/toasts
import ./desk { Desk }
import ./keys
import ./map { TownMap }

view Page() {
  <main class="game" on.keydown={keys.press(event)}>
    <div class="stage"><TownMap/></div>
    <Desk/>
    <toasts.ToastList/>
  </main>
}
