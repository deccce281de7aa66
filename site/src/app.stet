import widgets/toasts
import ./desk { Desk }
import ./keys
import ./map { TownMap }
import ./masthead { Masthead }

view Page() {
  <main class="game" on.keydown={keys.press(event)}>
    <div class="stage">
      <Masthead/>
      <TownMap/>
    </div>
    <Desk/>
    <toasts.ToastList/>
  </main>
}
