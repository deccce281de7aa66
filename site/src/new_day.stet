// The dialog for starting a day.
import widgets/dialog
import ./game { Deal }
import ./saved_game
import ./summary

pub view NewDay(on.close) {
  fn start(deal: Deal) {
    on.close()
    saved_game.start(deal)
  }

  <dialog.Dialog aria-label="Start a day" on.close={on.close()}>
    <div class="stack">
      <h2>"Start a day"</h2>
      <p>
        "This game is {summary.deal_name(saved_game.deal)}. Everyone gets the same letters and groups on the same date."
      </p>
      if saved_game.is_under_way {
        <p class="alert warning">"The day that you're playing will be lost."</p>
      }
      <button on.click={start(saved_game.todays_deal())}>"Play today's date"</button>
      <button on.click={start(:practice(u16(1 + Random.below(9999))))}>
        "Play a random practice day"
      </button>
      <button on.click={start(saved_game.deal)}>"Start this one over"</button>
      <button class="ghost" autofocus on.click={on.close()}>"Cancel"</button>
    </div>
  </dialog.Dialog>
}
