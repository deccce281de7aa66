// What the desk shows at closing time.
import icons { Icon }
import widgets/toasts
import ./logbook { Logbook }
import ./new_day { NewDay }
import ./saved_game
import ./state
import ./summary

pub view Report() {
  var is_reading_log = false
  var is_choosing_day = false
  live stars = state.score.stars()

  <section class="report">
    <p class="stars" role="img" aria-label="{@stars} of 3 stars">{summary.stars(@stars)}</p>
    <h2 tabindex="-1" autofocus>{summary.headline(@stars)}</h2>
    <dl>
      <div><dt>"Riders who walked"</dt><dd>"{state.score.walked}"</dd></div>
      if summary.best_ride(state.day) is some((word, fare)) {
        <div><dt>"Best word"</dt><dd>"{word}, for ${fare}"</dd></div>
      }
      <div><dt>"Vowels at the harbor"</dt><dd>{summary.harbor_vowels(state.day)}</dd></div>
      <div><dt>"Left at the summit"</dt><dd>{summary.summit_leftovers(state.day)}</dd></div>
    </dl>
    <button class="primary" on.click={@is_choosing_day = true}>
      <Icon name={icons.sunrise}/>"Play another day"
    </button>
    <button on.click={@is_reading_log = true}>
      <Icon name={icons.book_open}/>"See every group's word"
    </button>
    <button on.click={await copy_result()}>
      <Icon name={icons.clipboard_copy}/>"Copy my result"
    </button>
  </section>
  if @is_reading_log { <Logbook on.close={@is_reading_log = false}/> }
  if @is_choosing_day { <NewDay on.close={@is_choosing_day = false}/> }
}

fn copy_result() {
  if await Clipboard.write(summary.to_share(saved_game.deal, state.day)) {
    toasts.show("Copied.", kind: :success)
  } else {
    toasts.show("This browser wouldn't copy it.", kind: :error)
  }
}
