// The dispatcher's desk, beside the map: the time and the score, the work to do, and the button
// that ends the hour.
import icons { Icon }
import ./card
import ./enter
import ./groups { WaitingGroups }
import ./help { Prompt }
import ./hour
import ./notices { Notices }
import ./outlook_panel { OutlookPanel }
import ./report { Report }
import ./saved_game
import ./schedule { closing_hour }
import ./score { star_percents }
import ./state
import ./van { VanCard }
import ./wording

pub view Desk() {
  <aside class="desk" aria-label="Dispatcher's desk">
    <Scoreboard/>
    <Notices/>
    <div class="work" inert={hour.is_rolling}>
      if state.day.is_over() {
        <Report/>
      } else {
        <Prompt/>
        <WaitingGroups/>
        <VanCard/>
      }
    </div>
    if not state.day.is_over() {
      <OutlookPanel/>
      <HourControls/>
    }
  </aside>
}

view Scoreboard() {
  live score = state.score

  <header>
    <dl>
      <div><dt>"Time"</dt><dd id="time">{wording.clock(state.day.hour)}</dd></div>
      <div>
        <dt>"Riders carried"</dt>
        <dd id="carried">"{@score.carried}" <small>" of {@score.riders}"</small></dd>
      </div>
      <div><dt>"Fares"</dt><dd id="fares">"${@score.fares.with_commas()}"</dd></div>
    </dl>
    <div class="meter" role="img" aria-label="{@score.stars()} of 3 stars">
      <span class="carried" style.width="{@score.carried * 100 / @score.riders}%"></span>
      <span class="walked" style.width="{@score.walked * 100 / @score.riders}%"></span>
      for percent in star_percents {
        <span
          class="goal"
          class.reached={@score.carried >= @score.goal(percent)}
          style.left="{percent}%"
        >
          "★{@score.goal(percent)}"
        </span>
      }
    </div>
  </header>
}

// The hour doesn't end while a trip is ready and unsent. Its card then says so.
fn end_hour() {
  hour.end()
  enter.focus_send_button()
}

view HourControls() {
  live leaving =
    state.day.waiting().count(id => state.day.is_last_chance(state.day.groups[id].request))

  <footer>
    <button class="ghost" disabled={not saved_game.can_undo} on.click={saved_game.undo()}>
      <Icon name={icons.undo_2}/>"Undo"
    </button>
    <small id="leaving">
      if @leaving > 0 { "{@leaving.with_noun("group", "groups")} will walk" }
    </small>
    <button class.primary={card.draft is none} aria-busy={hour.is_rolling} on.click={end_hour()}>
      if state.day.hour + 1 == closing_hour { "Close for the day" } else { "Next hour" }
    </button>
  </footer>
}
