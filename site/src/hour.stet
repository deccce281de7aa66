// Ending an hour, and playing out its trips on the map.
import ./card
import ./day { Day }
import ./notices
import ./obstacles
import ./saved_game
import ./state

const rolling_ms = 2600.0

// The hour that's being played out, as it stood just before it ended.
pub var ending: Day? = none

// How far its trips have gone, from 0 to 1.
pub var progress = 0.0

pub live is_rolling = @ending is not none

// Even an hour with nothing to watch takes a moment to end, so that a double click ends only one.
pub action end() {
  skip if running

  if state.day.is_over() { return }
  if card.chosen is some(unsent) and obstacles.first(state.day, unsent) is none {
    card.complain("Before the hour ends, send these bikes off or put them back.")
    return
  }

  this_hour = copy state.day
  if not saved_game.play(:next_hour) { return }
  @ending = this_hour
  if state.day.fleet.trips.is_empty() or Window.matches_media("(prefers-reduced-motion: reduce)") {
    await sleep(500ms)
  } else {
    await roll()
  }

  (@ending, @progress) = (none, 0.0)
  state.forget_plans()
  notices.announce()
}

fn roll() {
  began = await Window.next_frame()
  while @progress < 1.0 {
    now = await Window.next_frame()
    @progress = min((now - began) / rolling_ms, 1.0)
  }
}

pub fn stop_rolling() {
  end.stop()
  (@ending, @progress) = (none, 0.0)
}
