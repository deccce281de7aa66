// Tabs share one saved game, but a tab doesn't always show its latest state.
import json
import test_tabs { BrowserTab, wait }
import ./game { Game }
import ./playing { next_hour, open_game, ride, scoreboard, text_of }

with test_tabs

// A tab that's frozen, or in the back/forward cache, doesn't hear of another tab's saves.
fn save_unheard(tab: BrowserTab, game: Game) {
  tab.store(:local, "game", json.encode(game), is_heard: false)
}

test "Next hour in a tab that has fallen behind doesn't end an hour of another game" {
  tab = open_game()
  save_unheard(tab, Game { deal: :practice(5), moves: [:next_hour] })
  next_hour(tab)
  expect text_of(tab, "#time") == "9 am"
  expect tab.is_visible("The game had moved on in another tab. This is how it stands now.")
}

test "Undo in a tab that's still showing the last hour doesn't take back another tab's ride" {
  tab = open_game()
  other = open_game()
  ride(tab, "Proofreaders", "BARK")
  tab.click("Next hour")
  wait(1s)
  ride(other, "Detectives", "ARK")
  tab.press("control+z")
  wait(3s)
  expect scoreboard(other) == "9 am|7 of 110|$61"
}
