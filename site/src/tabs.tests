// Tabs share one saved game, but a tab doesn't always show its latest state.
import json
import test_tabs { BrowserTab, wait }
import ./game { Game }
import ./playing {
  haul, next_hour, open_game, open_saved, ride, rows, scoreboard, seated, spell, suggest, text_of,
  waiting,
}

with test_tabs

test "a tab that hears of another's game shows just what one that loads it does" {
  set_time_limit(120s)
  tab = open_game()
  other = open_saved(
    each(
      `{"deal":{"daily":"2027-08-02"},"moves":[]}`,
      `{"deal":{"practice":5},"moves":[{"haul":["summit","harbor",[0]]},"next_hour","next_hour"]}`,
    )
  )
  expect rows(tab)[0] != "RKKEBRVALOE"
  expect rows(tab) == rows(other) and text_of(tab, ".desk") == text_of(other, ".desk")
}

test "the game survives a reload, and another tab's move clears a word that it has spoiled" {
  tab = open_game()
  other = open_game()
  spell(other, "LOVE")
  ride(tab, "Proofreaders", "BARK")
  expect waiting(other) == "Detectives" and seated(other) == ""
  ride(other, "Detectives", "HEM")
  tab.reload()
  expect scoreboard(tab) == "8 am|7 of 110|$64" and tab.is_visible("Nobody is waiting.")
}

test "two tabs that have lined up the same bikes, or both loaded the van, send just one trip" {
  tab = open_game()
  other = open_game()
  for each_tab in [tab, other] { spell(each_tab, "BARK") }
  for each_tab in [tab, other] { each_tab.press("enter") }
  for each_tab in [tab, other] {
    each_tab.click("The van")
    each_tab.click("From Harbor")
    each_tab.click("To Mill")
  }

  spell(tab, "X")
  spell(other, "Y")
  for each_tab in [other, tab] { each_tab.press("enter") }
  for each_tab in [tab, other] {
    expect scoreboard(each_tab) == "8 am|4 of 110|$40"
    expect text_of(each_tab, ".reserved") == "B|A|R|K|Y"
  }
}

test "a tab can play on while another is still showing the last hour's trips" {
  tab = open_game()
  other = open_game()
  ride(tab, "Proofreaders", "BARK")
  tab.click("Next hour")
  wait(1s)
  ride(other, "Detectives", "ARK")
  haul(other, "Harbor", "ST", "Market")
  spell(tab, "HEM")
  tab.press("enter")
  expect scoreboard(tab) == "8 am|4 of 110|$40"

  wait(3s)
  for each_tab in [tab, other] {
    expect scoreboard(each_tab) == "9 am|7 of 110|$61" and each_tab.is_disabled("The van")
  }
}

test "Undo in a tab that's still showing the last hour doesn't take back another tab's ride" {
  tab = open_game()
  other = open_game()
  ride(tab, "Proofreaders", "BARK")
  tab.click("Next hour")
  wait(1s)
  ride(other, "Detectives", "ARK")
  tab.press("control+z")
  wait(3s)
  expect scoreboard(other) == "9 am|7 of 110|$61"
}

// A tab that's frozen, or in the back/forward cache, doesn't hear of another tab's saves.
fn save_unheard(tab: BrowserTab, game: Game) {
  tab.store(:local, "game", json.encode(game), is_heard: false)
}

test "Next hour in a tab that has fallen behind doesn't end an hour of another game" {
  tab = open_game()
  save_unheard(tab, Game { deal: :practice(5), moves: [:next_hour] })
  next_hour(tab)
  expect text_of(tab, "#time") == "9 am"
  expect tab.is_visible("The game had moved on in another tab. This is how it stands now.")
}

// Every control that changes the saved game.
type Control = ride | haul | hint | suggest | undo | next_hour | start

fn use_control(tab: BrowserTab, control: Control) {
  match control {
    :ride => ride(tab, "Detectives", "HEM")
    :haul => haul(tab, "Harbor", "ST", "Market")
    :hint => tab.click("Hint (no fare)")
    :suggest => suggest(tab, "Fishmongers")
    :undo => tab.click("Undo")
    :next_hour => next_hour(tab)
    :start => {
      tab.click("Start a day")
      tab.click("Start this one over")
    }
  }
}

fn saved_game(tab: BrowserTab) -> Game {
  json.try_decode<Game>(tab.stored(:local, "game") else "") else panic("no game is saved")
}

test "a control in a tab that's behind changes nothing, and brings the tab up to date" {
  set_time_limit(120s)
  control = each(Control.all)
  tab = open_game()
  tab.set_frame_rate(4)
  ride(tab, "Proofreaders", "BARK")
  var newer = saved_game(tab)
  match each("a hint", "an Undo", "an hour", "another day") {
    "a hint" => newer.play(:hint(1))
    "an Undo" => newer.undo()
    "an hour" => newer.play(:next_hour)
    else => newer = Game { deal: :practice(5), moves: [:haul(:summit, :harbor, [0])] }
  }

  save_unheard(tab, newer)
  use_control(tab, control)
  expect saved_game(tab) == newer
  expect tab.is_visible("The game had moved on in another tab. This is how it stands now.")
  shown = text_of(tab, ".desk")
  tab.reload()
  expect text_of(tab, ".desk") == shown
}

test "each of those controls does change the game in a tab that's up to date" {
  tab = open_game()
  tab.set_frame_rate(4)
  ride(tab, "Proofreaders", "BARK")
  before = saved_game(tab)
  use_control(tab, each(Control.all))
  expect saved_game(tab) != before and text_of(tab, ".toast") == ""
}

test "a tab whose moves couldn't be saved isn't taken to be behind" {
  tab = open_game()
  ride(tab, "Proofreaders", "BARK")
  tab.set_storage_full(true)
  ride(tab, "Detectives", "HEM")
  haul(tab, "Harbor", "ST", "Market")
  tab.set_storage_full(false)
  next_hour(tab)
  tab.reload()
  expect scoreboard(tab) == "9 am|7 of 110|$64" and saved_game(tab).moves.size == 4
}
