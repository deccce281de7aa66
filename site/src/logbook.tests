import json
import test_tabs { css }
import time
import ./game { Game }
import ./model { Model }
import ./playing { open_game, open_saved, ride }

with test_tabs

test "the logbook has no table until a group has ridden or walked" {
  set_time_limit(120s)
  tab = open_game()
  tab.click("Logbook")
  expect tab.is_visible("Each group is written here once it has ridden or walked.")
  expect tab.count(css("dialog table")) == 0
  tab.click("Close")
  ride(tab, "Proofreaders", "BARK")
  tab.click("Logbook")
  expect tab.count(css("dialog table")) == 1
}

test "the logbook says that no word could be made just where the model finds none" {
  set_time_limit(120s)

  // The van fills the College in the first hour, and nobody is served all day.
  var model = Model(20270301)
  expect model.haul(:summit, :college, "RKKE")
  var game = Game {
    deal: :daily(time.Date.of(2027, 3, 1) else panic("no such date")),
    moves: [:haul(:summit, :college, [0, 1, 2, 3])],
  }

  var outcomes = List<Text>.filled(26, "")
  for _ in 8..18 {
    for id in model.leaving() { outcomes[id] = "Walked. {model.why_walked(id)}" }

    model.end_hour()
    game.play(:next_hour)
  }

  expect outcomes.has("Walked. No word could be made.")
  expect outcomes.has("Walked. There was nowhere to park.")
  tab = open_saved(json.encode(game))
  tab.resize(1200, 2400)
  tab.click("Logbook")
  expect tab.texts(css("dialog td.wrap")) == outcomes
}
