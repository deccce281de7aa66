import test_tabs { css }
import ./playing { open_game, ride, scoreboard, seated, spell }

with test_tabs

test "keys that are pressed in a dialog don't play the game behind it" {
  tab = open_game()
  spell(tab, "B")
  tab.click("How to play")
  expect tab.has_text(css("dialog"), "Carry 50% of the day's riders for a star, 65% for two")
  spell(tab, "A")
  tab.press("escape")
  expect tab.count(css("dialog")) == 0 and seated(tab) == "B"
}

test "a group rides with the sound on, and the choice of sound is remembered" {
  set_time_limit(120s)
  tab = open_game()
  tab.click("Turn sound on")
  tab.reload()
  ride(tab, "Proofreaders", "BARK")
  expect tab.is_visible("Turn sound off") and scoreboard(tab) == "8 am|4 of 110|$40"
}
