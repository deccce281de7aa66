import test_tabs { css, wait }
import ./playing { haul, next_hour, offered, open_game, ride, scoreboard, seated, spell, text_of }

with test_tabs

test "keys that are pressed in a dialog don't play the game behind it" {
  tab = open_game()
  spell(tab, "B")
  tab.click("How to play")
  expect tab.has_text(css("dialog"), "Carry 50% of the day's riders for a star, 65% for two")
  spell(tab, "A")
  tab.press("escape")
  expect tab.count(css("dialog")) == 0 and seated(tab) == "B"
}

test "the help explains the outlook, the preview and what a suggestion costs" {
  tab = open_game()
  tab.click("How to play")
  for phrase in ["No docks", "No word", "as if it had been sent", "even if you undo the load"] {
    expect tab.has_text(css("dialog"), phrase)
  }
}

test "the prompt follows the first hour, and then goes" {
  tab = open_game()
  expect text_of(tab, ".prompt").starts_with("The bikes are letters.")
  ride(tab, "Proofreaders", "BARK")
  ride(tab, "Detectives", "HEM")
  expect text_of(tab, ".prompt").starts_with("The van can take bikes")
  haul(tab, "Harbor", "X", "Mill")
  expect text_of(tab, ".prompt").starts_with("That's all for now.")
  next_hour(tab)
  expect tab.count(css(".prompt")) == 0
}

test "starting a day warns of losing one that's under way, and Cancel keeps it" {
  tab = open_game()
  tab.click("Start a day")
  expect not tab.is_visible("The day that you're playing will be lost.")
  tab.click("Cancel")
  ride(tab, "Proofreaders", "BARK")
  tab.click("Start a day")
  expect tab.is_visible("The day that you're playing will be lost.")
  tab.click("Cancel")
  expect scoreboard(tab) == "8 am|4 of 110|$40"
}

test "a practice day can be started while trips are still rolling, and today's is still there" {
  tab = open_game()
  ride(tab, "Proofreaders", "BARK")
  tab.click("Next hour")
  wait(1s)
  tab.click("Start a day")
  tab.click("Play a random practice day")
  expect tab.count(css(".rolling")) == 0 and offered(tab) != "RKKEBRVALOE"
  wait(4s)
  expect text_of(tab, "#time") == "8 am" and text_of(tab, "#fares") == "$0"

  tab.click("Start a day")
  tab.click("Play today's date")
  expect offered(tab) == "RKKEBRVALOE"
}

test "a group rides with the sound on, and the choice of sound is remembered" {
  set_time_limit(120s)
  tab = open_game()
  tab.click("Turn sound on")
  tab.reload()
  ride(tab, "Proofreaders", "BARK")
  expect tab.is_visible("Turn sound off") and scoreboard(tab) == "8 am|4 of 110|$40"
}
