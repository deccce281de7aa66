import test_tabs { css, wait }
import ./playing { offered, open_game, ride, scoreboard, text_of }

with test_tabs

test "starting a day warns of losing one that's under way, and Cancel keeps it" {
  tab = open_game()
  tab.click("Start a day")
  expect not tab.is_visible("The day that you're playing will be lost.")
  tab.click("Cancel")
  ride(tab, "Proofreaders", "BARK")
  tab.click("Start a day")
  expect tab.is_visible("The day that you're playing will be lost.")
  tab.click("Cancel")
  expect scoreboard(tab) == "8 am|4 of 110|$40"
}

test "a practice day can be started while trips are still rolling, and today's is still there" {
  tab = open_game()
  ride(tab, "Proofreaders", "BARK")
  tab.click("Next hour")
  wait(1s)
  tab.click("Start a day")
  tab.click("Play a random practice day")
  expect tab.count(css(".rolling")) == 0 and offered(tab) != "RKKEBRVALOE"
  wait(4s)
  expect text_of(tab, "#time") == "8 am" and text_of(tab, "#fares") == "$0"

  tab.click("Start a day")
  tab.click("Play today's date")
  expect offered(tab) == "RKKEBRVALOE"
}
