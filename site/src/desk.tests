import test_tabs { css }
import ./playing { haul, next_hour, offered, open_game, ride, scoreboard, waiting }

with test_tabs

test "Undo takes back this hour's ride and haul, and stops at the start of the hour" {
  tab = open_game()
  expect tab.is_disabled("Undo")
  ride(tab, "Proofreaders", "BARK")
  haul(tab, "Harbor", "ST", "Market")
  tab.click("Undo")
  expect not tab.is_disabled("The van") and waiting(tab) == "Detectives"
  tab.press("control+z")
  expect scoreboard(tab) == "8 am|0 of 110|$0" and offered(tab) == "RKKEBRVALOE"

  ride(tab, "Proofreaders", "BARK")
  next_hour(tab)
  tab.press("control+z")
  expect tab.is_disabled("Undo") and scoreboard(tab) == "9 am|4 of 110|$40"
}

test "the meter shows the share of riders who were carried, and of those who walked" {
  set_time_limit(120s)
  tab = open_game()
  tab.set_frame_rate(4)
  ride(tab, "Proofreaders", "BARK")
  next_hour(tab)
  next_hour(tab)
  expect tab.attribute(css(".meter .carried"), "style") == "width: 3%;"
  expect tab.attribute(css(".meter .walked"), "style") == "width: 2%;"
}
