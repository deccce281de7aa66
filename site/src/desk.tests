import test_tabs { css, wait }
import ./playing {
  haul, next_hour, offered, open_game, pass_hours, ride, scoreboard, seated, spell, text_of,
  verdict, waiting,
}

with test_tabs

test "Undo takes back this hour's ride and haul, and stops at the start of the hour" {
  tab = open_game()
  expect tab.is_disabled("Undo")
  ride(tab, "Proofreaders", "BARK")
  haul(tab, "Harbor", "ST", "Market")
  tab.click("Undo")
  expect not tab.is_disabled("The van") and waiting(tab) == "Detectives"
  tab.press("control+z")
  expect scoreboard(tab) == "8 am|0 of 110|$0" and offered(tab) == "RKKEBRVALOE"

  ride(tab, "Proofreaders", "BARK")
  next_hour(tab)
  tab.press("control+z")
  expect tab.is_disabled("Undo") and scoreboard(tab) == "9 am|4 of 110|$40"
}

test "a hint lines up the best word, and Undo doesn't bring the fare back" {
  tab = open_game()
  tab.click("Detectives")
  tab.click("Hint (no fare)")
  expect verdict(tab) == "CHI rides for free, after a hint."
  tab.press("enter")
  expect scoreboard(tab) == "8 am|3 of 110|$0"

  tab.click("Undo")
  ride(tab, "Detectives", "HEM")
  expect scoreboard(tab) == "8 am|3 of 110|$0"
  ride(tab, "Proofreaders", "BARK")
  expect scoreboard(tab) == "8 am|7 of 110|$40"
}

test "there's no hint for a group that can't ride" {
  tab = open_game()
  next_hour(tab)
  tab.click("Fishmongers")
  expect tab.is_disabled("Hint (no fare)")
}

test "the player is told who walked, and why" {
  tab = open_game()
  next_hour(tab)
  expect text_of(tab, ".toast") == ""
  haul(tab, "Harbor", "ST", "College")
  next_hour(tab)
  expect tab.is_visible("The proofreaders walked. There was nowhere to park.")
  expect tab.is_visible("The detectives walked. CHI would have done.")
}

test "a group isn't reported as having no word once the van has brought it one" {
  tab = open_game()
  pass_hours(tab, 8, 10)

  // With these the Market has PLATES, but they arrive as the fishmongers' last hour ends.
  haul(tab, "Harbor", "ST", "Market")
  next_hour(tab)
  expect tab.is_visible("The cheesemakers walked. No word could be made.")
  expect tab.is_visible("The fishmongers walked. Their letters came too late.")
}

test "an hour can be played with just the keys" {
  tab = open_game()
  tab.press("down")
  spell(tab, "HEM")
  tab.press("enter")
  tab.press("up")
  spell(tab, "VKK")
  tab.press("enter")
  expect text_of(tab, "#van-status") == "Hauling V, K, K from Summit down to Harbor"
  spell(tab, "ROBE")
  expect seated(tab) == "ROBE"
  tab.press("enter")
  tab.press("control+enter")
  wait(4s)
  expect scoreboard(tab) == "9 am|7 of 110|$48"
}

test "the meter shows the share of riders who were carried, and of those who walked" {
  set_time_limit(120s)
  tab = open_game()
  tab.set_frame_rate(4)
  ride(tab, "Proofreaders", "BARK")
  next_hour(tab)
  next_hour(tab)
  expect tab.attribute(css(".meter .carried"), "style") == "width: 3%;"
  expect tab.attribute(css(".meter .walked"), "style") == "width: 2%;"
}
