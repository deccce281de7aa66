// Hint, and Suggest a load. Hints that meet a coarse word are in coarse.tests.
import test_tabs { css, wait }
import ./playing {
  badge, changes, haul, marks, next_hour, offered_a_load, open_game, opening_marks, pass_hours,
  ride, scoreboard, seated, spell, suggest, text_of, verdict,
}

with test_tabs

test "a hint lines up the best word, and Undo doesn't bring the fare back" {
  tab = open_game()
  tab.click("Detectives")
  tab.click("Hint (no fare)")
  expect verdict(tab) == "CHI rides for free, after a hint."
  tab.press("enter")
  expect scoreboard(tab) == "8 am|3 of 110|$0"

  tab.click("Undo")
  ride(tab, "Detectives", "HEM")
  expect scoreboard(tab) == "8 am|3 of 110|$0"
  ride(tab, "Proofreaders", "BARK")
  expect scoreboard(tab) == "8 am|7 of 110|$40"
}

test "there's no hint for a group that can't ride" {
  tab = open_game()
  next_hour(tab)
  tab.click("Fishmongers")
  expect tab.is_disabled("Hint (no fare)")
}

test "a load is suggested for a group that hasn't come, which then rides for free whatever is sent" {
  tab = open_game()
  expect offered_a_load(tab) == "Fishmongers"
  expect text_of(tab, ".outlook button") == "Suggest a load (no fare)"
  suggest(tab, "Fishmongers")
  expect verdict(tab) == "The van will take T from Harbor up to Market."
  expect changes(tab) == "Fishmongers: No word → Ready" and tab.count(css(".reserved")) == 0

  tab.press("enter")
  expect text_of(tab, ".reserved") == "T" and offered_a_load(tab) == ""
  tab.click("Undo")
  tab.reload()
  haul(tab, "Harbor", "T", "Market")
  next_hour(tab)
  ride(tab, "Fishmongers", "PALATE")
  expect scoreboard(tab) == "9 am|6 of 110|$0"
  ride(tab, "Proofreaders", "BARK")
  expect scoreboard(tab) == "9 am|10 of 110|$40"
}

test "the same haul, without a suggestion, leaves the fare to be paid" {
  tab = open_game()
  haul(tab, "Harbor", "T", "Market")
  next_hour(tab)
  ride(tab, "Fishmongers", "PALATE")
  expect scoreboard(tab) == "9 am|6 of 110|$48"
}

test "a suggestion clears docks without stranding another group" {
  tab = open_game()
  ride(tab, "Proofreaders", "KEEL")
  suggest(tab, "Cheesemakers")
  expect verdict(tab) == "The van will take C, E, H from College up to Summit."
  expect changes(tab) == "Cheesemakers: No docks → Ready"
}

test "a suggestion brings letters and clears docks at once" {
  tab = open_game()
  ride(tab, "Detectives", "HEN")
  next_hour(tab)
  expect marks(tab).contains("Geologists No word")
  suggest(tab, "Geologists")
  expect verdict(tab) == "The van will take A, A from Market up to College."
  tab.click("Send the van")
  next_hour(tab)
  expect badge(tab, "Geologists") == "Can ride"
}

test "if no load would do, that's said, and the saved game and the open card are left alone" {
  tab = open_game()
  ride(tab, "Detectives", "ONE")
  next_hour(tab)
  ride(tab, "Fishmongers", "WANGLE")
  next_hour(tab)
  ride(tab, "Plumbers", "APE")
  tab.click("Poets")
  spell(tab, "B")
  (saved, card) = (tab.stored(:local, "game"), text_of(tab, ".job.open"))
  expect not tab.is_visible("No van load can get them ready.")
  suggest(tab, "Librarians")
  expect text_of(tab, ".outlook li:has(.answer:not(:empty)) strong") == "Librarians"
  expect tab.is_visible("No van load can get them ready.")
  expect tab.stored(:local, "game") == saved and text_of(tab, ".job.open") == card

  // With the plumbers' ride undone, that answer may no longer be true.
  tab.click("Undo")
  expect not tab.is_visible("No van load can get them ready.")
  ride(tab, "Plumbers", "APE")
  suggest(tab, "Lost tourists")
  expect verdict(tab) == "The van will take A, E, E, G from Harbor up to College."
}

test "the button and its load go by the trips that were sent, and an unsent one is put back" {
  tab = open_game()
  tab.click("Detectives")
  spell(tab, "HEN")
  expect offered_a_load(tab) == "Fishmongers"
  suggest(tab, "Fishmongers")
  expect verdict(tab) == "The van will take T from Harbor up to Market."

  // Asking again gives the same load, and saves no second hint.
  saved = tab.stored(:local, "game")
  spell(tab, "X")
  suggest(tab, "Fishmongers")
  expect verdict(tab) == "The van will take T from Harbor up to Market."
  expect tab.stored(:local, "game") == saved
  tab.click("Detectives")
  expect seated(tab) == "" and marks(tab) == opening_marks
}

test "no load is offered once the van is out, or while the hour is ending" {
  tab = open_game()
  haul(tab, "Mill", "F", "Harbor")
  expect marks(tab) == opening_marks and offered_a_load(tab) == ""
  tab.click("Undo")
  ride(tab, "Proofreaders", "BARK")
  tab.click("Next hour")
  wait(1s)
  expect tab.is_disabled("Suggest a load (no fare) for the Fishmongers")
}

test "a load can be suggested at 4 pm, for the last hour" {
  tab = open_game()
  pass_hours(tab, 8, 16)
  expect offered_a_load(tab) == "Sailors"
  suggest(tab, "Sailors")
  expect verdict(tab) == "The van will take A, B, E from Summit down to Mill."
  tab.click("Send the van")
  next_hour(tab)
  expect badge(tab, "Sailors") == "Can ride"
  ride(tab, "Sailors", "PAW")
  expect scoreboard(tab) == "5 pm|3 of 110|$0"
}
