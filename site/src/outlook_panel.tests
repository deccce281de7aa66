import test_tabs { css, wait }
import ./playing {
  badge, changes, haul, load, marks, next_hour, offered_a_load, open_game, pass_hours, ride,
  scoreboard, seated, spell, suggest, text_of, verdict, waiting,
}

with test_tabs

const opening_marks =
  "Proofreaders Ready|Detectives Ready|Fishmongers No word|Cheesemakers Ready|Bridesmaids Ready"

test "the outlook has the groups that stay and then the newcomers, each with its mark" {
  tab = open_game()
  expect text_of(tab, ".outlook h2") == "Outlook for 9 am"
  expect marks(tab) == opening_marks
  expect text_of(tab, ".outlook .size") == "4|3|6|3|6"
  expect tab.texts(css(".outlook li small"))[1..4]
    == ["College down to Market", "Market down to Harbor", "Harbor up to College"]

  next_hour(tab)
  expect text_of(tab, ".outlook strong")
    == "Fishmongers|Cheesemakers|Bridesmaids|Poets|Plumbers|Geologists"
  pass_hours(tab, 9, 11)
  expect marks(tab).contains("Acrobats No docks")
}

test "the last hour has no outlook" {
  tab = open_game()
  pass_hours(tab, 8, 16)
  expect text_of(tab, ".outlook h2") == "Outlook for 5 pm"
  next_hour(tab)
  expect text_of(tab, "#time") == "5 pm" and tab.count(css(".outlook")) == 0
}

test "a finished word is previewed, and the hour then turns out as the outlook said" {
  after_hen = "Proofreaders Ready|Fishmongers Ready|Cheesemakers Ready|Bridesmaids No word"
  tab = open_game()
  tab.click("Detectives")
  spell(tab, "HE")
  expect marks(tab) == opening_marks and changes(tab) == ""
  expect text_of(tab, ".outlook h2") == "Outlook for 9 am"

  spell(tab, "N")
  expect marks(tab) == after_hen
  expect changes(tab) == "Fishmongers: No word → Ready|Bridesmaids: Ready → No word"
  expect text_of(tab, ".outlook h2") == "Outlook for 9 am, as if this ride had been sent"
  expect tab.count(css(".reserved")) == 0 and tab.stored(:local, "game") is none

  tab.click("Ride")
  expect marks(tab) == after_hen and changes(tab) == ""
  expect text_of(tab, ".outlook h2") == "Outlook for 9 am"
  tab.click("Undo")
  expect marks(tab) == opening_marks

  ride(tab, "Detectives", "HEN")
  next_hour(tab)
  expect waiting(tab) == "Proofreaders|Fishmongers|Cheesemakers|Bridesmaids"
  expect text_of(tab, ".groups .badge") == "Can ride|Can ride|Can ride|Impossible"
}

test "a load is previewed, and the card names who it would help and who it would strand" {
  tab = open_game()
  ride(tab, "Proofreaders", "KEEL")
  expect marks(tab).contains("Cheesemakers No docks")
  load(tab, "College", "CDE", "Summit")
  expect changes(tab) == "Cheesemakers: No docks → Ready|Bridesmaids: Ready → No word"
  expect text_of(tab, ".outlook h2") == "Outlook for 9 am, as if this load had been sent"
}

test "a trip that couldn't go previews nothing" {
  tab = open_game()
  tab.click("Detectives")
  spell(tab, "NHE")
  expect marks(tab) == opening_marks and changes(tab) == ""
  load(tab, "College", "CDE", each("Abbey", "College"))
  expect marks(tab) == opening_marks and changes(tab) == ""
  expect text_of(tab, ".outlook h2") == "Outlook for 9 am"
}

test "the waiting cards' badges describe the present during a preview" {
  tab = open_game()
  load(tab, "Harbor", "T", "College")
  expect marks(tab).starts_with("Proofreaders No docks|")
  expect text_of(tab, ".groups .badge") == "Can ride|Can ride"
}

test "a load is suggested for a group that hasn't come, which then rides for free whatever is sent" {
  tab = open_game()
  expect offered_a_load(tab) == "Fishmongers"
  expect text_of(tab, ".outlook button") == "Suggest a load (no fare)"
  suggest(tab, "Fishmongers")
  expect verdict(tab) == "The van will take T from Harbor up to Market."
  expect changes(tab) == "Fishmongers: No word → Ready" and tab.count(css(".reserved")) == 0

  tab.press("enter")
  expect text_of(tab, ".reserved") == "T" and offered_a_load(tab) == ""
  tab.click("Undo")
  tab.reload()
  haul(tab, "Harbor", "T", "Market")
  next_hour(tab)
  ride(tab, "Fishmongers", "PALATE")
  expect scoreboard(tab) == "9 am|6 of 110|$0"
  ride(tab, "Proofreaders", "BARK")
  expect scoreboard(tab) == "9 am|10 of 110|$40"
}

test "the same haul, without a suggestion, leaves the fare to be paid" {
  tab = open_game()
  haul(tab, "Harbor", "T", "Market")
  next_hour(tab)
  ride(tab, "Fishmongers", "PALATE")
  expect scoreboard(tab) == "9 am|6 of 110|$48"
}

test "a suggestion clears docks without stranding another group" {
  tab = open_game()
  ride(tab, "Proofreaders", "KEEL")
  suggest(tab, "Cheesemakers")
  expect verdict(tab) == "The van will take C, E, H from College up to Summit."
  expect changes(tab) == "Cheesemakers: No docks → Ready"
}

test "a suggestion brings letters and clears docks at once" {
  tab = open_game()
  ride(tab, "Detectives", "HEN")
  next_hour(tab)
  expect marks(tab).contains("Geologists No word")
  suggest(tab, "Geologists")
  expect verdict(tab) == "The van will take A, A from Market up to College."
  tab.click("Send the van")
  next_hour(tab)
  expect badge(tab, "Geologists") == "Can ride"
}

test "if no load would do, that's said, and the saved game and the open card are left alone" {
  tab = open_game()
  ride(tab, "Detectives", "ONE")
  next_hour(tab)
  ride(tab, "Fishmongers", "WANGLE")
  next_hour(tab)
  ride(tab, "Plumbers", "APE")
  tab.click("Poets")
  spell(tab, "B")
  (saved, card) = (tab.stored(:local, "game"), text_of(tab, ".job.open"))
  expect not tab.is_visible("No van load can get them ready.")
  suggest(tab, "Librarians")
  expect text_of(tab, ".outlook li:has(.answer:not(:empty)) strong") == "Librarians"
  expect tab.is_visible("No van load can get them ready.")
  expect tab.stored(:local, "game") == saved and text_of(tab, ".job.open") == card

  // With the plumbers' ride undone, that answer may no longer be true.
  tab.click("Undo")
  expect not tab.is_visible("No van load can get them ready.")
  ride(tab, "Plumbers", "APE")
  suggest(tab, "Lost tourists")
  expect verdict(tab) == "The van will take A, E, E, G from Harbor up to College."
}

test "the button and its load go by the trips that were sent, and an unsent one is put back" {
  tab = open_game()
  tab.click("Detectives")
  spell(tab, "HEN")
  expect offered_a_load(tab) == "Fishmongers"
  suggest(tab, "Fishmongers")
  expect verdict(tab) == "The van will take T from Harbor up to Market."

  // Asking again gives the same load, and saves no second hint.
  saved = tab.stored(:local, "game")
  spell(tab, "X")
  suggest(tab, "Fishmongers")
  expect verdict(tab) == "The van will take T from Harbor up to Market."
  expect tab.stored(:local, "game") == saved
  tab.click("Detectives")
  expect seated(tab) == "" and marks(tab) == opening_marks
}

test "no load is offered once the van is out, or while the hour is ending" {
  tab = open_game()
  haul(tab, "Mill", "F", "Harbor")
  expect marks(tab) == opening_marks and offered_a_load(tab) == ""
  tab.click("Undo")
  ride(tab, "Proofreaders", "BARK")
  tab.click("Next hour")
  wait(1s)
  expect tab.is_disabled("Suggest a load (no fare) for the Fishmongers")
}
