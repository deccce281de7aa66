import test_tabs { css }
import ./playing { changes, load, marks, next_hour, open_game, ride, spell, text_of, waiting }

with test_tabs

const opening_marks =
  "Proofreaders Ready|Detectives Ready|Fishmongers No word|Cheesemakers Ready|Bridesmaids Ready"

test "the outlook has the groups that stay and then the newcomers, each with its mark" {
  tab = open_game()
  expect text_of(tab, ".outlook h2") == "Outlook for 9 am"
  expect marks(tab) == opening_marks
  expect text_of(tab, ".outlook .size") == "4|3|6|3|6"
  expect tab.texts(css(".outlook li small"))[1..4]
    == ["College down to Market", "Market down to Harbor", "Harbor up to College"]

  next_hour(tab)
  expect text_of(tab, ".outlook strong")
    == "Fishmongers|Cheesemakers|Bridesmaids|Poets|Plumbers|Geologists"
  for _ in 9..11 { next_hour(tab) }

  expect marks(tab).contains("Acrobats No docks")
}

test "the last hour has no outlook" {
  tab = open_game()
  for _ in 8..16 { next_hour(tab) }

  expect text_of(tab, ".outlook h2") == "Outlook for 5 pm"
  next_hour(tab)
  expect text_of(tab, "#time") == "5 pm" and tab.count(css(".outlook")) == 0
}

test "a finished word is previewed, and the hour then turns out as the outlook said" {
  after_hen = "Proofreaders Ready|Fishmongers Ready|Cheesemakers Ready|Bridesmaids No word"
  tab = open_game()
  tab.click("Detectives")
  spell(tab, "HE")
  expect marks(tab) == opening_marks and changes(tab) == ""
  expect text_of(tab, ".outlook h2") == "Outlook for 9 am"

  spell(tab, "N")
  expect marks(tab) == after_hen
  expect changes(tab) == "Fishmongers: No word → Ready|Bridesmaids: Ready → No word"
  expect text_of(tab, ".outlook h2") == "Outlook for 9 am, as if this ride had been sent"
  expect tab.count(css(".reserved")) == 0 and tab.stored(:local, "game") is none

  tab.click("Ride")
  expect marks(tab) == after_hen and changes(tab) == ""
  expect text_of(tab, ".outlook h2") == "Outlook for 9 am"
  tab.click("Undo")
  expect marks(tab) == opening_marks

  ride(tab, "Detectives", "HEN")
  next_hour(tab)
  expect waiting(tab) == "Proofreaders|Fishmongers|Cheesemakers|Bridesmaids"
  expect text_of(tab, ".groups .badge") == "Can ride|Can ride|Can ride|Impossible"
}

test "a load is previewed, and the card names who it would help and who it would strand" {
  tab = open_game()
  ride(tab, "Proofreaders", "KEEL")
  expect marks(tab).contains("Cheesemakers No docks")
  load(tab, "College", "CDE", "Summit")
  expect changes(tab) == "Cheesemakers: No docks → Ready|Bridesmaids: Ready → No word"
  expect text_of(tab, ".outlook h2") == "Outlook for 9 am, as if this load had been sent"
}

test "a trip that couldn't go previews nothing" {
  tab = open_game()
  tab.click("Detectives")
  spell(tab, "NHE")
  expect marks(tab) == opening_marks and changes(tab) == ""
  load(tab, "College", "CDE", each("Abbey", "College"))
  expect marks(tab) == opening_marks and changes(tab) == ""
  expect text_of(tab, ".outlook h2") == "Outlook for 9 am"
}

test "the waiting cards' badges describe the present during a preview" {
  tab = open_game()
  load(tab, "Harbor", "T", "College")
  expect marks(tab).starts_with("Proofreaders No docks|")
  expect text_of(tab, ".groups .badge") == "Can ride|Can ride"
}
