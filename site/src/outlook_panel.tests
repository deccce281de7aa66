import test_tabs { css }
import ./playing {
  changes, load, marks, next_hour, open_game, opening_marks, pass_hours, ride, spell, text_of,
  waiting,
}

with test_tabs

test "the outlook has the groups that stay and then the newcomers, each with its mark" {
  tab = open_game()
  expect text_of(tab, ".outlook h2") == "Outlook for 9 am"
  expect marks(tab) == opening_marks
  expect text_of(tab, ".outlook .size") == "4|3|6|3|6"
  expect tab.texts(css(".outlook li small"))[1..4]
    == ["College down to Market", "Market down to Harbor", "Harbor up to College"]

  next_hour(tab)
  expect text_of(tab, ".outlook strong")
    == "Fishmongers|Cheesemakers|Bridesmaids|Poets|Plumbers|Geologists"
  pass_hours(tab, 9, 11)
  expect marks(tab).contains("Acrobats No docks")
}

test "the last hour has no outlook" {
  tab = open_game()
  pass_hours(tab, 8, 16)
  expect text_of(tab, ".outlook h2") == "Outlook for 5 pm"
  next_hour(tab)
  expect text_of(tab, "#time") == "5 pm" and tab.count(css(".outlook")) == 0
}

test "a finished word is previewed, and the hour then turns out as the outlook said" {
  after_hen = "Proofreaders Ready|Fishmongers Ready|Cheesemakers Ready|Bridesmaids No word"
  tab = open_game()
  tab.click("Detectives")
  spell(tab, "HE")
  expect marks(tab) == opening_marks and changes(tab) == ""
  expect text_of(tab, ".outlook h2") == "Outlook for 9 am"

  spell(tab, "N")
  expect marks(tab) == after_hen
  expect changes(tab) == "Fishmongers: No word → Ready|Bridesmaids: Ready → No word"
  expect text_of(tab, ".outlook h2") == "Outlook for 9 am, as if this ride had been sent"
  expect tab.count(css(".reserved")) == 0 and tab.stored(:local, "game") is none

  tab.click("Ride")
  expect marks(tab) == after_hen and changes(tab) == ""
  expect text_of(tab, ".outlook h2") == "Outlook for 9 am"
  tab.click("Undo")
  expect marks(tab) == opening_marks

  ride(tab, "Detectives", "HEN")
  next_hour(tab)
  expect waiting(tab) == "Proofreaders|Fishmongers|Cheesemakers|Bridesmaids"
  expect text_of(tab, ".groups .badge") == "Can ride|Can ride|Can ride|Impossible"
}

test "a trip that couldn't go previews nothing" {
  tab = open_game()
  tab.click("Detectives")
  spell(tab, "NHE")
  expect marks(tab) == opening_marks and changes(tab) == ""
  load(tab, "College", "CDE", each("Abbey", "College"))
  expect marks(tab) == opening_marks and changes(tab) == ""
  expect text_of(tab, ".outlook h2") == "Outlook for 9 am"
}

test "the waiting cards' badges describe the present during a preview" {
  tab = open_game()
  load(tab, "Harbor", "T", "College")
  expect marks(tab).starts_with("Proofreaders No docks|")
  expect text_of(tab, ".groups .badge") == "Can ride|Can ride"
}

test "a mark is green, amber or red by how its group would stand" {
  tab = open_game()
  ride(tab, "Proofreaders", "BARK")
  next_hour(tab)
  for (tone, name, mark) in [
    ("success", "Bridesmaids", "Ready"),
    ("warning", "Cheesemakers", "No docks"),
    ("danger", "Fishmongers", "No word"),
  ] {
    expect tab.texts(css(".outlook li:has(.badge.{tone}) strong")).has(name)
    expect tab.texts(css(".outlook .badge.{tone}")).all(label => label == mark)
  }
}
