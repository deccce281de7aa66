import test_tabs { css, wait }
import ./playing {
  next_hour, offered, open_date, open_game, ride, scoreboard, seated, spell, text_of, verdict,
  waiting,
}

with test_tabs

test "the day opens with the first group ready to be spelled" {
  tab = open_game()
  expect scoreboard(tab) == "8 am|0 of 110|$0"
  expect text_of(tab, ".goal") == "★55|★72|★88"
  expect waiting(tab) == "Proofreaders|Detectives" and text_of(tab, ".groups .job-mark") == "4|3"
  expect text_of(tab, ".groups .job-words small") == "Summit down to College|College down to Market"
  expect offered(tab) == "RKKEBRVALOE" and verdict(tab) == "Choose 4 more bikes."
  expect tab.texts(css(".rack sub")).join("") == "15513141111"
}

test "a typed word rides at Enter, earns its fare, and the next group opens" {
  tab = open_game()
  spell(tab, "BARK")
  expect verdict(tab) == "BARK earns $40: 4 riders at $10 each."
  tab.press("enter")
  expect scoreboard(tab) == "8 am|4 of 110|$40"
  expect waiting(tab) == "Detectives" and offered(tab) == "HECIONDM" and seated(tab) == ""

  // A second Enter finds nothing to send.
  tab.press("enter")
  expect scoreboard(tab) == "8 am|4 of 110|$40" and waiting(tab) == "Detectives"
}

test "bikes can be clicked into a word, and put back" {
  tab = open_game()
  tab.click("Detectives")
  for label in ["Take H", "Take O", "Take E", "Put back O", "Take M"] { tab.click(label) }

  expect seated(tab) == "HEM"
  tab.click("Ride")
  expect scoreboard(tab) == "8 am|3 of 110|$24"
}

test "each mistake in spelling is explained, and nobody rides" {
  tab = open_game()
  spell(tab, "Z")
  expect verdict(tab) == "There's no Z at the Summit."
  spell(tab, "VV")
  expect verdict(tab) == "There isn't another V at the Summit."
  tab.press("enter")
  expect verdict(tab) == "Choose 3 more bikes."
  spell(tab, "KKRE")
  expect verdict(tab) == "That's 4 bikes already. Put one back first."
  tab.press("enter")
  expect verdict(tab) == "VKKR isn't in the word list." and scoreboard(tab) == "8 am|0 of 110|$0"

  tab.press("backspace")
  expect seated(tab) == "VKK"
  tab.press("escape")
  expect seated(tab) == ""
}

test "Shuffle reorders the bikes on offer, and keeps the word" {
  tab = open_game()
  spell(tab, "BA")
  tab.click("Shuffle")
  expect offered(tab) != "RKKEBRVALOE" and offered(tab).bytes.sorted() == "ABEEKKLORRV".bytes
  expect seated(tab) == "BA"
}

test "a word's letters can be used at its destination in the next hour" {
  tab = open_game()
  ride(tab, "Proofreaders", "BARK")
  expect offered(tab) == "HECIONDM"
  next_hour(tab)
  expect offered(tab) == "HECIONDMBARK"
}

test "a group waits for two hours, and a half-spelled word doesn't outlast its hour" {
  tab = open_game()
  expect text_of(tab, "#leaving") == "" and tab.count(css(".last-chance")) == 0
  spell(tab, "BA")
  next_hour(tab)
  expect seated(tab) == "" and text_of(tab, "#leaving") == "2 groups will walk"
  expect tab.count(css(".last-chance")) == 2

  // The Enter goes to the word that's being typed, though Next hour was clicked last.
  spell(tab, "B")
  tab.press("enter")
  expect scoreboard(tab) == "9 am|0 of 110|$0"
  next_hour(tab)
  expect waiting(tab) == "Fishmongers|Cheesemakers|Bridesmaids|Poets|Plumbers|Geologists"
}

test "a word that could ride holds the hour until it's put back, and any other doesn't" {
  tab = open_game()
  spell(tab, "BARK")
  tab.press("control+enter")
  wait(4s)
  expect text_of(tab, "#time") == "8 am" and seated(tab) == "BARK"
  tab.press("backspace")
  spell(tab, "V")
  next_hour(tab)
  expect scoreboard(tab) == "9 am|0 of 110|$0"
}

test "a group with no word is impossible, and one with nowhere to park needs docks" {
  tab = open_game()
  ride(tab, "Proofreaders", "BARK")
  next_hour(tab)
  expect waiting(tab) == "Detectives|Fishmongers|Cheesemakers|Bridesmaids"
  expect text_of(tab, ".groups .badge") == "Can ride|Impossible|Needs docks|Can ride"
  tab.click("Fishmongers")
  expect verdict(tab) == "No listed 6-letter word can be made at the Market."
  ride(tab, "Cheesemakers", "SIX")
  expect verdict(tab) == "The College has no free docks, and they need 3."

  ride(tab, "Detectives", "HEM")
  ride(tab, "Cheesemakers", "SIX")
  expect scoreboard(tab) == "9 am|10 of 110|$94"
}

test "a badge is green, amber or red by how its group stands" {
  tab = open_game()
  ride(tab, "Proofreaders", "BARK")
  next_hour(tab)
  expect text_of(tab, "#leaving") == "1 group will walk"
  for (tone, names, label) in [
    ("success", "Detectives|Bridesmaids", "Can ride|Can ride"),
    ("warning", "Cheesemakers", "Needs docks"),
    ("danger", "Fishmongers", "Impossible"),
  ] {
    expect text_of(tab, ".groups li:has(.badge.{tone}) strong") == names
    expect text_of(tab, ".groups .badge.{tone}") == label
  }
}

test "the last game's Shuffle doesn't reorder a new game's card" {
  tab = open_date("2027-08-02")
  tab.click("Shuffle")
  way = each("Play today's date", "Play a random practice day", "Start this one over")
  starter = if each("this tab", "another") == "this tab" { tab } else { open_game() }
  starter.click("Hint (no fare)")
  starter.click("Start a day")
  starter.click(way)
  shown = offered(tab)
  tab.reload()
  expect shown == offered(tab)
}
