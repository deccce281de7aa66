// What the page does about coarse words.
import test_tabs { BrowserTab, css }
import ./playing {
  haul, logbook, marks, next_hour, open_date, open_game, pass_hours, scoreboard, seated, spell,
  text_of, verdict,
}
import ./words

with test_tabs

// Returns what's lined up afterward.
fn hint(tab: BrowserTab, group: Str) -> Text {
  tab.click(group)
  tab.click("Hint (no fare)")
  seated(tab)
}

test "a hint passes over a coarse word, and takes the first of the others that pay the same" {
  tab = open_game()
  expect hint(tab, "Proofreaders") == "BAKE"
  expect hint(tab, "Detectives") == "CHI"
  tab.press("escape")
  next_hour(tab)
  expect hint(tab, "Cheesemakers") == "SIX"
  expect verdict(tab) == "SIX rides for free, after a hint."
  tab.click("Ride")
  expect scoreboard(tab) == "9 am|3 of 110|$0"
}

test "a hint and the logbook pass over a coarse word that pays more" {
  set_time_limit(120s)
  tab = open_game()
  pass_hours(tab, 8, 15)
  expect hint(tab, "Bakers") == "EXIT"
  tab.press("escape")
  pass_hours(tab, 15, 18)
  log = logbook(tab)
  for group in ["4 bakers", "4 monks"] { expect log[group] == "Walked. EXIT would have done." }
}

test "a hint goes by the letters that the van has left" {
  tab = open_game()
  haul(tab, "Harbor", "IT", "Abbey")
  next_hour(tab)
  expect hint(tab, "Cheesemakers") == "YES"
}

test "a hint passes over a coarse plural" {
  tab = open_game()
  pass_hours(tab, 8, 11)
  haul(tab, "Abbey", "ANRU", "College")
  next_hour(tab)
  expect hint(tab, "Night nurses") == "TOTS"
}

test "a word that only begins with a coarse one is still offered" {
  tab = open_date("2027-04-22")
  next_hour(tab)
  expect hint(tab, "Grandmothers") == "BUMP"
}

test "a coarse word that the player spells pays its fare, and is shown like any other" {
  set_time_limit(120s)
  tab = open_game()
  next_hour(tab)
  tab.click("Cheesemakers")
  spell(tab, "SEX")
  expect verdict(tab) == "SEX earns $30: 3 riders at $10 each."
  tab.click("Ride")
  tab.reload()
  pass_hours(tab, 9, 18)
  expect text_of(tab, "#fares") == "$30" and tab.texts(css(".report dd"))[1] == "SEX, for $30"
  expect logbook(tab)["3 cheesemakers"] == "SEX"
}

// Leaves the Cheesemakers with E, S and X at 9 am.
fn with_only_a_coarse_word() -> BrowserTab {
  tab = open_game()
  haul(tab, "Harbor", "TYIU", "Mill")
  expect marks(tab).contains("Cheesemakers Ready")
  next_hour(tab)
  tab
}

test "a group with only a coarse word can ride, and asking for a hint in vain costs nothing" {
  tab = with_only_a_coarse_word()
  tab.click("Cheesemakers")
  expect text_of(tab, ".job.open .badge") == "Can ride"
  spell(tab, "X")
  saved = tab.stored(:local, "game")
  expect hint(tab, "Cheesemakers") == "X"
  expect verdict(tab) == "There's no hint for these letters."
  expect tab.stored(:local, "game") == saved

  tab.press("escape")
  spell(tab, "SEX")
  tab.click("Ride")
  expect scoreboard(tab) == "9 am|3 of 110|$30"
}

test "when a group with only a coarse word walks, that word is neither named nor denied" {
  set_time_limit(120s)
  tab = with_only_a_coarse_word()
  pass_hours(tab, 9, 11)
  expect tab.is_visible("The cheesemakers walked. They could have ridden.")
  expect logbook(tab)["3 cheesemakers"] == "Walked. They could have ridden."
}

test "the help says that coarse words aren't suggested, and prints none of them" {
  tab = open_game()
  tab.click("How to play")
  help = text_of(tab, "dialog")
  expect help.contains("The game never suggests a coarse word")
  spaced = help.upper_ascii().bytes.map(byte => if byte is 'A'..='Z' { byte } else { ' ' })
  for word in spaced.words() { expect not words.is_listed(words.coarse, word) }
}
