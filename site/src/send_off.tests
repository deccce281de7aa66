// What the open card says that its trip would change.
import test_tabs { css }
import ./playing {
  badge, changes, expect_in_view, load, marks, next_hour, open_at_eleven, open_date, open_game,
  pass_hours, ride, spell, suggest, text_of, verdict,
}

with test_tabs

test "a load is previewed, and the card names who it would help and who it would strand" {
  tab = open_game()
  ride(tab, "Proofreaders", "KEEL")
  expect marks(tab).contains("Cheesemakers No docks")
  load(tab, "College", "CDE", "Summit")
  expect changes(tab) == "Cheesemakers: No docks → Ready|Bridesmaids: Ready → No word"
  expect text_of(tab, ".outlook h2") == "Outlook for 9 am, as if this load had been sent"
}

test "a suggested load says that it would strand a group on its last chance, and can still go" {
  tab = open_date("2027-01-09")
  next_hour(tab)
  suggest(tab, "Cousins")
  expect verdict(tab) == "The van will take C, E from Abbey down to College."
  expect changes(tab) == "Jugglers: Can ride → Needs docks|Cousins: No docks → Ready"
  expect badge(tab, "Jugglers") == "Can ride"
  tab.click("Send the van")
  expect badge(tab, "Jugglers") == "Needs docks" and changes(tab) == ""
}

test "a ride says whose docks or letters it would take, and at 5 pm who it would help" {
  tab = open_game()
  next_hour(tab)
  tab.click("Cheesemakers")
  spell(tab, "SET")
  expect changes(tab) == "Proofreaders: Can ride → Needs docks|Poets: Ready → No docks"
  tab.press("escape")
  expect changes(tab) == ""
  tab.click("Bridesmaids")
  spell(tab, "INCOME")
  expect changes(tab) == "Detectives: Can ride → Impossible|Geologists: Ready → No word"
  tab.press("escape")
  pass_hours(tab, 9, 17)
  tab.click("Tuba players")
  spell(tab, "BAKE")
  expect changes(tab) == "Sailors: Needs docks → Can ride"
}

test "last chances come first, and a line is green if it gains a ride and red if it loses one" {
  tab = open_game()
  pass_hours(tab, 8, 16)
  load(tab, "Summit", "ABV", "Market")
  lines: List<Text> = [
    "Grandmothers: Needs docks → Impossible",
    "Bakers: Can ride → Needs docks",
    "Retired spies: Can ride → Needs docks",
    "Sailors: No docks → Ready",
    "Tax inspectors: Ready → No docks",
  ]
  expect tab.texts(css(".changes p")) == lines
  expect tab.texts(css(".changes .success")) == [lines[3]]
  expect tab.texts(css(".changes .danger")) == [lines[1], lines[2], lines[4]]
  expect tab.count(css(".changes .warning")) == 0
}

test "a word that's tapped on a phone, or a load that's suggested, brings its changes into view" {
  set_time_limit(120s)
  tab = open_at_eleven(390, 800)
  tab.click("Geologists")
  for letter in "DICE".chars { tab.click("Take {letter}") }

  expect_in_view(tab, ".changes p, #send")
  for _ in 0..2 {
    suggest(tab, "Librarians")
    expect_in_view(tab, ".verdict, .changes p, #send")
  }
}

test "a phone shows a warning about a last chance with the button that sends the trip" {
  set_time_limit(120s)
  tab = open_game()
  tab.resize(390, 800)
  next_hour(tab)
  tab.click("Bridesmaids")
  for letter in "INCOME".chars { tab.click("Take {letter}") }

  expect changes(tab).starts_with("Detectives: Can ride → Impossible|")
  expect_in_view(tab, ".changes p, #send")
}
