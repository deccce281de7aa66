import test_tabs
import ./playing {
  badge, changes, next_hour, open_date, open_game, pass_hours, spell, suggest, verdict,
}

with test_tabs

test "a suggested load says that it would strand a group on its last chance, and can still go" {
  tab = open_date("2027-01-09")
  next_hour(tab)
  suggest(tab, "Cousins")
  expect verdict(tab) == "The van will take C, E from Abbey down to College."
  expect changes(tab) == "Jugglers: Can ride → Needs docks|Cousins: No docks → Ready"
  expect badge(tab, "Jugglers") == "Can ride"
  tab.click("Send the van")
  expect badge(tab, "Jugglers") == "Needs docks" and changes(tab) == ""
}

test "a ride says whose docks or letters it would take, and at 5 pm who it would help" {
  tab = open_game()
  next_hour(tab)
  tab.click("Cheesemakers")
  spell(tab, "SET")
  expect changes(tab) == "Proofreaders: Can ride → Needs docks|Poets: Ready → No docks"
  tab.press("escape")
  expect changes(tab) == ""
  tab.click("Bridesmaids")
  spell(tab, "INCOME")
  expect changes(tab) == "Detectives: Can ride → Impossible|Geologists: Ready → No word"
  tab.press("escape")
  pass_hours(tab, 9, 17)
  tab.click("Tuba players")
  spell(tab, "BAKE")
  expect changes(tab) == "Sailors: Needs docks → Can ride"
}
