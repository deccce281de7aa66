import test_tabs { css }
import ./playing { haul, next_hour, open_game, ride, text_of }

with test_tabs

test "the help explains the outlook, the preview and what a suggestion costs" {
  tab = open_game()
  tab.click("How to play")
  for phrase in ["No docks", "No word", "as if it had been sent", "even if you undo the load"] {
    expect tab.has_text(css("dialog"), phrase)
  }
}

test "the prompt follows the first hour, and then goes" {
  tab = open_game()
  expect text_of(tab, ".prompt").starts_with("The bikes are letters.")
  ride(tab, "Proofreaders", "BARK")
  ride(tab, "Detectives", "HEM")
  expect text_of(tab, ".prompt").starts_with("The van can take bikes")
  haul(tab, "Harbor", "X", "Mill")
  expect text_of(tab, ".prompt").starts_with("That's all for now.")
  next_hour(tab)
  expect tab.count(css(".prompt")) == 0
}
