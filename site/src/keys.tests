import test_tabs { wait }
import ./playing { open_game, ride, spell, text_of }

with test_tabs

test "holding Ctrl+Enter ends one hour" {
  tab = open_game()
  tab.key_down("control")
  tab.key_down("enter")
  for _ in 0..20 {
    wait(100ms)
    tab.key_repeat("enter")
  }

  expect text_of(tab, "#time") == "9 am"
}

test "the Enter after a word that was typed during the ride doesn't end another hour" {
  tab = open_game()
  ride(tab, "Proofreaders", "BARK")
  tab.click("Next hour")
  wait(2s)
  spell(tab, "HEM")
  wait(1s)
  tab.press("enter")
  wait(4s)
  expect text_of(tab, "#time") == "9 am"
}
