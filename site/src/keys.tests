import test_tabs { BrowserTab, css, wait }
import ./playing { open_game, ride, scoreboard, spell, text_of, verdict }

with test_tabs

test "holding Ctrl+Enter ends one hour" {
  tab = open_game()
  tab.key_down("control")
  tab.key_down("enter")
  for _ in 0..20 {
    wait(100ms)
    tab.key_repeat("enter")
  }

  expect text_of(tab, "#time") == "9 am"
}

test "the Enter after a word that was typed during the ride doesn't end another hour" {
  tab = open_game()
  ride(tab, "Proofreaders", "BARK")
  tab.click("Next hour")
  wait(2s)
  spell(tab, "HEM")
  wait(1s)
  tab.press("enter")
  wait(4s)
  expect text_of(tab, "#time") == "9 am"
}

type Way = click | enter_on_the_button | shortcut

// Leaves any keys held down.
fn ask_for_next_hour(tab: BrowserTab, way: Way) {
  match way {
    :click => tab.click("Next hour")
    :enter_on_the_button => {
      tab.focus("Next hour")
      tab.key_down("enter")
    }
    :shortcut => {
      tab.key_down("control")
      tab.key_down("enter")
    }
  }
}

test "asking once ends one hour, however long the keys are held and whenever the next word is begun" {
  set_time_limit(120s)
  (way, has_ride) = (each(Way.all), each(false, true))
  (is_held, first_key) = (each(false, true), each("h", "backspace", "down"))
  tab = open_game()
  tab.set_frame_rate(4)
  if has_ride { ride(tab, "Proofreaders", "BARK") }
  ask_for_next_hour(tab, way)
  if way != :click {
    for _ in 0..if is_held { 8 } else { 0 } {
      wait(400ms)
      tab.key_repeat("enter")
    }

    tab.key_up("enter")
  }

  if way == :shortcut { tab.key_up("control") }
  tab.press(first_key)
  wait(4s)
  tab.press("enter")
  wait(4s)
  expect text_of(tab, "#time") == "9 am"
}

test "Enter sends the van after a click on a letter, a station or the map" {
  set_time_limit(120s)
  tab = open_game()
  tab.click("The van")
  match each("a letter", "a station", "the map") {
    "a letter" => for label in ["From Harbor", "To Market", "Take T"] { tab.click(label) }
    "a station" => {
      tab.click("From Harbor")
      spell(tab, "T")
      tab.click("To Market")
    }
    else => {
      tab.click(css(".bike", text: "X"))
      tab.click(css(".sign", text: "Market"))
    }
  }

  tab.press("enter")
  expect text_of(tab, "#van-status").ends_with(" from Harbor up to Market")
}

test "Enter sends a ride after a click on Shuffle or Hint" {
  (button, score, word) = each(
    ("Shuffle", "8 am|4 of 110|$40", "B|A|R|K"),
    ("Hint (no fare)", "8 am|4 of 110|$0", "B|A|K|E"),
  )
  tab = open_game()
  spell(tab, "BARK")
  tab.click(button)
  tab.press("enter")
  expect scoreboard(tab) == score and text_of(tab, ".reserved") == word
}

test "a letter that's reached by Tab is loaded by Enter or Space, and nothing is sent" {
  tab = open_game()
  for label in ["The van", "To Market", "From Harbor"] { tab.click(label) }

  key = each("enter", "space")
  for load in ["T", "T, Y"] {
    tab.press("tab")
    tab.press(key)
    expect verdict(tab) == "The van will take {load} from Harbor up to Market."
  }

  expect tab.stored(:local, "game") is none
}
