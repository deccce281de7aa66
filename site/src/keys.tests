import test_tabs { BrowserTab, wait }
import ./playing { open_game, ride, scoreboard, seated, spell, text_of, verdict }

with test_tabs

test "an hour can be played with just the keys" {
  tab = open_game()
  tab.press("down")
  spell(tab, "HEM")
  tab.press("enter")
  tab.press("up")
  spell(tab, "VKK")
  tab.press("enter")
  expect text_of(tab, "#van-status") == "Hauling V, K, K from Summit down to Harbor"
  spell(tab, "ROBE")
  expect seated(tab) == "ROBE"
  tab.press("enter")
  tab.press("control+enter")
  wait(4s)
  expect scoreboard(tab) == "9 am|7 of 110|$48"
}

test "holding Ctrl+Enter ends one hour" {
  tab = open_game()
  tab.key_down("control")
  tab.key_down("enter")
  for _ in 0..20 {
    wait(100ms)
    tab.key_repeat("enter")
  }

  expect text_of(tab, "#time") == "9 am"
}

type Way = click | enter_on_the_button | shortcut

// Leaves any keys held down.
fn ask_for_next_hour(tab: BrowserTab, way: Way) {
  match way {
    :click => tab.click("Next hour")
    :enter_on_the_button => {
      tab.focus("Next hour")
      tab.key_down("enter")
    }
    :shortcut => {
      tab.key_down("control")
      tab.key_down("enter")
    }
  }
}

test "asking once ends one hour, however long the keys are held and whenever the next word is begun" {
  set_time_limit(120s)
  (way, has_ride) = (each(Way.all), each(false, true))
  (is_held, first_key) = (each(false, true), each("h", "backspace", "down"))
  tab = open_game()
  tab.set_frame_rate(4)
  if has_ride { ride(tab, "Proofreaders", "BARK") }
  ask_for_next_hour(tab, way)
  if way != :click {
    for _ in 0..if is_held { 8 } else { 0 } {
      wait(400ms)
      tab.key_repeat("enter")
    }

    tab.key_up("enter")
  }

  if way == :shortcut { tab.key_up("control") }
  tab.press(first_key)
  wait(4s)
  tab.press("enter")
  wait(4s)
  expect text_of(tab, "#time") == "9 am"
}

test "every letter of the alphabet can be typed" {
  tab = open_game()
  for letter in "ABCDEFGHIJKLMNOPQRSTUVWXYZ".chars {
    spell(tab, "{letter}")
    if "RKKEBRVALOE".contains("{letter}") {
      expect seated(tab) == "{letter}"
    } else {
      expect verdict(tab) == "There's no {letter} at the Summit."
    }

    tab.press("escape")
  }
}
