import test_tabs { BrowserTab, css, wait }
import ./playing { load, open_game, ride, scoreboard, spell, text_of, verdict }

with test_tabs

test "Enter sends the van after a click on a letter, a station or the map" {
  set_time_limit(120s)
  tab = open_game()
  tab.click("The van")
  match each("a letter", "a station", "the map") {
    "a letter" => for label in ["From Harbor", "To Market", "Take T"] { tab.click(label) }
    "a station" => {
      tab.click("From Harbor")
      spell(tab, "T")
      tab.click("To Market")
    }
    else => {
      tab.click(css(".bike", text: "X"))
      tab.click(css(".sign", text: "Market"))
    }
  }

  tab.press("enter")
  expect text_of(tab, "#van-status").ends_with(" from Harbor up to Market")
}

test "Enter sends a ride after a click on Shuffle or Hint" {
  (button, score, word) = each(
    ("Shuffle", "8 am|4 of 110|$40", "B|A|R|K"),
    ("Hint (no fare)", "8 am|4 of 110|$0", "B|A|K|E"),
  )
  tab = open_game()
  spell(tab, "BARK")
  tab.click(button)
  tab.press("enter")
  expect scoreboard(tab) == score and text_of(tab, ".reserved") == word
}

test "a letter that's reached by Tab is loaded by Enter or Space, and nothing is sent" {
  tab = open_game()
  for label in ["The van", "To Market", "From Harbor"] { tab.click(label) }

  key = each("enter", "space")
  for letters in ["T", "T, Y"] {
    tab.press("tab")
    tab.press(key)
    expect verdict(tab) == "The van will take {letters} from Harbor up to Market."
  }

  expect tab.stored(:local, "game") is none
}

// Each kind of thing that can be clicked in a card or on the map, whether it finishes the trip,
// spoils it or leaves it as it was.
const ride_clicks: List<Text> = [
  ".job.open .job-title",
  ".job:not(.open) .job-title[aria-label=Detectives]",
  ".verdict",
  ".seats button:first-child",
  ".rack button:first-child",
  ".rack button:nth-child(6)",
  ".rack button:last-child",
  ".row button:first-child",
  ".row button:nth-child(2)",
  ".bike[data-id='1']",
  ".bike[data-id='47']",
  ".sign.destination",
  ".crowd.chosen",
]

const van_clicks: List<Text> = [
  ".job.open .job-title", "[aria-label='From Harbor']", "[aria-label='From Mill']",
  "[aria-label='To Market']", "[aria-label='To Summit']", ".rack button:first-child",
  ".rack button:last-child", ".bike[data-id='41']", ".bike[data-id='0']", ".sign.destination",
]

// Has a trip that's ready, in a browser of its own.
fn with_a_trip(browser: Str, is_van: Bool) -> BrowserTab {
  tab = open_game(browser: browser)
  if is_van { load(tab, "Harbor", "TY", "Mill") } else { spell(tab, "BARK") }
  tab
}

fn outcome(tab: BrowserTab) -> (Text?, Text) { (tab.stored(:local, "game"), text_of(tab, ".desk")) }

test "after any click in a card or on the map, Enter does just what the card's own button does" {
  set_time_limit(120s)
  is_van = each(false, true)
  target = css(each(if is_van { van_clicks } else { ride_clicks }))
  (by_key, by_button) = (with_a_trip("key", is_van), with_a_trip("button", is_van))
  for tab in [by_key, by_button] { tab.click(target) }

  by_key.press("enter")
  by_button.click(css("#send"))
  expect outcome(by_key) == outcome(by_button)
}

test "a button that's given the focus after a click is pressed by Enter or Space" {
  set_time_limit(120s)
  (label, key) = (each("Take X", "To Market", "Detectives", "Next hour"), each("enter", "space"))
  (by_key, by_click) = (with_a_trip("key", true), with_a_trip("click", true))
  for tab in [by_key, by_click] { tab.click("Take S") }

  by_key.focus(label)
  by_key.press(key)
  by_click.click(label)
  expect outcome(by_key) == outcome(by_click) and by_key.stored(:local, "game") is none
}

test "Enter still sends after a look at another window, which gives the focus back to the letter" {
  tab = with_a_trip("tab", true)
  tab.click("Take S")
  tab.fire_event("Take S", "focusin")
  tab.press("enter")
  expect text_of(tab, "#van-status") == "Hauling T, Y, S from Harbor up to Mill"
}

test "Enter presses a toolbar's button that was clicked, unless the map has been clicked since" {
  set_time_limit(120s)
  tab = with_a_trip("tab", true)
  for label in ["Take S", "Turn sound on"] { tab.click(label) }

  tab.press("enter")
  expect tab.is_visible("Turn sound on") and tab.stored(:local, "game") is none
  tab.click(css(".bike", text: "X"))
  tab.press("enter")
  expect text_of(tab, "#van-status") == "Hauling T, Y, S, X from Harbor up to Mill"
}

test "the Enter after a word that was typed during the ride doesn't end another hour" {
  tab = open_game()
  ride(tab, "Proofreaders", "BARK")
  tab.click("Next hour")
  wait(2s)
  spell(tab, "HEM")
  wait(1s)
  tab.press("enter")
  wait(4s)
  expect text_of(tab, "#time") == "9 am"
}

test "Ride takes the focus when a word's last seat is filled, but Send the van doesn't" {
  tab = open_game()
  tab.click("Detectives")
  for label in ["Take H", "Take E"] { tab.press_in(label, "enter") }
  expect tab.is_focused("Take E")
  tab.press_in("Take M", "enter")
  expect tab.is_focused("Ride")
  tab.press("enter")
  expect scoreboard(tab) == "8 am|3 of 110|$24"

  for label in ["The van", "From Harbor"] { tab.click(label) }
  for letter in "SIXT".chars { tab.press_in("Take {letter}", "enter") }
  expect tab.is_focused("Take T") and tab.count(css(`.rack [aria-pressed="true"]`)) == 4
}
