import test_tabs { BrowserTab, css, wait }
import ./playing { changes, next_hour, open_game, pass_hours, spell, suggest, text_of }

with test_tabs

const walked_at_eleven: List<Text> = [
  "The fishmongers walked. No word could be made.",
  "The cheesemakers walked. SIX would have done.",
  "The bridesmaids walked. CHIMED would have done.",
]

fn phone_at_eleven(width: Int, height: Int) -> BrowserTab {
  tab = open_game()
  tab.resize(width, height)
  pass_hours(tab, 8, 11)
  tab
}

// Each is within the window, and above the footer that sticks to its bottom.
fn expect_in_view(tab: BrowserTab, selector: Str) {
  boxes = tab.bounding_boxes(css(selector))
  footer = tab.bounding_box(css(".desk footer"))
  expect not boxes.is_empty()
  for box in boxes { expect box.y >= 0.0 and box.y + box.height <= footer.y }
}

test "on a phone, either way up, the notices cover no bike or control" {
  set_time_limit(120s)
  (width, height) = each((390, 800), (320, 568), (800, 390))
  tab = phone_at_eleven(width, height)
  expect tab.texts(css(".notices p")) == walked_at_eleven and tab.count(css(".toast")) == 0
  notices = tab.bounding_box(css(".notices"))
  for box in tab.bounding_boxes(css(".bike, .crowd, .sign, .idle-van, button")) {
    expect not box.overlaps(notices)
  }

  expect not tab.overflows_horizontally(css("html"))
}

test "a phone shows the notices with the map and the open card, and a word's changes with Ride" {
  set_time_limit(120s)
  tab = phone_at_eleven(390, 800)
  expect_in_view(tab, ".notices p, .bike, nav button, .job.open button")
  tab.click("Geologists")
  spell(tab, "DICE")
  expect changes(tab) == "Librarians: No word → Ready|Night nurses: Ready → No docks"
  expect_in_view(tab, ".changes p, #send")
}

test "a word that's tapped on a phone, or a load that's suggested, brings its changes into view" {
  set_time_limit(120s)
  tab = phone_at_eleven(390, 800)
  tab.click("Geologists")
  for letter in "DICE".chars { tab.click("Take {letter}") }

  expect_in_view(tab, ".changes p, #send")
  for _ in 0..2 {
    suggest(tab, "Librarians")
    expect_in_view(tab, ".verdict, .changes p, #send")
  }
}

test "a phone's notices last for the hour, and a larger screen has toasts instead" {
  tab = phone_at_eleven(390, 800)
  wait(1m)
  expect tab.texts(css(".notices p")) == walked_at_eleven
  tab.resize(1280, 800)
  next_hour(tab)
  expect tab.count(css(".toast")) == 3 and text_of(tab, ".notices") == ""
}

test "a phone shows a warning about a last chance with the button that sends the trip" {
  set_time_limit(120s)
  tab = open_game()
  tab.resize(390, 800)
  next_hour(tab)
  tab.click("Bridesmaids")
  for letter in "INCOME".chars { tab.click("Take {letter}") }

  expect changes(tab).starts_with("Detectives: Can ride → Impossible|")
  expect_in_view(tab, ".changes p, #send")
}
