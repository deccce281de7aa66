import test_tabs { css, wait }
import ./playing {
  changes, expect_in_view, haul, next_hour, open_at_eleven, open_game, pass_hours, spell, text_of,
}

with test_tabs

test "the player is told who walked, and why" {
  tab = open_game()
  next_hour(tab)
  expect text_of(tab, ".toast") == ""
  haul(tab, "Harbor", "ST", "College")
  next_hour(tab)
  expect tab.is_visible("The proofreaders walked. There was nowhere to park.")
  expect tab.is_visible("The detectives walked. CHI would have done.")
}

test "a group isn't reported as having no word once the van has brought it one" {
  tab = open_game()
  pass_hours(tab, 8, 10)

  // With these the Market has PLATES, but they arrive as the fishmongers' last hour ends.
  haul(tab, "Harbor", "ST", "Market")
  next_hour(tab)
  expect tab.is_visible("The cheesemakers walked. No word could be made.")
  expect tab.is_visible("The fishmongers walked. Their letters came too late.")
}

const walked_at_eleven: List<Text> = [
  "The fishmongers walked. No word could be made.",
  "The cheesemakers walked. SIX would have done.",
  "The bridesmaids walked. CHIMED would have done.",
]

test "on a phone, either way up, the notices cover no bike or control" {
  set_time_limit(120s)
  (width, height) = each((390, 800), (320, 568), (800, 390))
  tab = open_at_eleven(width, height)
  expect tab.texts(css(".notices p")) == walked_at_eleven and tab.count(css(".toast")) == 0
  notices = tab.bounding_box(css(".notices"))
  for box in tab.bounding_boxes(css(".bike, .crowd, .sign, .idle-van, button")) {
    expect not box.overlaps(notices)
  }

  expect not tab.overflows_horizontally(css("html"))
}

test "a phone shows the notices with the map and the open card, and a word's changes with Ride" {
  set_time_limit(120s)
  tab = open_at_eleven(390, 800)
  expect_in_view(tab, ".notices p, .bike, nav button, .job.open button")
  tab.click("Geologists")
  spell(tab, "DICE")
  expect changes(tab) == "Librarians: No word → Ready|Night nurses: Ready → No docks"
  expect_in_view(tab, ".changes p, #send")
}

test "a phone's notices last for the hour, and a larger screen has toasts instead" {
  tab = open_at_eleven(390, 800)
  wait(1m)
  expect tab.texts(css(".notices p")) == walked_at_eleven
  tab.resize(1280, 800)
  next_hour(tab)
  expect tab.count(css(".toast")) == 3 and text_of(tab, ".notices") == ""
}

test "an upright tablet has the notices under the score, until a reload" {
  tab = open_at_eleven(768, 1024)
  expect tab.texts(css(".notices p")) == walked_at_eleven and tab.count(css(".toast")) == 0
  tab.reload()
  expect text_of(tab, ".notices") == "" and tab.count(css(".toast")) == 0
}

test "a tablet that's on its side has them as toasts" {
  tab = open_at_eleven(1024, 768)
  expect tab.texts(css(".toast")) == walked_at_eleven.reversed().map(text => "{text} ×")
  expect text_of(tab, ".notices") == ""
}
