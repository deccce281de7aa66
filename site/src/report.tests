import test_tabs { BrowserTab, css, wait }
import ./playing {
  haul, next_hour, offered, open_game, open_saved, open_with_summit_empty, pass_hours, ride,
  scoreboard, seated, text_of,
}

with test_tabs

// Serves three groups, one of them after a hint, and lets the rest of the day go by.
fn play_a_lazy_day() -> BrowserTab {
  tab = open_game()
  tab.set_frame_rate(4)
  ride(tab, "Proofreaders", "LORE")
  tab.click("Hint (no fare)")
  tab.click("Ride")
  haul(tab, "Summit", "BREA", "Harbor")
  next_hour(tab)
  ride(tab, "Cheesemakers", "SIX")
  pass_hours(tab, 9, 17)
  tab.click("Close for the day")
  wait(1s)
  tab
}

test "the report adds up the day" {
  tab = play_a_lazy_day()
  expect scoreboard(tab).starts_with("6 pm|10 of 110|$46") and text_of(tab, ".stars") == "☆☆☆"
  expect text_of(tab, ".report dd") == "100|SIX, for $30|4 of 20|K, K, V"
  tab.click("Copy my result")
  expect tab.copied()
    == "All the Vowels Roll Downhill, 2027-03-01\n☆☆☆ 10 of 110 riders, $46\n"
      + "🟩🟨⬜🟩{"⬜".repeat(9)}\n{"⬜".repeat(13)}"

  tab.press("control+enter")
  tab.press("down")
  tab.click(css(".idle-van"))
  wait(1s)
  expect tab.count(css(".sign.destination")) == 0
  expect text_of(tab, "#time") == "6 pm" and tab.count(css(".crowd")) == 0
}

test "the logbook has each group's word, or why it walked" {
  set_time_limit(120s)
  tab = play_a_lazy_day()
  tab.click("See every group's word")
  expect tab.texts(css("dialog td"))[..15] == [
    "8 am", "4 proofreaders", "Summit down to College", "LORE", "$16",
    "8 am", "3 detectives", "College down to Market", "CHI (hinted)", "$0",
    "9 am", "6 fishmongers", "Market down to Harbor", "Walked. AWEIGH would have done.", "$0",
  ]
}

test "another day can be played, or the same one again" {
  tab = play_a_lazy_day()
  tab.click("Play another day")
  tab.click("Start this one over")
  expect scoreboard(tab) == "8 am|0 of 110|$0" and offered(tab) == "RKKEBRVALOE"
  expect tab.count(css("dialog")) == 0
}

test "every hint can be ridden, all day, and enough riders earn a star" {
  set_time_limit(120s)
  tab = open_game()
  tab.set_frame_rate(4)
  var carried = 0
  for _ in 8..18 {
    while tab.is_visible("Hint (no fare)") {
      tab.click("Hint (no fare)")
      carried += seated(tab).size
      tab.click("Ride")
      expect text_of(tab, "#carried") == "{carried} of 110"
    }

    tab.press("control+enter")
    wait(4s)
  }

  expect 55 <= carried < 72 and text_of(tab, ".stars") == "★☆☆"
  expect text_of(tab, ".goal.reached") == "★55"
    and text_of(tab, ".report h2") == "The wheels kept turning"
  expect tab.texts(css(".report dd"))[0] == "{110 - carried}"
}

test "a day with no rides has no best word, and the summit may be left with nothing" {
  tab = open_with_summit_empty()
  pass_hours(tab, 11, 18)
  expect text_of(tab, ".report h2") == "A good day for walking"
  expect text_of(tab, ".report dt") == "Riders who walked|Vowels at the harbor|Left at the summit"
  expect text_of(tab, ".report dd") == "110|5 of 20|Nothing at all"
}

test "a practice day's result is copied under its number" {
  tab = open_saved(`{"deal":{"practice":7},"moves":[]}`)
  pass_hours(tab, 8, 18)
  tab.click("Copy my result")
  expect tab.is_visible("Copied.")
  row = "⬜".repeat(13)
  expect tab.copied()
    == "All the Vowels Roll Downhill, practice day 7\n☆☆☆ 0 of 105 riders, $0\n{row}\n{row}"
}
