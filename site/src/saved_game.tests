// Keeping the game in the browser, and opening what this version or an earlier one saved.
import test_tabs { css, wait }
import ./playing {
  logbook, next_hour, open_game, open_saved, racks_on_the_card, ride, scoreboard, text_of,
}

with test_tabs

test "a game that's left overnight goes on, and the next date deals another" {
  tab = open_game()
  ride(tab, "Proofreaders", "BARK")
  wait(24h)
  tab.reload()
  expect scoreboard(tab) == "8 am|4 of 110|$40"
  tab.click("Start a day")
  tab.click("Play today's date")
  tab.click("Start a day")
  expect tab.has_text(css("dialog"), "This game is 2027-03-02.")
}

test "a saved game that can't be read gives way to a new one" {
  tab = open_saved("KKV")
  ride(tab, "Proofreaders", "BARK")
  expect scoreboard(tab) == "8 am|4 of 110|$40"
}

test "a saved move that the rules refuse is skipped, with no message" {
  // The first ride spells RKKE.
  tab = open_saved(
    `{"deal":{"daily":"2027-03-01"},"moves":[{"ride":[0,[0,1,2,3]]},{"ride":[1,[20,21,25]]},"next_hour"]}`
  )
  expect scoreboard(tab) == "9 am|3 of 110|$18"
  expect text_of(tab, ".job:has(.last-chance) strong") == "Proofreaders"
  expect text_of(tab, ".toast, .notices p, .verdict.danger, [role=alert]") == ""
}

test "the game goes on when the browser has no room to save it, and a hint still costs the fare" {
  tab = open_game()
  tab.set_storage_full(true)
  ride(tab, "Proofreaders", "BARK")
  tab.click("Hint (no fare)")
  tab.click("Ride")
  next_hour(tab)
  expect scoreboard(tab) == "9 am|7 of 110|$40"
}

test "a game that was saved before there was an outlook opens as it stood" {
  tab = open_saved(
    `{"deal":{"daily":"2027-03-01"},"moves":[{"ride":[0,[4,7,0,1]]},{"hint":1},{"ride":[1,[22,20,23]]},{"haul":["harbor","mill",[45,41]]},"next_hour"]}`
  )
  expect scoreboard(tab) == "9 am|7 of 110|$40"
  expect text_of(tab, ".groups .badge") == "Can ride|Impossible|Needs docks"
}

test "an old game's logbook no longer offers a coarse word" {
  set_time_limit(120s)
  tab = open_saved(`{"deal":{"daily":"2027-03-01"},"moves":["next_hour","next_hour","next_hour"]}`)
  expect logbook(tab)["3 cheesemakers"] == "Walked. SIX would have done."
}

test "an old game in which a hint's coarse word was ridden opens as it stood" {
  set_time_limit(120s)
  tab = open_saved(
    `{"deal":{"daily":"2027-03-01"},"moves":[{"ride":[1,[20,21,25]]},"next_hour",{"hint":3},{"ride":[3,[45,43,46]]}`
      + `,"next_hour"`.repeat(9)
      + `]}`
  )
  expect scoreboard(tab).starts_with("6 pm|6 of 110|$18|104|HEN, for $18|2 of 20|")
  log = logbook(tab)
  expect log["3 cheesemakers"] == "SEX (hinted)"

  // Its bikes left the Harbor, and reached the College.
  expect log["3 acrobats"] == "Walked. No word could be made."
  expect log["6 bridesmaids"] == "Walked. OXIDES would have done."
}

test "a game that was saved when the Harbor read UDDASEX has the same bikes" {
  tab = open_saved(
    `{"deal":{"daily":"2027-08-04"},"moves":[{"haul":["harbor","mill",[41,47]]},{"ride":[0,[11,17]]},"next_hour"]}`
  )
  expect scoreboard(tab) == "9 am|2 of 107|$10"
  racks = racks_on_the_card(tab)
  expect racks[4].bytes.sorted() == "AIIRSTUX".bytes and racks[5].bytes.sorted() == "ADDES".bytes
}
