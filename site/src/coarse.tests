// What the page does about coarse words.
import test_tabs { BrowserTab, css }
import ./playing { open_game, scoreboard, text_of }

with test_tabs

// What the logbook's Word column says for each group, such as "3 cheesemakers".
fn logbook(tab: BrowserTab) -> Map<Text, Text> {
  tab.resize(1200, 2400)
  tab.click("Logbook")
  cells = tab.texts(css("dialog td"))
  Map.of(cells.chunks(5).list(), row => (row[1], row[3]))
}

test "an old game in which a hint's coarse word was ridden opens as it stood" {
  set_time_limit(120s)
  tab = open_game()
  tab.store(
    :local,
    "game",
    `{"deal":{"daily":"2027-03-01"},"moves":[{"ride":[1,[20,21,25]]},"next_hour",{"hint":3},{"ride":[3,[45,43,46]]}`
      + `,"next_hour"`.repeat(9)
      + `]}`,
  )
  tab.reload()
  expect scoreboard(tab).starts_with("6 pm|6 of 110|$18|104|HEN, for $18|2 of 20|")
  log = logbook(tab)
  expect log["3 cheesemakers"] == "SEX (hinted)"

  // Its bikes left the Harbor, and reached the College.
  expect log["3 acrobats"] == "Walked. No word could be made."
  expect log["6 bridesmaids"] == "Walked. OXIDES would have done."
}
