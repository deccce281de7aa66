import test_tabs { css, open_tab }

with test_tabs

test "no run of clicks, keys and reloads breaks the page" {
  set_time_limit(120s)
  open_tab("/").run_random_steps(80)
}

test "the page fits a phone, with the map and the whole of the first group's card in sight" {
  set_time_limit(120s)
  tab = open_tab("/")
  tab.resize(390, 844)
  tab.click("Take B")
  expect not tab.overflows_horizontally(css("html"))
  (card, footer) = (tab.bounding_box(css(".job.open")), tab.bounding_box(css(".desk footer")))
  expect card.y + card.height <= footer.y
  expect footer.y + footer.height <= 844.0
}
