import test_tabs { css, open_tab }
import ./playing {
  badge, next_hour, open_date, racks_on_the_card, spell, text_of, verdict, waiting,
}

with test_tabs

test "no run of clicks, keys and reloads breaks the page" {
  set_time_limit(120s)
  open_tab("/").run_random_steps(80)
}

test "the page fits a phone, with the map and the whole of the first group's card in sight" {
  set_time_limit(120s)
  tab = open_tab("/")
  tab.resize(390, 844)
  tab.click("Take B")
  expect not tab.overflows_horizontally(css("html"))
  (card, footer) = (tab.bounding_box(css(".job.open")), tab.bounding_box(css(".desk footer")))
  expect card.y + card.height <= footer.y
  expect footer.y + footer.height <= 844.0
}

test "README.md's first hour plays as it's written, whatever the date" {
  set_time_limit(120s)
  tab = open_date(each("2027-01-09", "2027-03-01", "2027-08-02", "2028-02-29", "2099-12-31"))
  tab.set_frame_rate(4)
  for label in ["The van", "From Summit", "To Harbor"] { tab.click(label) }
  spell(tab, "VKK")
  expect verdict(tab) == "The van will take V, K, K from Summit down to Harbor."
  tab.press("enter")
  expect text_of(tab, `.reserved[data-station="harbor"]`) == "V|K|K"

  if waiting(tab).split('|').list().first_where(name => badge(tab, name) == "Can ride")
      is some(name) {
    tab.click(name)
    tab.click("Hint (no fare)")
    tab.press("enter")
    expect not text_of(tab, "#carried").starts_with("0 ")
  }

  next_hour(tab)
  expect text_of(tab, "#time") == "9 am" and racks_on_the_card(tab)[5].contains("VKK")
}
