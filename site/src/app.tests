import test_tabs { css, open_tab }

with test_tabs

test "the town opens with all of its stations, docks and bikes" {
  tab = open_tab("/")
  expect tab.texts(css(".sign")) == ["Summit", "Abbey", "College", "Market", "Mill", "Harbor"]
  expect tab.count(css(".dock")) == 75 and tab.count(css(".bike")) == 48
  expect tab.count(css(".bike.vowel")) == 20
}
