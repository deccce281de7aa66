import test_tabs { css }
import ./playing { marks, next_hour, open_game, text_of }

with test_tabs

test "the outlook has the groups that stay and then the newcomers, each with its mark" {
  tab = open_game()
  expect text_of(tab, ".outlook h2") == "Outlook for 9 am"
  expect marks(tab)
    == "Proofreaders Ready|Detectives Ready|Fishmongers No word|Cheesemakers Ready|Bridesmaids Ready"
  expect text_of(tab, ".outlook .size") == "4|3|6|3|6"
  expect tab.texts(css(".outlook li small"))[1..4]
    == ["College down to Market", "Market down to Harbor", "Harbor up to College"]

  next_hour(tab)
  expect text_of(tab, ".outlook strong")
    == "Fishmongers|Cheesemakers|Bridesmaids|Poets|Plumbers|Geologists"
  for _ in 9..11 { next_hour(tab) }

  expect marks(tab).contains("Acrobats No docks")
}

test "the last hour has no outlook" {
  tab = open_game()
  for _ in 8..16 { next_hour(tab) }

  expect text_of(tab, ".outlook h2") == "Outlook for 5 pm"
  next_hour(tab)
  expect text_of(tab, "#time") == "5 pm" and tab.count(css(".outlook")) == 0
}
