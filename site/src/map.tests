import test_tabs { BrowserTab, css, wait }
import ./playing {
  haul, next_hour, offered, open_game, ride, rows, scoreboard, seated, spell, text_of, verdict,
}

with test_tabs

fn drawing(tab: BrowserTab) -> Text { rows(tab).join("/") }

test "the town opens with all of its stations, docks and bikes" {
  set_time_limit(120s)
  tab = open_game()
  expect text_of(tab, ".sign") == "Summit|Abbey|College|Market|Mill|Harbor"
  expect tab.count(css(".dock")) == 75 and tab.count(css(".bike.vowel")) == 20
  expect drawing(tab) == "RKKEBRVALOE//UATORSTNI//HECIONDM//WPAGAEL//EADOFS//TYEISXU/"
  expect text_of(tab, ".crowd") == "4 ↓ College|3 ↓ Market"
  expect tab.count(css(".crowd .person")) == 7
}

test "trips line up on the road, reserve their docks, and park in them when the hour ends" {
  set_time_limit(120s)
  tab = open_game()
  spell(tab, "BA")
  expect rows(tab)[..2] == ["RKKERVLOE", "BA"] and tab.count(css(".reserved")) == 0
  ride(tab, "Proofreaders", "RK")
  haul(tab, "Summit", "VK", "Harbor")
  expect drawing(tab) == "ERLOE/BARKVK/UATORSTNI//HECIONDM//WPAGAEL//EADOFS//TYEISXU/"
  expect text_of(tab, `.reserved[data-station="college"]`) == "B|A|R|K"
  expect text_of(tab, `.reserved[data-station="harbor"]`) == "V|K"
  expect text_of(tab, ".fare") == "+$40"
  expect tab.count(css(".rider")) == 4 and tab.count(css(".flatbed")) == 2

  next_hour(tab)
  expect drawing(tab) == "ERLOE//UATORSTNI//HECIONDMBARK//WPAGAEL//EADOFS//TYEISXUVK/"
  expect tab.count(css(".reserved")) == 0 and tab.count(css(".idle-van")) == 1
}

test "a group and its bikes can be chosen on the map, but not another station's bikes" {
  tab = open_game()
  tab.click(css(".crowd", text: "3 ↓ Market"))
  tab.click(css(".bike", text: "H"))
  expect offered(tab) == "HECIONDM" and seated(tab) == "H"
  tab.click(css(".bike", text: "X"))
  expect verdict(tab) == "That bike is at the Harbor, and this trip starts at the College."
  tab.click(css(".bike", text: "H"))
  expect seated(tab) == ""

  ride(tab, "Proofreaders", "BARK")
  tab.click(css(".bike", text: "B"))
  expect verdict(tab) == "That bike is already on the road."
}

test "the van can be loaded and aimed on the map" {
  tab = open_game()
  tab.click(css(".idle-van"))
  for letter in ["V", "X", "Y"] { tab.click(css(".bike", text: letter)) }

  tab.click(css(".sign", text: "Market"))
  expect verdict(tab) == "The van will take X, Y from Harbor up to Market."
}

test "a word rides to its destination's road before it parks, and nothing can be started meanwhile" {
  set_time_limit(120s)
  tab = open_game()
  ride(tab, "Proofreaders", "BARK")
  tab.click("Next hour")
  wait(2400ms)
  expect rows(tab)[4..6] == ["HECIONDM", "BARK"] and scoreboard(tab) == "8 am|4 of 110|$40"
  tab.click(css(".crowd"))
  spell(tab, "HEM")
  tab.press("enter")
  wait(1s)
  expect scoreboard(tab) == "9 am|4 of 110|$40" and seated(tab) == ""
}

test "a double click ends one hour, and a reload during the ride loses nothing" {
  set_time_limit(120s)
  tab = open_game()
  tab.double_click("Next hour")
  wait(4s)
  expect scoreboard(tab) == "9 am|0 of 110|$0"

  ride(tab, "Proofreaders", "BARK")
  tab.click("Next hour")
  wait(1s)
  tab.reload()
  expect scoreboard(tab) == "10 am|4 of 110|$40" and rows(tab)[4] == "HECIONDMBARK"
}

test "each waiting group has its own place on the map, and shows how it stands" {
  tab = open_game()
  ride(tab, "Proofreaders", "BARK")
  next_hour(tab)
  expect text_of(tab, ".crowd") == "3 ↓ Market|6 ↓ Harbor|3 ↑ College|6 ↓ Mill"
  expect text_of(tab, ".crowd.impossible") == "6 ↓ Harbor"
  expect text_of(tab, ".crowd.no-room") == "3 ↑ College"
  expect text_of(tab, ".crowd.restless.chosen") == "3 ↓ Market"

  // Both of these are at the College.
  expect tab.attribute(css(".crowd", text: "3 ↓ Market"), "transform")
    != tab.attribute(css(".crowd", text: "6 ↓ Mill"), "transform")
}

test "next hour's groups stand on the map, and join the queue when they come" {
  tab = open_game()
  expect text_of(tab, ".newcomers .caption") == "6 ↓ Harbor|3 ↑ College|6 ↓ Mill"
  expect text_of(tab, ".newcomers .due") == "at 9 am|at 9 am|at 9 am"
  expect tab.count(css(".newcomers .person")) == 15
  next_hour(tab)
  expect text_of(tab, ".crowd").ends_with("6 ↓ Harbor|3 ↑ College|6 ↓ Mill")
  expect text_of(tab, ".newcomers .due") == "at 10 am|at 10 am|at 10 am"
}
