import test_tabs { css }
import ./playing {
  haul, load, next_hour, offered, open_game, open_with_summit_empty, ride, spell, text_of, verdict,
}

with test_tabs

test "the van brings an impossible group the letters that it needs, once an hour" {
  tab = open_game()
  haul(tab, "Harbor", "ST", "Market")
  expect text_of(tab, "#van-status") == "Hauling S, T from Harbor up to Market"
  expect tab.is_disabled("The van")

  next_hour(tab)
  expect not tab.is_disabled("The van")
  tab.click("Fishmongers")
  expect offered(tab) == "WPAGAELST"
  spell(tab, "PLATES")
  expect verdict(tab) == "PLATES earns $48: 6 riders at $8 each."
}

test "Next hour doesn't throw away a van that's loaded and ready" {
  tab = open_game()
  load(tab, "Harbor", "ST", "Market")
  expect verdict(tab) == "The van will take S, T from Harbor up to Market."
  next_hour(tab)
  expect text_of(tab, "#time") == "8 am"
  expect verdict(tab) == "Before the hour ends, send these bikes off or put them back."

  tab.press("enter")
  next_hour(tab)
  tab.click("Fishmongers")
  expect offered(tab) == "WPAGAELST"
}

test "each station's bikes and free docks allow for the trips that are under way" {
  tab = open_game()
  ride(tab, "Proofreaders", "BARK")
  tab.click("The van")
  expect text_of(tab, `[aria-label="From"] span`)
    == "7 bikes|9 bikes|8 bikes|7 bikes|6 bikes|7 bikes"
  expect text_of(tab, `[aria-label="To"] span`) == "4 free|2 free|0 free|5 free|7 free|9 free"
}

test "the van won't leave empty, overloaded, for where it is, or for too few docks" {
  tab = open_game()
  haul(tab, "Harbor", "", "Mill")
  expect verdict(tab) == "Choose up to 4 bikes to load."
  spell(tab, "SIXTY")
  expect verdict(tab) == "That's 4 bikes already. Put one back first."
  haul(tab, "Harbor", "", "Harbor")
  expect verdict(tab) == "Choose another station to take them to."
  haul(tab, "Harbor", "", "Abbey")
  expect verdict(tab) == "The Abbey has 2 free docks, and the van has 4 bikes."
  expect text_of(tab, "#van-status") == "Can haul up to 4 bikes this hour"

  tab.click("Take X")
  tab.click("Take T")
  expect verdict(tab) == "The van will take S, I from Harbor up to Abbey."
}

test "a load of one I doesn't read as if the van were speaking" {
  tab = open_game()
  load(tab, "College", "I", "Harbor")
  expect verdict(tab) == "The van will take I from College down to Harbor."
}

test "choosing another station to load from puts the bikes back" {
  tab = open_game()
  tab.click("The van")
  spell(tab, "VK")
  expect tab.count(css(`.rack [aria-pressed="true"]`)) == 2
  tab.click("From Mill")
  expect offered(tab) == "EADOFS" and verdict(tab) == "Choose up to 4 bikes to load."
}

test "the van opens when nobody is left to serve" {
  tab = open_game()
  ride(tab, "Proofreaders", "BARK")
  ride(tab, "Detectives", "HEM")
  expect tab.is_visible("Send the van")
}

test "the van's card says when a station has no bikes, or just one free dock" {
  tab = open_with_summit_empty()
  tab.click("The van")
  tab.click("From Summit")
  expect text_of(tab, ".rack") == "There are no bikes at the Summit."
  load(tab, "Mill", "AD", "Harbor")
  expect verdict(tab) == "The Harbor has 1 free dock, and the van has 2 bikes."
}
