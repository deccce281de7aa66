// What a new day shows at each station, from left to right.
import test_tabs { BrowserTab }
import ./playing { offered, open_date, rows, scoreboard }
import ./town { Station }

// What the van's card offers at each station, from the summit down.
fn racks_on_the_card(tab: BrowserTab) -> List<Text> {
  tab.click("The van")
  Station.all.map(station => {
    tab.click("From {station.label}")
    offered(tab)
  })
}

fn racks_on_the_map(tab: BrowserTab) -> List<Text> { rows(tab).chunks(2).list().map(it => it[0]) }

test "a station that would spell a coarse word has its letters in another order" with test_tabs {
  set_time_limit(120s)
  tab = open_date("2027-08-02")
  summit = racks_on_the_map(tab)[0]
  expect summit.bytes.sorted() == "AAEGKKNOTVW".bytes and not summit.contains("WANK")
  dealt: List<Text> = [summit, "OLSITSUEB", "DARATREP", "YDLIERA", "OMEOHS", "CIUXNFE"]
  for _ in 0..2 {
    expect racks_on_the_map(tab) == dealt and racks_on_the_card(tab) == dealt
    tab.reload()
  }
}

test "a game that was saved when the Harbor read UDDASEX has the same bikes" with test_tabs {
  tab = open_date("2027-08-04")
  tab.store(
    :local,
    "game",
    `{"deal":{"daily":"2027-08-04"},"moves":[{"haul":["harbor","mill",[41,47]]},{"ride":[0,[11,17]]},"next_hour"]}`,
  )
  tab.reload()
  expect scoreboard(tab) == "9 am|2 of 107|$10"
  racks = racks_on_the_card(tab)
  expect racks[4].bytes.sorted() == "AIIRSTUX".bytes and racks[5].bytes.sorted() == "ADDES".bytes
}
