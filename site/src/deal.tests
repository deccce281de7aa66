// What a new day shows at each station, from left to right.
import test_tabs { BrowserTab }
import time
import ./fleet { Fleet }
import ./game { Deal, Game }
import ./model
import ./playing { open_date, racks_on_the_card, rows }
import ./schedule
import ./town { Station }

fn racks_on_the_map(tab: BrowserTab) -> List<Text> { rows(tab).chunks(2).list().map(it => it[0]) }

test "a station that would spell an unfit word has its letters in another order" with test_tabs {
  set_time_limit(120s)
  tab = open_date("2027-08-02")
  summit = racks_on_the_map(tab)[0]
  expect summit.bytes.sorted() == "AAEGKKNOTVW".bytes and summit == "GVKTKNWOEAA"
  dealt: List<Text> = [summit, "OLSITSUEB", "DARATREP", "YDLIERA", "OMEOHS", "CIUXNFE"]
  for _ in 0..2 {
    expect racks_on_the_map(tab) == dealt and racks_on_the_card(tab) == dealt
    tab.reload()
  }
}

// Each bike has the id and the station that it was drawn with, since saved moves go by those. Its
// station reads as it was drawn too, unless that would spell an unfit word.
fn expect_fair_deal(fleet: Fleet, drawn: [Text]) {
  expect fleet.bikes.map(bike => (bike.dock.station, bike.letter))
    == Station.all.flat_map(station => drawn[Int(station)].bytes.map(letter => (station, letter)))
  unfit = model.unfit_words()
  for station in Station.all {
    ids = fleet.parked_at(station)
    (shown, rack) = (fleet.letters_of(ids).utf8_lossy(), drawn[Int(station)])
    expect ids.map(id => fleet.bikes[id].dock.number) == List.filled_by(rack.size, number => number)
    expect not unfit.any(word => shown.contains(word))
    expect shown == rack or unfit.any(word => rack.contains(word))
  }
}

test "no date in 2027, nor a practice day, is dealt with an unfit word showing" {
  for number in 0..365 {
    date = time.Date.of(2027, 1, 1)?.plus_days(number) else panic("no such date")
    for deal in [Deal.daily(date), Deal.practice(u16(number))] {
      expect_fair_deal(Game { deal }.replay().fleet, schedule.racks(deal.seed()))
    }
  }
}

test "no unfit word is shown, wherever in a rack it's drawn and whatever is beside it" {
  for word in model.unfit_words() {
    drawn: List<Text> = [word, "E" + word, word + "E", word + "SEX", "TIT" + word, word + word]
    expect_fair_deal(Fleet(drawn), drawn)
  }
}
