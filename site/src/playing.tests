// Helpers for the page tests. Their clock starts on March 1, 2027, so this is the day that they
// get:
//
//   Summit   RKKEBRVALOE    8 am  Proofreaders  4  Summit to College
//   Abbey    UATORSTNI      8 am  Detectives    3  College to Market
//   College  HECIONDM       9 am  Fishmongers   6  Market to Harbor
//   Market   WPAGAEL        9 am  Cheesemakers  3  Harbor to College
//   Mill     EADOFS         9 am  Bridesmaids   6  College to Mill
//   Harbor   TYEISXU       10 am  Poets, Plumbers and Geologists
import test_tabs { BrowserTab, css, open_tab, wait }
import ./town { Station }

// The outlook as that day opens, as `marks` gives it.
pub const opening_marks =
  "Proofreaders Ready|Detectives Ready|Fishmongers No word|Cheesemakers Ready|Bridesmaids Ready"

// The sound is off, since the simulated browser has no audio and Chromium is much slower.
pub fn open_game(browser: Str = "tab") -> BrowserTab {
  tab = open_tab("/", browser: browser)
  tab.store(:local, "muted", "true")
  tab
}

// Loads the page in a browser that has this saved as its game.
pub fn open_saved(saved: Str) -> BrowserTab {
  tab = open_game()
  tab.store(:local, "game", saved)
  tab.reload()
  tab
}

// A new game of another date, such as "2027-08-02".
pub fn open_date(date: Str) -> BrowserTab {
  open_saved(`{"deal":{"daily":"` + date + `"},"moves":[]}`)
}

// A window of this size at 11 am, when three groups have just walked.
pub fn open_at_eleven(width: Int, height: Int) -> BrowserTab {
  tab = open_game()
  tab.resize(width, height)
  pass_hours(tab, 8, 11)
  tab
}

// The van has taken every bike from the Summit, and it's 11 am.
pub fn open_with_summit_empty() -> BrowserTab {
  tab = open_game()
  for (letters, to) in [("RKKE", "Harbor"), ("BRVA", "Harbor"), ("LOE", "Mill")] {
    haul(tab, "Summit", letters, to)
    next_hour(tab)
  }

  tab
}

pub fn spell(tab: BrowserTab, word: Str) {
  for letter in word.lower_ascii().chars { tab.press("{letter}") }
}

pub fn ride(tab: BrowserTab, group: Str, word: Str) {
  tab.click(group)
  spell(tab, word)
  tab.press("enter")
}

pub fn next_hour(tab: BrowserTab) {
  tab.click("Next hour")
  wait(4s)
}

// Ends each hour from the one that starts at `from`, until it's `to`.
pub fn pass_hours(tab: BrowserTab, from: Int, to: Int) {
  for hour in from..to {
    tab.click(if hour == 17 { "Close for the day" } else { "Next hour" })
    wait(4s)
  }
}

pub fn text_of(tab: BrowserTab, selector: Str) -> Text { tab.texts(css(selector)).join("|") }
pub fn seated(tab: BrowserTab) -> Text { tab.texts(css(".seats b")).join("") }
pub fn offered(tab: BrowserTab) -> Text { tab.texts(css(".rack b")).join("") }
pub fn verdict(tab: BrowserTab) -> Text { text_of(tab, ".verdict") }
pub fn waiting(tab: BrowserTab) -> Text { text_of(tab, ".groups strong") }

pub fn badge(tab: BrowserTab, group: Str) -> Text {
  text_of(tab, ".job-title[aria-label='{group}'] .badge")
}

// Each name in the outlook, with its mark.
pub fn marks(tab: BrowserTab) -> Text {
  (names, badges) = (tab.texts(css(".outlook strong")), tab.texts(css(".outlook li .badge")))
  List.filled_by(names.size, row => "{names[row]} {badges[row]}").join("|")
}

pub fn changes(tab: BrowserTab) -> Text { text_of(tab, ".job.open .changes p") }

pub fn suggest(tab: BrowserTab, group: Str) {
  tab.click("Suggest a load (no fare) for the {group}")
}

// The names in the outlook that have that button.
pub fn offered_a_load(tab: BrowserTab) -> Text { text_of(tab, ".outlook li:has(button) strong") }

// The time, the riders carried and the fares.
pub fn scoreboard(tab: BrowserTab) -> Text { text_of(tab, ".desk dd") }

// What the logbook's Word column says for each group, such as "3 cheesemakers".
pub fn logbook(tab: BrowserTab) -> Map<Text, Text> {
  tab.resize(1200, 2400)
  tab.click("Logbook")
  cells = tab.texts(css("dialog td"))
  Map.of(cells.chunks(5).list(), row => (row[1], row[3]))
}

pub fn load(tab: BrowserTab, from: Str, letters: Str, to: Str) {
  tab.click("The van")
  tab.click("From {from}")
  spell(tab, letters)
  tab.click("To {to}")
}

pub fn haul(tab: BrowserTab, from: Str, letters: Str, to: Str) {
  load(tab, from, letters, to)
  tab.click("Send the van")
}

// What the van's card offers at each station, from the summit down.
pub fn racks_on_the_card(tab: BrowserTab) -> List<Text> {
  tab.click("The van")
  Station.all.map(station => {
    tab.click("From {station.label}")
    offered(tab)
  })
}

// Reads the bikes off the drawing, going by where each one is. There's a row for each station's
// docks and another for its road, from the top down.
pub fn rows(tab: BrowserTab) -> List<Text> {
  var bikes = List<(F64, F64, Text)>()
  for id, letter in tab.texts(css(".bike")) {
    style = tab.attribute(css(".bike[data-id='{id}']"), "style") else ""
    numbers = style.cut('(').1?.replace("px", "") else panic("a bike has no position")
    (x, y) = (number_in(numbers, 0), number_in(numbers, 1))
    bikes.push((x, y - 0.035 * x, letter))
  }

  bikes.sort_by(bike => bike.0.to_int_clamped(0, 2000))
  levels = List.filled_by(12, row => F64(170 + row / 2 * 118 + row % 2 * 50))
  levels.map(
    level => bikes.filter(bike => (bike.1 - level).abs() < 1.0).map(bike => bike.2).join("")
  )
}

fn number_in(list: Str, position: Int) -> F64 {
  list.cut(')').0.split(',').list()[position].trim().to_float() else panic("that isn't a number")
}

// Each is within the window, and above the footer that sticks to its bottom.
pub fn expect_in_view(tab: BrowserTab, selector: Str) {
  boxes = tab.bounding_boxes(css(selector))
  footer = tab.bounding_box(css(".desk footer"))
  expect not boxes.is_empty()
  for box in boxes { expect box.y >= 0.0 and box.y + box.height <= footer.y }
}
