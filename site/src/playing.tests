// Helpers for the page tests. Their clock starts on March 1, 2027, so this is the day that they
// get:
//
//   Summit   RKKEBRVALOE    8 am  Proofreaders  4  Summit to College
//   Abbey    UATORSTNI      8 am  Detectives    3  College to Market
//   College  HECIONDM       9 am  Fishmongers   6  Market to Harbor
//   Market   WPAGAEL        9 am  Cheesemakers  3  Harbor to College
//   Mill     EADOFS         9 am  Bridesmaids   6  College to Mill
//   Harbor   TYEISXU       10 am  Poets, Plumbers and Geologists
import test_tabs { BrowserTab, css, open_tab, wait }

// The sound is off, since the simulated browser has no audio and Chromium is much slower.
pub fn open_game() -> BrowserTab {
  tab = open_tab("/")
  tab.store(:local, "muted", "true")
  tab
}

pub fn spell(tab: BrowserTab, word: Str) {
  for letter in word.lower_ascii().chars { tab.press("{letter}") }
}

pub fn ride(tab: BrowserTab, group: Str, word: Str) {
  tab.click(group)
  spell(tab, word)
  tab.press("enter")
}

pub fn next_hour(tab: BrowserTab) {
  tab.click("Next hour")
  wait(4s)
}

pub fn text_of(tab: BrowserTab, selector: Str) -> Text { tab.texts(css(selector)).join("|") }
pub fn seated(tab: BrowserTab) -> Text { tab.texts(css(".seats b")).join("") }
pub fn offered(tab: BrowserTab) -> Text { tab.texts(css(".rack b")).join("") }
pub fn verdict(tab: BrowserTab) -> Text { text_of(tab, ".verdict") }
pub fn waiting(tab: BrowserTab) -> Text { text_of(tab, ".groups strong") }

// Each name in the outlook, with its mark.
pub fn marks(tab: BrowserTab) -> Text {
  (names, badges) = (tab.texts(css(".outlook strong")), tab.texts(css(".outlook li .badge")))
  List.filled_by(names.size, row => "{names[row]} {badges[row]}").join("|")
}

pub fn changes(tab: BrowserTab) -> Text { text_of(tab, ".job.open .changes p") }

pub fn suggest(tab: BrowserTab, group: Str) {
  tab.click("Suggest a load (no fare) for the {group}")
}

// The names in the outlook that have that button.
pub fn offered_a_load(tab: BrowserTab) -> Text { text_of(tab, ".outlook li:has(button) strong") }

// The time, the riders carried and the fares.
pub fn scoreboard(tab: BrowserTab) -> Text { text_of(tab, ".desk dd") }

pub fn load(tab: BrowserTab, from: Str, letters: Str, to: Str) {
  tab.click("The van")
  tab.click("From {from}")
  spell(tab, letters)
  tab.click("To {to}")
}

pub fn haul(tab: BrowserTab, from: Str, letters: Str, to: Str) {
  load(tab, from, letters, to)
  tab.click("Send the van")
}
