// Whole days of random play, in which the page is compared with the model after every step.
import json
import random { Rng }
import test_tabs { BrowserTab, css, wait }
import ./game { Game }
import ./model { Model }
import ./playing {
  changes, marks, offered, offered_a_load, open_saved, scoreboard, seated, spell, suggest, text_of,
  verdict, waiting,
}
import ./town { Station }
import ./wording

with test_tabs

// `earlier` has the model as it was before each of this hour's trips, for Undo to go back to.
type Player { rng: Rng, model: Model, earlier: List<Model> = [] }

// `previewed` is the model after the open card's trip, or is the same as `sent` if that couldn't
// go.
fn expect_outlook_shows(tab: BrowserTab, sent: Model, previewed: Model) {
  (before, after) = (sent.outlook(), previewed.outlook())
  var changed = List<Text>()
  for id in previewed.leaving() {
    (was, now) = (sent.badge(id), previewed.badge(id))
    if was != now { changed.push("{sent.requests[id].name}: {was} → {now}") }
  }

  for (id, mark) in after {
    for (other, was) in before {
      if other == id and was != mark { changed.push("{sent.requests[id].name}: {was} → {mark}") }
    }
  }

  expect offered_a_load(tab) == sent.in_need().map(id => sent.requests[id].name).join("|")
  expect changes(tab) == changed.join("|")
  expect text_of(tab, ".outlook h2").contains("as if") == (previewed != sent and sent.hour < 17)
  rows = after.map(((id, mark)) => (sent.requests[id], mark))
  expect marks(tab) == rows.map(((it, mark)) => "{it.name} {mark}").join("|")
  expect tab.texts(css(".outlook .size")) == rows.map(((it, _)) => "{it.size}")
  expect tab.texts(css(".outlook li small")) == rows.map(((it, _)) => wording.route(it.from, it.to))
}

fn expect_page_shows(tab: BrowserTab, model: Model) {
  ids = model.waiting()
  badges = ids.map(id => model.badge(id))
  expect waiting(tab) == ids.map(id => model.requests[id].name).join("|")
  expect tab.texts(css(".groups .badge")) == badges
  expect text_of(tab, ".standing small")
    == ids
      .map(id => if model.leaving().has(id) { "Last chance" } else { "Will wait an hour" })
      .join("|")
  expect tab.count(css(".crowd.impossible")) == badges.count(it => it == "Impossible")
  expect (text_of(tab, "#leaving").cut(' ').0.to_int() else 0) == model.leaving().size
  expect text_of(tab, "#carried").cut(' ').0 == "{model.carried}"
  expect text_of(tab, "#fares") == "${model.fares.with_commas()}"
  expect tab.is_disabled("The van") == model.has_hauled
  expect_outlook_shows(tab, model, model)
  expect tab.count(css(".newcomers")) == model.requests.count(it => it.hour == model.hour + 1)
  expect tab.count(css(".bike")) == 48
  for station in Station.all {
    expect tab.texts(css(".reserved[data-station='{station.name}']")).join("").bytes.sorted()
      == model.coming[Int(station)].sorted()
  }
}

// Tries a word that fits, a hint, or any letters at all.
fn Player.try_a_ride(edit self, tab: BrowserTab) {
  id = @rng.choice(@model.waiting()) else return
  request = copy @model.requests[id]
  rack = copy @model.parked[Int(request.from)]
  tab.click(request.name)
  tab.press("escape")
  expect offered(tab).bytes.sorted() == rack
  expect verdict(tab).starts_with("No listed") == @model.words_for(id).is_empty()
  expect tab.is_disabled("Hint (no fare)") == (@model.badge(id) != "Can ride")

  if @model.badge(id) == "Can ride" and @rng.chance(0.25) {
    tab.click("Hint (no fare)")
    if @model.best_word(id) is some(word) {
      @model.hinted.push(id)
      expect seated(tab) == word
    } else {
      expect seated(tab) == "" and verdict(tab) == "There's no hint for these letters."
    }
  } else if @rng.choice(@model.words_for(id)) is some(word) and @rng.chance(0.8) {
    spell(tab, word)
    expect seated(tab) == word
  } else {
    spell(tab, @rng.sample(rack, request.size).utf8_lossy())
  }

  before = copy @model
  if @model.ride(id, seated(tab)) { @earlier.push(before) }
  expect_outlook_shows(tab, before, @model)
  tab.click("Ride")
}

fn Player.try_a_haul(edit self, tab: BrowserTab) {
  if @model.has_hauled { return }
  (from, to) = (Station.all[@rng.below(6)], Station.all[@rng.below(6)])
  letters = @rng.sample(@model.parked[Int(from)], @rng.between(1, 4))
  tab.click("The van")
  tab.press("escape")
  tab.click("From {from.label}")
  tab.click("To {to.label}")
  expect offered(tab).bytes.sorted() == @model.parked[Int(from)]
  expect tab.texts(css(`[aria-label="To"] span`)) == Station.all.map(it => "{@model.room(it)} free")

  spell(tab, letters.utf8_lossy())
  before = copy @model
  if @model.haul(from, to, letters) { @earlier.push(before) }
  expect_outlook_shows(tab, before, @model)
  tab.click("Send the van")
}

// Asks for a load, and then sends it or puts it back.
fn Player.try_a_suggestion(edit self, tab: BrowserTab) {
  id = @rng.choice(@model.in_need()) else return
  suggest(tab, @model.requests[id].name)
  (from, to, letters) = @model.suggestion(id) else {
    expect tab.is_visible("No van load can get them ready.")
    return
  }

  expect verdict(tab)
    == "The van will take {wording.comma_separated(letters)} from {wording.route(from, to)}."
  @model.hinted.push(id)
  var hauled = copy @model
  expect hauled.haul(from, to, letters)
  expect_outlook_shows(tab, @model, hauled)
  if @rng.chance(0.3) { return tab.press("escape") }
  @earlier.push(@model)
  @model = hauled
  tab.click("Send the van")
}

fn Player.try_undo(edit self, tab: BrowserTab) {
  expect tab.is_disabled("Undo") == @earlier.is_empty()
  tab.press("control+z")
  if @earlier.pop() is some(before) { @model = Model { ..before, hinted: @model.hinted } }
}

fn Player.end_hour(edit self, tab: BrowserTab) {
  notices = @model.leaving()
    .map(id => "The {@model.requests[id].name.lower_ascii()} walked. {@model.why_walked(id)}")
  @model.end_hour()
  @earlier.clear()
  tab.click(if @model.hour == 18 { "Close for the day" } else { "Next hour" })
  wait(4s)

  // The newest toast comes first, and each ends with its close button.
  if @model.hour < 18 {
    expect tab.texts(css(".toast")) == notices.reversed().map(text => "{text} ×")
  }

  wait(10s)
}

test "all day long, the page accepts and shows just what a plain model does" {
  set_time_limit(120s)
  number = each(1..=4)
  tab = open_saved(json.encode(Game { deal: :practice(u16(number)) }))
  tab.set_frame_rate(4)
  var player = Player { rng: random.new(number), model: Model(number) }
  for _ in 8..18 {
    expect_page_shows(tab, player.model)
    for _ in 0..player.rng.between(3, 8) {
      match player.rng.below(14) {
        0 => tab.reload()
        1 => player.try_undo(tab)
        2..=4 => player.try_a_haul(tab)
        5 | 6 => player.try_a_suggestion(tab)
        else => player.try_a_ride(tab)
      }

      expect_page_shows(tab, player.model)
    }

    player.end_hour(tab)
  }

  riders = player.model.requests.sum(request => request.size)
  expect scoreboard(tab).starts_with("6 pm|{player.model.carried} of {riders}|")
  expect tab.texts(css(".report dd"))[0] == "{riders - player.model.carried}"
}
