// The game that's being played, which is kept in the browser after every move.
import locale
import storage
import widgets/toasts
import ./bell
import ./day { Day, Move }
import ./draft { Draft }
import ./fleet { Carrier }
import ./game { Deal, Game }
import ./notices
import ./obstacles
import ./outlook
import ./preview { Preview }
import ./rules
import ./score { Score }
import ./suggestion
import ./town { Station }
import ./wording

const rolling_ms = 2600.0

var first_game = Game { deal: todays_deal() }
live saved = storage.slot("game", @first_game, on.outside_change: follow_other_tab())

pub live deal = @saved.value.deal
live latest = @saved.value.replay()

// Goes up each time that a day starts afresh, here or in another tab.
pub var fresh_starts = 0

// While an hour's trips are being played out, the page goes on showing that hour.
var ending: Day? = none
pub var progress = 0.0
pub live is_rolling = @ending is not none

pub live day: Day = @ending else @latest

pub live score = Score.of(@day)
pub live is_under_way = not @saved.value.moves.is_empty() and not @latest.is_over()

var chosen: Draft? = none
live default_draft = Draft.by_default(@day)

pub live draft: Draft? = if @is_rolling or @day.is_over() {
  none
} else if @chosen is none {
  @default_draft
} else {
  @chosen
}

// The outlook by the trips that have been sent.
pub live sent_outlook = outlook.of(@day)

// What the open card's trip would change, while that could go.
pub live preview = if @draft is some(draft) {
  Preview.of(@day, @sent_outlook, draft.move())
} else {
  none
}

pub live has_begun = @chosen is not none or not @saved.value.moves.is_empty()

// Says why the last thing that the player tried didn't work.
pub var complaint: Text? = none

// The groups that a load was asked for in vain, since the game last changed.
pub var beyond_help: List<Int> = []

pub fn todays_deal() -> Deal {
  :daily(locale.local_date(Clock.now()) else panic("the clock is past the end of the calendar"))
}

fn choose(draft: Draft?) {
  @chosen = draft
  @complaint = none
}

// A draft's bikes may have left, so it never outlasts a change to the game. Nor does the answer
// that no load would do.
fn forget_draft() {
  choose(none)
  @beyond_help.clear()
}

fn follow_other_tab() {
  forget_draft()
  if @saved.value.moves.is_empty() { @fresh_starts += 1 }
}

type FallenBehind {}

// Every change to the saved game goes through here. A tab that was frozen may have missed another's
// saves, and the player chose this change by looking at an older game. So that tab only catches up,
// and this returns false.
fn change_game(change: pure fn(edit Game)) -> ignorable Bool {
  known = copy @saved.value
  forget_draft()
  @saved.change(game => {
    if game != known { fail FallenBehind {} }
    change(edit game)
  }) catch _ {
    @saved.read_again()
    follow_other_tab()
    toasts.show("The game had moved on in another tab. This is how it stands now.")
    return false
  }

  true
}

// Returns false if this tab had fallen behind, in which case the move isn't made.
fn play(move: Move) -> Bool {
  // An hour can't be taken back, so it never ends with a trip that could have gone still unsent.
  proved require if move == :next_hour and @chosen is some(unsent) {
    not rules.allows(@day, unsent.move())
  }

  claim if result { Game.play(_, move) returned _ }

  change_game((edit game) => {
    game.play(move) catch _ { panic("a control offered a move that the rules refuse") }
  })
}

pub fn start(deal: Deal) {
  end_hour.stop()
  (@ending, @progress) = (none, 0.0)
  change_game((edit game) => game = Game { deal })
  @fresh_starts += 1
}

pub fn choose_group(id: Int) {
  if @draft?.carrier != :group(id) { choose(Draft.for_group(@day, id)) }
}

pub fn choose_van() {
  if @draft?.carrier != :van {
    choose(Draft.for_van(@day.fleet, draft.fullest_station(@day.fleet)))
  }
}

fn change_draft(change: fn(edit Draft) fails draft.Slip) {
  var changed = copy @draft else return
  change(edit changed) catch slip {
    @complaint = wording.slip(slip, changed)
    return
  }

  choose(changed)
}

pub fn toggle_bike(id: Int) { change_draft((edit it) => it.toggle(@day.fleet, id)) }
pub fn add_letter(letter: u8) { change_draft((edit it) => it.add_letter(@day.fleet, letter)) }
pub fn remove_last() { change_draft((edit it) => _ = it.bikes.pop()) }
pub fn clear() { change_draft((edit it) => it.bikes.clear()) }

pub fn haul_from(station: Station) { change_draft((edit it) => it.start_from(station)) }
pub fn haul_to(station: Station) { change_draft((edit it) => it.to = station) }

// On the map, the van goes to whichever station's bike is clicked.
pub fn point_at_bike(id: Int) {
  bike = @day.fleet.bikes[id]
  if @draft?.carrier == :van and bike.place == :parked { haul_from(bike.dock.station) }
  toggle_bike(id)
}

// Makes the group's ride free. Returns false if this tab had fallen behind.
fn take_hint(id: Int) -> Bool { @day.groups[id].has_hint or play(:hint(id)) }

// Lines up the best word for the chosen group, whose ride is then free. If it can make only coarse
// words, there's none to line up, and asking costs nothing.
pub fn hint() {
  some(:group(id)) = @draft?.carrier else return
  :ready(offer) = @day.prospect(@day.groups[id].request) else return
  word = offer else {
    @complaint = "There's no hint for these letters."
    return
  }

  if not take_hint(id) { return }
  var hinted = Draft.for_group(@day, id)
  hinted.bikes = @day.fleet.spell(hinted.from, word) else panic("the offered word can't be made")
  choose(hinted)
}

// This goes by the trips that have been sent, since a suggestion puts back any other.
pub fn can_suggest_load(id: Int) -> Bool {
  not @day.fleet.is_van_out()
    and @sent_outlook.any(entry => entry.id == id and entry.mark != :ready)
}

// Loads the van for a group, whose ride is then free. Returns false if it hasn't.
pub fn suggest_load(id: Int) -> Bool {
  // It sends nothing. All that it can save is a hint, which moves no bike.
  claim never uses change_game except [take_hint]

  if @is_rolling or not can_suggest_load(id) { return false }
  haul = suggestion.for_group(@day, id) else {
    if not @beyond_help.has(id) { @beyond_help.push(id) }
    return false
  }

  if not take_hint(id) { return false }
  choose(Draft { ..Draft.for_van(@day.fleet, haul.from), to: haul.to, bikes: haul.bikes })
  true
}

// While the last hour is being played out, any trip that there is to undo hasn't been shown yet.
pub live can_undo = not @is_rolling and @saved.value.can_undo()

pub fn undo() {
  if @can_undo { change_game((edit game) => game.undo()) }
}

// Opens the next or the previous card on the desk, going round at the ends.
pub fn step_choice(step: Int) {
  var carriers: List<Carrier> = @day.waiting().map(id => :group(id))
  if not @day.fleet.is_van_out() { carriers.push(:van) }
  if carriers.is_empty() { return }
  at = if @draft is some(open) {
    (carriers.find(open.carrier) else panic("the open card isn't on the desk")) + step
  } else {
    0
  }

  match carriers[at.floor_mod(carriers.size)] {
    :group(id) => choose_group(id)
    :van => choose_van()
  }
}

pub fn send_draft() {
  claim if old @draft is some(draft) and rules.allows(old @day, draft.move()) {
    play(move: draft.move()) called
  }

  ready = copy @draft else return
  @complaint = obstacles.first(@day, ready)
  if @complaint is not none { return }
  if play(ready.move()) and ready.carrier != :van {
    bell.ring(ready.seats, town.descent(ready.from, ready.to) < 0)
  }
}

// Even an hour with nothing to watch takes a moment to end, so that a double click ends only one.
pub action end_hour() {
  skip if running

  if @day.is_over() { return }
  if @chosen is some(unsent) and obstacles.first(@day, unsent) is none {
    @complaint = "Before the hour ends, send these bikes off or put them back."
    return
  }

  this_hour = copy @day
  if not play(:next_hour) { return }
  @ending = this_hour
  if @day.fleet.trips.is_empty() or Window.matches_media("(prefers-reduced-motion: reduce)") {
    await sleep(500ms)
  } else {
    await roll()
  }

  (@ending, @progress) = (none, 0.0)
  forget_draft()
  notices.announce()
}

fn roll() {
  began = await Window.next_frame()
  while @progress < 1.0 {
    now = await Window.next_frame()
    @progress = min((now - began) / rolling_ms, 1.0)
  }
}
