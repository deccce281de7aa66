// The card that's open on the desk, and the trip that's being put together in it.
import ./bell
import ./draft { Draft }
import ./fleet { Carrier }
import ./hour
import ./obstacles
import ./preview { Preview }
import ./rules
import ./saved_game
import ./state
import ./town { Station }
import ./wording

// This is none until the player opens a card or picks a bike, and again once the game changes.
pub var chosen: Draft? = none

// Says why the last thing that the player tried didn't work.
pub var complaint: Text? = none

// A group's card keeps the order that Shuffle gave it until it closes, or this changes.
pub var shuffle_key = 0

live default_draft = Draft.by_default(state.day)

pub live draft: Draft? = if hour.is_rolling or state.day.is_over() {
  none
} else if @chosen is none {
  @default_draft
} else {
  @chosen
}

// What the open card's trip would change, while that could go.
pub live preview = if @draft is some(draft) {
  Preview.of(state.day, state.sent_outlook, draft.move())
} else {
  none
}

pub fn choose(draft: Draft?) {
  @chosen = draft
  @complaint = none
}

pub fn complain(complaint: Text) { @complaint = complaint }

// A new day's bikes are shown as they were dealt, even if the same card stays open.
pub fn unshuffle() { @shuffle_key += 1 }

pub fn choose_group(id: Int) {
  if @draft?.carrier != :group(id) { choose(Draft.for_group(state.day, id)) }
}

pub fn choose_van() {
  if @draft?.carrier != :van {
    choose(Draft.for_van(state.day.fleet, draft.fullest_station(state.day.fleet)))
  }
}

// Opens the next or the previous card on the desk, going round at the ends.
pub fn step_choice(step: Int) {
  var carriers: List<Carrier> = state.day.waiting().map(id => :group(id))
  if not state.day.fleet.is_van_out() { carriers.push(:van) }
  if carriers.is_empty() { return }
  at = if @draft is some(open) {
    (carriers.find(open.carrier) else panic("the open card isn't on the desk")) + step
  } else {
    0
  }

  match carriers[at.floor_mod(carriers.size)] {
    :group(id) => choose_group(id)
    :van => choose_van()
  }
}

fn change_draft(change: fn(edit Draft) fails draft.Slip) {
  var changed = copy @draft else return
  change(edit changed) catch slip {
    @complaint = wording.slip(slip, changed)
    return
  }

  choose(changed)
}

pub fn toggle_bike(id: Int) { change_draft((edit it) => it.toggle(state.day.fleet, id)) }

pub fn add_letter(letter: u8) {
  change_draft((edit it) => it.add_letter(state.day.fleet, letter))
}

pub fn remove_last() { change_draft((edit it) => _ = it.bikes.pop()) }
pub fn clear() { change_draft((edit it) => it.bikes.clear()) }

pub fn haul_from(station: Station) { change_draft((edit it) => it.start_from(station)) }
pub fn haul_to(station: Station) { change_draft((edit it) => it.to = station) }

// On the map, the van goes to whichever station's bike is clicked.
pub fn point_at_bike(id: Int) {
  bike = state.day.fleet.bikes[id]
  if @draft?.carrier == :van and bike.place == :parked { haul_from(bike.dock.station) }
  toggle_bike(id)
}

pub fn send_draft() {
  claim if old @draft is some(draft) and rules.allows(old state.day, draft.move()) {
    saved_game.play(move: draft.move()) called
  }

  ready = copy @draft else return
  @complaint = obstacles.first(state.day, ready)
  if @complaint is not none { return }
  if saved_game.play(ready.move()) and ready.carrier != :van {
    bell.ring(ready.seats, town.descent(ready.from, ready.to) < 0)
  }
}
