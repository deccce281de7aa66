// Hint, and Suggest a load. Each fills in a card for the player, and costs its group's fare.
import ./card
import ./draft { Draft }
import ./hour
import ./saved_game
import ./state
import ./suggestion

// The groups that a load was asked for in vain, since the game last changed.
pub var beyond_help: List<Int> = []

pub fn forget_answers() { @beyond_help.clear() }

// Makes the group's ride free. Returns false if this tab had fallen behind.
fn take_hint(id: Int) -> Bool { state.day.groups[id].has_hint or saved_game.play(:hint(id)) }

// Lines up the best word for the chosen group, whose ride is then free. If it can make only coarse
// words, there's none to line up, and asking costs nothing.
pub fn hint() {
  some(:group(id)) = card.draft?.carrier else return
  :ready(offer) = state.day.prospect(state.day.groups[id].request) else return
  word = offer else {
    card.complain("There's no hint for these letters.")
    return
  }

  if not take_hint(id) { return }
  var hinted = Draft.for_group(state.day, id)
  hinted.bikes =
    state.day.fleet.spell(hinted.from, word) else panic("the offered word can't be made")
  card.choose(hinted)
}

// This goes by the trips that have been sent, since a suggestion puts back any other.
pub fn can_suggest_load(id: Int) -> Bool {
  not state.day.fleet.is_van_out()
    and state.sent_outlook.any(entry => entry.id == id and entry.mark != :ready)
}

// Loads the van for a group, whose ride is then free. Returns false if it hasn't.
pub fn suggest_load(id: Int) -> Bool {
  // It sends nothing. All that it can save is a hint, which moves no bike.
  claim never uses saved_game.change_game except [take_hint]

  if hour.is_rolling or not can_suggest_load(id) { return false }
  haul = suggestion.for_group(state.day, id) else {
    if not @beyond_help.has(id) { @beyond_help.push(id) }
    return false
  }

  if not take_hint(id) { return false }
  card.choose(Draft { ..Draft.for_van(state.day.fleet, haul.from), to: haul.to, bikes: haul.bikes })
  true
}
