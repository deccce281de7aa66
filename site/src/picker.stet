// The controls for choosing a trip's bikes.
import ./card
import ./draft { Draft }
import ./fares
import ./saved_game
import ./state

// The part of a card that opens. It may have been opened from the map or by a key, so it brings
// itself into view, except on the first screen.
pub view Body(children: view()) {
  live has_begun = card.chosen is not none or saved_game.has_moves

  <div
    id="open-job"
    class="job-body"
    on.mount={if @has_begun { Window.scroll_into_view("open-job") }}
  >
    children()
  </div>
}

// The bikes that have been chosen, in order, and a space for each that's still to come.
pub view Seats(draft: Draft) {
  <div class="seats" role="group" aria-label="Chosen bikes">
    for seat in 0..draft.seats {
      if draft.bikes.get(seat) is some(id) {
        <Tile id={id} verb="Put back"/>
      } else {
        <span class="seat" class.next={seat == draft.bikes.size}></span>
      }
    }
  </div>
}

pub view Rack(draft: Draft, ids: [Int]) {
  <div class="rack" role="group" aria-label="Bikes at the {draft.from.label}">
    for id in ids {
      <Tile id={id} verb="Take" is_taken={draft.bikes.has(id)}/>
    }
    if ids.is_empty() {
      <span class="muted">"There are no bikes at the {draft.from.label}."</span>
    }
  </div>
}

view Tile(id: Int, verb: Str, is_taken: Bool? = none) {
  live letter = state.day.fleet.bikes[id].letter

  <button
    class="plain tile"
    class.vowel={fares.is_vowel(@letter)}
    aria-label="{verb} {Char(@letter)}"
    aria-pressed={is_taken}
    on.click={card.toggle_bike(id)}
  >
    <b>"{Char(@letter)}"</b>
    <sub>"{fares.value(@letter)}"</sub>
  </button>
}

// Says how the draft stands, unless there's a complaint about the last thing that was tried.
pub view Verdict(text: Str, is_good: Bool) {
  <p
    class="verdict"
    role="status"
    class.success={is_good and card.complaint is none}
    class.danger={card.complaint is not none}
  >
    {card.complaint else text}
  </p>
}
