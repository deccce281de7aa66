// Whether a card's trip can go, which is rule 5. The page sends a draft just when nothing is in its
// way, and won't end the hour until such a draft has gone, so this has to agree with Day.play.
import ./day { Day }
import ./draft { Draft }
import ./fleet { Fleet, van_capacity }
import ./lineups
import ./rules
import ./schedule { Request }
import ./town { Station }
import ./words

// The first thing that would stop a draft if it were sent off now, as a sentence for its card.
pub fn first(day: Day, draft: Draft) -> Text? {
  claim (result is none) == rules.allows(day, draft.move())

  if day.is_over() { return "The day is over." }
  match draft.carrier {
    :group(id) => ride_obstacle(day, id, draft.bikes)
    :van => haul_obstacle(day.fleet, draft)
  }
}

fn haul_obstacle(fleet: Fleet, draft: Draft) -> Text? {
  claim (result is none) == rules.may_haul(fleet, draft.from, draft.to, draft.bikes)

  room = fleet.room_at(draft.to)
  if fleet.is_van_out() { return "The van is already on the road." }
  if not 1 <= draft.bikes.size <= van_capacity {
    return "Choose up to {van_capacity} bikes to load."
  }

  if not fleet.are_parked_at(draft.bikes, draft.from) { return not_parked_at(draft.from) }
  if draft.from == draft.to { return "Choose another station to take them to." }
  if room < draft.bikes.size {
    return "The {draft.to.label} has {free_docks(room)}, and the van has {draft.bikes.size.with_noun("bike", "bikes")}."
  }

  none
}

fn ride_obstacle(day: Day, id: Int, bikes: [Int]) -> Text? {
  claim (result is none) == rules.may_ride(day, id, bikes)
  claim if rules.is_waiting(day, id) and result == no_word_for(day.groups[id].request) {
    not rules.has_word(day.fleet, day.groups[id].request)
  }

  if not day.is_waiting(id) { return "That group isn't waiting." }
  request = day.groups[id].request
  if bikes.size > request.size { return "They need only {request.size} bikes." }
  if not day.fleet.are_parked_at(bikes, request.from) { return not_parked_at(request.from) }
  letters = day.fleet.letters_of(bikes)

  // If these bikes spell a word, then the group isn't impossible.
  proof lineups.rack_makes_any_lineup(day.fleet, request.from, bikes)
  match day.prospect(request) {
    :impossible => return no_word_for(request)
    :no_room => return "The {request.to.label} has {free_docks(day.fleet.room_at(request.to))}, and they need {request.size}."
    :ready(_) => {}
  }

  if bikes.size < request.size {
    return "Choose {(request.size - bikes.size).with_noun("more bike", "more bikes")}."
  }

  if not words.is_listed(words.all, letters) {
    return "{letters.utf8_lossy()} isn't in the word list."
  }

  none
}

fn no_word_for(request: Request) -> Text {
  "No listed {request.size}-letter word can be made at the {request.from.label}."
}

fn not_parked_at(station: Station) -> Text {
  "Those bikes aren't all parked at the {station.label}."
}

fn free_docks(room: Int) -> Text {
  if room == 0 { "no free docks" } else { room.with_noun("free dock", "free docks") }
}
