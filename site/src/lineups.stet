// Proofs that counting a rack's letters finds just the words that its bikes could line up to spell.
import ./fleet { Bike, Fleet, are_distinct }
import ./rules
import ./town { Station }

// Whichever of a station's bikes are lined up, its rack can make what they spell.
pub proof fn rack_makes_any_lineup(fleet: Fleet, station: Station, ids: [Int]) {
  require fleet.are_parked_at(ids, station)
  claim every letter in rules.spelling(fleet, ids) {
    rules.spelling(fleet, ids).count(it => it == letter)
      <= fleet.rack(station).count(it => it == letter)
  }

  prove every letter in rules.spelling(fleet, ids) {
    rules.spelling(fleet, ids).count(it => it == letter)
      <= fleet.rack(station).count(it => it == letter)
  } by {
    rack_has_enough_of(fleet, station, ids, letter)
  }
}

// A lineup has no more of a letter than the rack does, and as many if it has left none behind.
pub proof fn rack_has_enough_of(fleet: Fleet, station: Station, ids: [Int], letter: u8) {
  require fleet.are_parked_at(ids, station)
  claim rules.spelling(fleet, ids).count(it => it == letter)
    <= fleet.rack(station).count(it => it == letter)
  claim if are_all_chosen(fleet.bikes, station, ids, letter) {
    rules.spelling(fleet, ids).count(it => it == letter)
      == fleet.rack(station).count(it => it == letter)
  }

  bikes = fleet.bikes
  chosen_are_no_more(bikes, station, ids, letter, bikes.size)
}

spec fn are_all_chosen(bikes: [Bike], station: Station, ids: [Int], letter: u8) -> Bool {
  every id, bike in bikes {
    if bike.is_parked_at(station) and bike.letter == letter { ids.has(id) }
  }
}

// By induction on how many of the fleet's bikes have been looked at.
proof fn chosen_are_no_more(bikes: [Bike], station: Station, ids: [Int], letter: u8, seen: Int) {
  require 0 <= seen <= bikes.size and are_distinct(ids)
  require every id in ids { 0 <= id < bikes.size and bikes[id].is_parked_at(station) }
  claim ids.count(id => id < seen and bikes[id].letter == letter)
    <= bikes[..seen].count(bike => bike.is_parked_at(station) and bike.letter == letter)
  claim if are_all_chosen(bikes, station, ids, letter) {
    ids.count(id => id < seen and bikes[id].letter == letter)
      == bikes[..seen].count(bike => bike.is_parked_at(station) and bike.letter == letter)
  }

  if seen == 0 { return }
  before = seen - 1
  chosen_are_no_more(bikes, station, ids, letter, before)

  // The bike that's looked at next was chosen once or not at all, so it adds at most one.
  if ids.find(before) is some(at) {
    // It was chosen, so it counts on both sides if it has the letter.
    count_differs_at(
      ids,
      at,
      id => id < seen and bikes[id].letter == letter,
      id => id < before and bikes[id].letter == letter,
    )
  } else {
    // It wasn't chosen, so the count of those that were stays the same.
    count_same(
      ids,
      id => id < seen and bikes[id].letter == letter,
      id => id < before and bikes[id].letter == letter,
    )
  }
}
