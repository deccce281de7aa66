// The rules of play as README.md gives them, for claims to use. None of this is built. The numbers
// are written out, and no method of Day is called, so that a slip in the code can't change these
// too.
import ./day { Day, Group, Move, Prospect, Reason }
import ./fares
import ./fleet { Dock, Fleet, Trip }
import ./schedule { Request }
import ./town { Station }
import ./words

pub spec fn is_open(day: Day) -> Bool { day.hour < 18 }

// The group has come, and has neither ridden nor walked.
pub spec fn is_waiting(day: Day, id: Int) -> Bool {
  0 <= id < day.groups.size
    and day.groups[id].fate == :undecided
    and day.groups[id].request.hour <= day.hour
}

pub spec fn comes_next_hour(day: Day, id: Int) -> Bool {
  0 <= id < day.groups.size and day.groups[id].request.hour == day.hour + 1
}

// A waiting group may ride a listed word of its size, in bikes that are parked at its station, if
// its destination has room.
pub spec fn may_ride(day: Day, id: Int, bikes: [Int]) -> Bool {
  if not is_waiting(day, id) { return false }
  request = day.groups[id].request
  bikes.size == request.size
    and day.fleet.are_parked_at(bikes, request.from)
    and (any word in words.all { word.bytes == spelling(day.fleet, bikes) })
    and request.size <= day.fleet.room_at(request.to)
}

pub spec fn spelling(fleet: Fleet, ids: [Int]) -> [u8] { ids.map(id => fleet.bikes[id].letter) }

// If the van is in, it may take up to four parked bikes to another station that has room.
pub spec fn may_haul(fleet: Fleet, from: Station, to: Station, bikes: [Int]) -> Bool {
  (every trip in fleet.trips { trip.carrier != :van })
    and from != to
    and 1 <= bikes.size <= 4
    and fleet.are_parked_at(bikes, from)
    and bikes.size <= fleet.room_at(to)
}

pub spec fn allows(day: Day, move: Move) -> Bool {
  is_open(day) and match move {
    :ride(id, bikes) => may_ride(day, id, bikes)
    :haul(from, to, bikes) => may_haul(day.fleet, from, to, bikes)
    :hint(id) => is_waiting(day, id) or comes_next_hour(day, id)
    :next_hour => true
  }
}

// The group sets off for its own destination and pays for its word, unless it had a hint.
pub spec fn has_ridden(now: Day, before: Day, id: Int, bikes: [Int]) -> Bool {
  group = before.groups[id]
  trip = Trip { carrier: :group(id), from: group.request.from, to: group.request.to, bikes }
  letters = before.fleet.letters_of(bikes)
  fare = if group.has_hint { 0 } else { fares.fare(letters) }
  has_set_off(now.fleet, before.fleet, trip)
    and is_only_change(now, before, id, Group { ..group, fate: :rode(letters.utf8_lossy(), fare) })
}

// There's one more trip under way, and no other bike has moved.
pub spec fn has_set_off(now: Fleet, before: Fleet, trip: Trip) -> Bool {
  now.trips == before.trips + [trip]
    and every id, bike in before.bikes { trip.bikes.has(id) or now.bikes[id] == bike }
}

// No other group has changed.
pub spec fn is_only_change(now: Day, before: Day, id: Int, changed: Group) -> Bool {
  now.groups == before.groups.with_item_at(id, changed)
}

// Every bike is parked in the dock that it held, which for one on a trip is at its destination.
pub spec fn have_all_arrived(now: Fleet, before: Fleet) -> Bool {
  now.trips.is_empty()
    and (every id, bike in before.bikes {
      now.bikes[id].place == :parked and now.bikes[id].dock == bike.dock
    })
    and every trip in before.trips {
      every id in trip.bikes { now.bikes[id].dock.station == trip.to }
    }
}

// A group waits for the hour that it comes in and the next, and the day's last hour starts at 5 pm.
pub spec fn is_last_hour(hour: Int, request: Request) -> Bool { hour > request.hour or hour >= 17 }

// A waiting group walks when its last hour ends. Nothing happens to any other group.
pub spec fn have_walked_on_time(now: Day, before: Day) -> Bool {
  now.groups.size == before.groups.size and every id, group in before.groups {
    fate = now.groups[id].fate
    now.groups[id] == Group { ..group, fate }
      and if is_waiting(before, id) and is_last_hour(before.hour, group.request) {
        fate is :walked(reason) and is_true_reason(reason, now.fleet, before.fleet, group.request)
      } else {
        fate == group.fate
      }
  }
}

// A group that walks could use only the letters that were there before its last hour's trips
// arrived. But it's reported after they have, so it's impossible only if there's still no word.
pub spec fn is_true_reason(reason: Reason, now: Fleet, before: Fleet, request: Request) -> Bool {
  match reason {
    :overlooked(offer) => is_true(:ready(offer), before, request)
    :no_room => is_true(:no_room, before, request)
    :too_late => not has_word(before, request) and has_word(now, request)
    :impossible => not has_word(before, request) and not has_word(now, request)
  }
}

// Whether this is what should be reported of a waiting group.
pub spec fn is_true(prospect: Prospect, fleet: Fleet, request: Request) -> Bool {
  has_room = request.size <= fleet.room_at(request.to)
  match prospect {
    :ready(offer) => has_word(fleet, request) and has_room and is_best_offer(offer, fleet, request)
    :no_room => has_word(fleet, request) and not has_room
    :impossible => not has_word(fleet, request)
  }
}

// No word that may be offered pays more, and nothing is offered only if no word may be.
pub spec fn is_best_offer(offer: Text?, fleet: Fleet, request: Request) -> Bool {
  best = offer else return every word in words.all { not may_offer(word, fleet, request) }
  words.all.has(best) and may_offer(best, fleet, request) and every word in words.all {
    if may_offer(word, fleet, request) { fares.fare(word) <= fares.fare(best) }
  }
}

pub spec fn may_offer(word: Text, fleet: Fleet, request: Request) -> Bool {
  fits(word, fleet, request) and not is_coarse(word)
}

pub spec fn is_coarse(word: Text) -> Bool {
  coarse: List<Text> = [
    "BUM", "BUMS", "BUTT", "BUTTS", "COCK", "COCKS", "CROTCH", "DAMN", "DAMNED", "DAMNS", "FETISH",
    "MOLEST", "PRICK", "PRICKS", "RECTUM", "SEX", "SEXIER", "SEXUAL", "SEXY", "SMUT", "SMUTTY",
    "TIT", "TITS",
  ]
  coarse.has(word)
}

// No station's bikes spell a word that mustn't be shown, from whichever dock they're read.
pub spec fn shows_nothing_unfit(fleet: Fleet) -> Bool {
  every word: Text {
    if is_unfit_to_show(word) {
      every first: Dock { not is_spelled_from(first, word, fleet) }
    }
  }
}

pub spec fn is_unfit_to_show(word: Text) -> Bool {
  unlisted: List<Text> = [
    "ANAL", "ANUS", "ARSE", "ASS", "CUNT", "DICK", "FAG", "FUCK", "PISS", "PORN", "RAPE", "SHIT",
    "SLUT", "TURD", "TWAT", "WANK",
  ]
  is_coarse(word) or unlisted.has(word)
}

// This dock and those to its right hold the word's letters, side by side.
pub spec fn is_spelled_from(first: Dock, word: [u8], fleet: Fleet) -> Bool {
  every at, letter in word {
    any bike in fleet.bikes {
      bike.letter == letter
        and bike.dock.station == first.station
        and bike.dock.number == first.number + at
    }
  }
}

pub spec fn has_word(fleet: Fleet, request: Request) -> Bool {
  any word in words.all { fits(word, fleet, request) }
}

pub spec fn fits(word: Text, fleet: Fleet, request: Request) -> Bool {
  word.size == request.size and words.can_make(word, fleet.rack(request.from))
}
