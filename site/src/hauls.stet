// What a haul would do to a group, going by its letters, and the proofs that it does just that.
import ./day { Day }
import ./fleet { Fleet, Trip }
import ./game
import ./lineups
import ./outlook
import ./rules
import ./schedule { Request }
import ./stock_proofs
import ./suggestion
import ./town { Station }
import ./words

// Bikes with the same letter are alike, so it doesn't matter which of them go.
pub data Haul { from: Station, to: Station, letters: List<u8> }

// What a station gains if the haul moves this many of something.
pub fn Haul.gain(self, station: Station, count: Int) -> Int {
  if station == @to { count } else if station == @from { -count } else { 0 }
}

// Whether a station with this stock could make the word after the haul.
pub fn Haul.leaves_letters_for(self, word: [u8], station: Station, stock: [u8]) -> Bool {
  word.all(letter => {
    gained = @gain(station, @letters.count(it => it == letter))
    word.count(it => it == letter) <= stock.count(it => it == letter) + gained
  })
}

pub spec fn leaves_ready(fleet: Fleet, request: Request, haul: Haul) -> Bool {
  fleet.room_at(request.to) - haul.gain(request.to, haul.letters.size) >= request.size
    and any word in words.all {
      word.size == request.size
        and haul.leaves_letters_for(word, request.from, fleet.stock(request.from))
    }
}

// The haul is allowed, has its letters in order, and leaves the group Ready.
pub spec fn is_helpful(fleet: Fleet, request: Request, haul: Haul) -> Bool {
  not fleet.is_van_out()
    and haul.from != haul.to
    and 1 <= haul.letters.size <= 4
    and haul.letters.size <= fleet.room_at(haul.to)
    and haul.letters.is_sorted()
    and words.can_make(haul.letters, fleet.rack(haul.from))
    and leaves_ready(fleet, request, haul)
}

pub spec fn strands_someone(day: Day, haul: Haul) -> Bool {
  any entry in outlook.of(day) {
    entry.mark == :ready and not leaves_ready(day.fleet, day.groups[entry.id].request, haul)
  }
}

pub spec fn is_best(day: Day, request: Request, haul: Haul) -> Bool {
  is_helpful(day.fleet, request, haul) and every other: Haul {
    if is_helpful(day.fleet, request, other) { not is_better(day, other, haul) }
  }
}

// The order of preference, as README.md gives it.
spec fn is_better(day: Day, a: Haul, b: Haul) -> Bool {
  if a.letters.size != b.letters.size { return a.letters.size < b.letters.size }
  if strands_someone(day, a) != strands_someone(day, b) { return strands_someone(day, b) }
  if a.from != b.from { return town.descent(b.from, a.from) > 0 }
  if a.to != b.to { return town.descent(a.to, b.to) > 0 }
  a.letters < b.letters
}

// A suggested load can be sent, and its group is then marked Ready.
pub proof fn suggested_load_works(day: Day, id: Int) {
  require rules.is_open(day) and 0 <= id < day.groups.size
  require outlook.mark(day.fleet, day.groups[id].request) != :ready
  claim if suggestion.for_group(day, id) returns some(trip) {
    if game.after(day, :haul(trip.from, trip.to, trip.bikes)) returns after {
      after is some(sent) and outlook.mark(sent.fleet, day.groups[id].request) == :ready
    }
  }

  trip = suggestion.for_group(day, id) else return
  sent = game.after(day, :haul(trip.from, trip.to, trip.bikes)) else return
  haul = Haul { from: trip.from, to: trip.to, letters: day.fleet.letters_of(trip.bikes) }
  haul_comes_true(sent.fleet, day.fleet, trip.bikes, haul, day.groups[id].request)
}

// If nothing is suggested, then whichever bikes the van takes, and wherever, the group isn't Ready.
pub proof fn no_load_is_missed(day: Day, id: Int, from: Station, to: Station, bikes: List<Int>) {
  require 0 <= id < day.groups.size
  require outlook.mark(day.fleet, day.groups[id].request) != :ready
  claim if suggestion.for_group(day, id) returns none {
    if game.after(day, :haul(from, to, bikes)) returns some(sent) {
      outlook.mark(sent.fleet, day.groups[id].request) != :ready
    }
  }

  if suggestion.for_group(day, id) is not none { return }
  sent = game.after(day, :haul(from, to, bikes)) else return
  haul = Haul { from, to, letters: day.fleet.letters_of(bikes).sorted() }
  prove every letter: u8 {
    haul.letters.count(it => it == letter)
      == rules.spelling(day.fleet, bikes).count(it => it == letter)
  }

  lineups.rack_makes_any_lineup(day.fleet, from, bikes)
  prove words.can_make(haul.letters, day.fleet.rack(from))
  prove not is_helpful(day.fleet, day.groups[id].request, haul)
  haul_comes_true(sent.fleet, day.fleet, bikes, haul, day.groups[id].request)
}

// Counting letters gives the same answer as sending bikes that have them, in any order.
proof fn haul_comes_true(
  now: Fleet,
  before: Fleet,
  bikes: List<Int>,
  haul: Haul,
  request: Request,
) {
  require rules.may_haul(before, haul.from, haul.to, bikes)
  require rules.has_set_off(now, before, Trip {
    carrier: :van,
    from: haul.from,
    to: haul.to,
    bikes,
  })

  require fleet.are_same_letters(now.bikes, before.bikes)
  require is_permutation(haul.letters, rules.spelling(before, bikes))
  claim (outlook.mark(now, request) == :ready) == leaves_ready(before, request, haul)

  trip = Trip { carrier: :van, from: haul.from, to: haul.to, bikes }
  stock_proofs.trip_moves_stock(now, before, trip, request.to, 'A')
  prove every letter: u8 {
    now.stock(request.from).count(it => it == letter)
      == before.stock(request.from).count(it => it == letter)
        + haul.gain(request.from, haul.letters.count(it => it == letter))
  } by {
    stock_proofs.trip_moves_stock(now, before, trip, request.from, letter)
  }

  prove every word in words.all {
    words.can_make(word, now.stock(request.from))
      == haul.leaves_letters_for(word, request.from, before.stock(request.from))
  }
}
