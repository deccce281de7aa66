// Where every bike is. Only this file can move one. A bike's id is its position in the fleet.
import ./docking
import ./lineups
import ./rules
import ./town { Station }
import ./words

pub const van_capacity = 4

pub data Dock { station: Station, number: Int }
pub type Place = parked | away(trip: Int)

// A bike always holds one dock. That's the one that it's parked in, or else the one that's reserved
// for it at the end of its trip.
pub data Bike { letter: u8, dock: Dock, place: Place = :parked }

pub type Carrier = group(Int) | van

// A group's ride or the van's haul. The bikes are in the order in which they travel.
pub data Trip { carrier: Carrier, from: Station, to: Station, bikes: List<Int> }

pub type Refusal = not_parked_there | no_room | van_is_out | van_is_overloaded

pub type Fleet { pub readonly bikes: List<Bike>, pub readonly trips: List<Trip> = [] }
  // Every dock that's held exists, and is held by just one bike.
  claim are_docked_apart(@bikes)
  // A bike is either parked and on no trip, or away on exactly one.
  claim every id, bike in @bikes {
    if bike.place is :away(number) { 0 <= number < @trips.size and @trips[number].bikes.has(id) }
  }
  // Every bike on a trip is there just once, and holds a dock at the trip's destination.
  claim every number, trip in @trips {
    are_distinct(trip.bikes) and every id in trip.bikes {
      0 <= id < @bikes.size
        and @bikes[id].place == :away(number)
        and @bikes[id].dock.station == trip.to
    }
  }
  // No bike is ever added, lost or given another letter.
  claim every method { are_same_letters(@bikes, old @bikes) }
  // There's only one van, and it's small.
  claim @trips.count(trip => trip.carrier == :van) <= 1
  claim every trip in @trips {
    if trip.carrier == :van { trip.bikes.size <= 4 }
  }

pub spec fn are_docked_apart(bikes: [Bike]) -> Bool {
  (every bike in bikes { 0 <= bike.dock.number < bike.dock.station.docks })
    and every later in 0..bikes.size {
      every earlier in 0..later { bikes[earlier].dock != bikes[later].dock }
    }
}

pub fn are_distinct(ids: [Int]) -> Bool {
  every later in 0..ids.size {
    every earlier in 0..later { ids[earlier] != ids[later] }
  }
}

// Parks a bike for each letter. There's a rack for each station, from the summit down. Saved moves
// name bikes by their ids, so those follow the racks, whichever docks the bikes are given.
pub fn Fleet.new(racks: [Text]) -> Fleet {
  claim racks.size >= Station.all.size and result.trips.is_empty()
  claim every station in Station.all { result.rack(station) == racks[Int(station)].bytes }
  claim every bike in result.bikes {
    docking.order(racks[Int(bike.dock.station)]).get(bike.dock.number) == bike.letter
  }

  claim rules.shows_nothing_unfit(result)

  var bikes = List<Bike>()
  for row, station in Station.all {
    invariant every other in Station.all {
      rack_of(bikes, other) == if Int(other) < row { racks[Int(other)].bytes } else { [] }
    }

    shown = docking.order(racks[Int(station)])
    spec before = bikes
    for at, letter in racks[Int(station)].bytes {
      invariant every other in Station.all {
        rack_of(bikes, other)
          == if other == station { racks[row].bytes[..at] } else { rack_of(before, other) }
      }

      dock = unheld_docks(bikes, station).first_where(dock => shown.get(dock.number) == letter)
        else panic("a rack has more bikes than docks")
      bikes.push(Bike { letter, dock })
    }
  }

  parked = Fleet { bikes }
  proof docking.nothing_unfit_shows(parked, racks)
  parked
}

spec fn rack_of(bikes: [Bike], station: Station) -> [u8] {
  bikes.filter(bike => bike.is_parked_at(station)).map(bike => bike.letter)
}

fn unheld_docks(bikes: [Bike], station: Station) -> List<Dock> {
  claim every dock in result {
    dock.station == station
      and 0 <= dock.number < station.docks
      and every bike in bikes { bike.dock != dock }
  }

  claim every number in 0..station.docks {
    result.has(Dock { station, number })
      or any bike in bikes { bike.dock == Dock { station, number } }
  }

  claim every later in 0..result.size {
    every earlier in 0..later { result[earlier] != result[later] }
  }

  var docks = List<Dock>()
  for number in 0..station.docks {
    dock = Dock { station, number }
    if bikes.all(bike => bike.dock != dock) { docks.push(dock) }
  }

  docks
}

// How many of a station's docks are neither taken nor reserved.
pub fn Fleet.room_at(self, station: Station) -> Int {
  claim result == range_list(0, station.docks)
    .count(number => every bike in @bikes { bike.dock != Dock { station, number } })

  unheld_docks(@bikes, station).size
}

pub fn Bike.is_parked_at(self, station: Station) -> Bool {
  @place == :parked and @dock.station == station
}

// The letters that are parked at a station. Those that are still on their way don't count.
pub fn Fleet.rack(self, station: Station) -> List<u8> {
  claim every letter: u8 {
    result.count(it => it == letter) == @bikes.count(
      bike => bike.place == :parked and bike.dock.station == station and bike.letter == letter
    )
  }

  @bikes.filter(bike => bike.is_parked_at(station)).map(bike => bike.letter)
}

// The letters that a station will have once every trip has arrived.
pub fn Fleet.stock(self, station: Station) -> List<u8> {
  claim every letter: u8 {
    result.count(it => it == letter)
      == @bikes.count(bike => bike.dock.station == station and bike.letter == letter)
  }

  @bikes.filter(bike => bike.dock.station == station).map(bike => bike.letter)
}

// Whether these are all different bikes, and are all parked at the station.
pub fn Fleet.are_parked_at(self, ids: [Int], station: Station) -> Bool {
  claim result == every seat, id in ids {
    0 <= id < @bikes.size
      and @bikes[id].place == :parked
      and @bikes[id].dock.station == station
      and not ids[..seat].has(id)
  }

  are_distinct(ids) and ids.all(id => 0 <= id < @bikes.size and @bikes[id].is_parked_at(station))
}

// Returns a bike that's parked at the station, has this letter, and isn't one of those excluded.
pub fn Fleet.find(self, station: Station, letter: u8, excluded: [Int]) -> Int? {
  claim if result is some(id) {
    @is_spare(id, station, letter, excluded)
  } else {
    every id in 0..@bikes.size { not @is_spare(id, station, letter, excluded) }
  }

  @parked_at(station).first_where(id => @bikes[id].letter == letter and not excluded.has(id))
}

pub spec fn Fleet.is_spare(self, id: Int, station: Station, letter: u8, excluded: [Int]) -> Bool {
  0 <= id < @bikes.size
    and @bikes[id].is_parked_at(station)
    and @bikes[id].letter == letter
    and not excluded.has(id)
}

// The bikes that are parked at a station, in the order of their docks.
pub fn Fleet.parked_at(self, station: Station) -> List<Int> {
  claim every id: Int {
    result.has(id) == (0 <= id < @bikes.size and @bikes[id].is_parked_at(station))
  }

  ids = List.filled_by(@bikes.size, id => id).filter(id => @bikes[id].is_parked_at(station))
  ids.sorted_by(id => @bikes[id].dock.number)
}

// Chooses bikes at the station that spell the word, or returns none if it lacks a letter.
pub fn Fleet.spell(self, station: Station, word: [u8]) -> List<Int>? {
  claim (result is not none) == words.can_make(word, @rack(station))
  claim if result is some(ids) {
    @are_parked_at(ids, station) and rules.spelling(self, ids) == word
  }

  var ids = List<Int>()
  for seat, letter in word {
    invariant @are_parked_at(ids, station) and rules.spelling(self, ids) == word[..seat]

    // If every bike with this letter has been taken, the word needs more than the rack has.
    proof lineups.rack_has_enough_of(self, station, ids, letter)
    prove word[..seat].count(it => it == letter) < word.count(it => it == letter)

    ids.push(try @find(station, letter, ids))
  }

  proof lineups.rack_makes_any_lineup(self, station, ids)
  ids
}

pub fn Fleet.letters_of(self, ids: [Int]) -> List<u8> {
  require every id in ids { 0 <= id < @bikes.size }
  claim never panics
  claim result == rules.spelling(self, ids)

  ids.map(id => @bikes[id].letter)
}

pub fn Fleet.is_van_out(self) -> Bool { @trips.any(trip => trip.carrier == :van) }

pub fn Fleet.refusal(self, trip: Trip) -> Refusal? {
  if not @are_parked_at(trip.bikes, trip.from) { return :not_parked_there }
  if trip.carrier == :van and @is_van_out() { return :van_is_out }
  if trip.carrier == :van and trip.bikes.size > van_capacity { return :van_is_overloaded }
  if trip.bikes.size > @room_at(trip.to) { return :no_room }
  none
}

// Reserves a dock for each of the trip's bikes, and sends them off. The docks that they leave are
// free at once.
pub fn Fleet.start(edit self, trip: Trip) {
  claim succeeds == ((old self).refusal(trip) is none)
  claim if fails { identical(self, old self) } else { @trips == old @trips + [trip] }
  claim are_same_letters(@bikes, old @bikes)
  claim every id, bike in old @bikes { trip.bikes.has(id) or @bikes[id] == bike }

  if @refusal(trip) is some(reason) { fail reason }
  reserve(edit @bikes, trip.bikes, trip.to, @trips.size)
  @trips.push(trip)
}

fn reserve(edit bikes: List<Bike>, ids: [Int], station: Station, trip: Int) {
  proved require are_docked_apart(bikes) and are_distinct(ids)
  proved require every id in ids { 0 <= id < bikes.size }
  proved require ids.size <= unheld_docks(bikes, station).size
  claim are_docked_apart(bikes) and are_same_letters(bikes, old bikes)
  claim every id in ids {
    bikes[id].place == :away(trip) and bikes[id].dock.station == station
  }

  claim every id, bike in old bikes { ids.has(id) or bikes[id] == bike }

  docks = unheld_docks(bikes, station)
  for seat, id in ids {
    // The docks that haven't been handed out yet are still free.
    invariant every later in seat..docks.size {
      every bike in bikes { bike.dock != docks[later] }
    }

    bikes[id].dock = docks[seat]
    bikes[id].place = :away(trip)
  }
}

// Ends every trip. No bike is turned away, since each parks in the dock that it already holds.
pub fn Fleet.arrive(edit self) {
  claim @trips.is_empty() and are_same_letters(@bikes, old @bikes)
  claim every id, bike in old @bikes { @bikes[id].dock == bike.dock }
  claim every trip in old @trips {
    every id in trip.bikes { @bikes[id].is_parked_at(trip.to) }
  }

  for edit bike in @bikes { bike.place = :parked }
  @trips.clear()
}

// No bike has appeared, vanished or changed its letter.
pub spec fn are_same_letters(now: [Bike], before: [Bike]) -> Bool {
  now.size == before.size and every id, bike in before { now[id].letter == bike.letter }
}
