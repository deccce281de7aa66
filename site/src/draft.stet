// A trip that the player is putting together, and hasn't sent off yet.
import ./day { Day, Move }
import ./fleet { Carrier, Fleet, Trip, van_capacity }
import ./town { Station }

pub data Draft { carrier: Carrier, from: Station, to: Station, seats: Int, bikes: List<Int> = [] }

// Why a bike can't be added.
pub type Slip = no_seat | elsewhere(Station) | on_the_road | no_such_letter(u8) | no_more_of(u8)

pub fn Draft.for_group(day: Day, id: Int) -> Draft {
  request = day.groups[id].request
  Draft { carrier: :group(id), from: request.from, to: request.to, seats: request.size }
}

// The van starts out bound for whichever other station has the most room.
pub fn Draft.for_van(fleet: Fleet, from: Station) -> Draft {
  others = Station.all.filter(station => station != from)
  to = others.max_by(station => fleet.room_at(station)) else panic("the town has one station")
  Draft { carrier: :van, from, to, seats: van_capacity }
}

pub fn fullest_station(fleet: Fleet) -> Station {
  Station.all.max_by(station => fleet.rack(station).size) else panic("the town has no stations")
}

// What to open when the player hasn't chosen: the first group that can ride, or else the van.
pub fn Draft.suggested(day: Day) -> Draft? {
  ready = day.waiting().first_where(id => day.prospect(day.groups[id].request) is :ready(_))
  if ready is some(id) { return Draft.for_group(day, id) }
  if day.fleet.is_van_out() { return none }
  Draft.for_van(day.fleet, fullest_station(day.fleet))
}

pub fn Draft.trip(self) -> Trip {
  Trip { carrier: @carrier, from: @from, to: @to, bikes: @bikes }
}

pub fn Draft.move(self) -> Move {
  match @carrier {
    :group(id) => :ride(id, @bikes)
    :van => :haul(@from, @to, @bikes)
  }
}

pub fn Draft.is_full(self) -> Bool { @bikes.size == @seats }

// Adds a bike, or puts it back if it has been added already.
pub fn Draft.toggle(edit self, fleet: Fleet, id: Int) {
  if @bikes.has(id) { return @bikes.retain(other => other != id) }
  bike = fleet.bikes[id]
  if bike.place != :parked { fail Slip.on_the_road }
  if bike.dock.station != @from { fail Slip.elsewhere(bike.dock.station) }
  if @is_full() { fail Slip.no_seat }
  @bikes.push(id)
}

// The bikes that were loaded are put back, since the van calls at only one station.
pub fn Draft.start_from(edit self, station: Station) {
  if station != @from { @bikes.clear() }
  @from = station
}

pub fn Draft.add_letter(edit self, fleet: Fleet, letter: u8) {
  if @is_full() { fail Slip.no_seat }
  if not fleet.rack(@from).has(letter) { fail Slip.no_such_letter(letter) }
  @bikes.push(fleet.find(@from, letter, @bikes) else fail Slip.no_more_of(letter))
}
