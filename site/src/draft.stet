// A trip that the player is putting together, and hasn't sent off yet.
import ./day { Day, Move }
import ./fleet { Carrier, Fleet, Trip, van_capacity }
import ./town { Station }

pub data Draft { carrier: Carrier, from: Station, to: Station, seats: Int, bikes: List<Int> = [] }

// Why a bike can't be added.
pub type Slip = no_seat | elsewhere(Station) | on_the_road | no_such_letter(u8) | no_more_of(u8)

pub fn Draft.for_group(day: Day, id: Int) -> Draft {
  spec wanted = day.groups[id].request
  claim result
    == Draft { carrier: :group(id), from: wanted.from, to: wanted.to, seats: wanted.size }

  request = day.groups[id].request
  Draft { carrier: :group(id), from: request.from, to: request.to, seats: request.size }
}

// The van starts out bound for whichever other station has the most room.
pub fn Draft.for_van(fleet: Fleet, from: Station) -> Draft {
  claim result == Draft { carrier: :van, from, to: result.to, seats: 4 } and result.to != from

  others = Station.all.filter(station => station != from)
  to = others.max_by(station => fleet.room_at(station)) else panic("the town has one station")
  Draft { carrier: :van, from, to, seats: van_capacity }
}

pub fn fullest_station(fleet: Fleet) -> Station {
  Station.all.max_by(station => fleet.rack(station).size) else panic("the town has no stations")
}

// What to open when the player hasn't chosen: the first group that can ride, or else the van.
pub fn Draft.by_default(day: Day) -> Draft? {
  ready = day.waiting().first_where(id => day.prospect(day.groups[id].request) is :ready(_))
  if ready is some(id) { return Draft.for_group(day, id) }
  if day.fleet.is_van_out() { return none }
  Draft.for_van(day.fleet, fullest_station(day.fleet))
}

pub fn Draft.trip(self) -> Trip {
  Trip { carrier: @carrier, from: @from, to: @to, bikes: @bikes }
}

pub fn Draft.move(self) -> Move {
  claim if @carrier is :group(id) {
    result == :ride(id, @bikes)
  } else {
    result == :haul(@from, @to, @bikes)
  }

  match @carrier {
    :group(id) => :ride(id, @bikes)
    :van => :haul(@from, @to, @bikes)
  }
}

pub fn Draft.is_full(self) -> Bool { @bikes.size == @seats }

// Adds a bike, or puts it back if it has been added already.
pub fn Draft.toggle(edit self, fleet: Fleet, id: Int) {
  // Any bike at the station can take the next seat, so any lineup can be made.
  spec was_chosen = (old @bikes).has(id)
  claim succeeds
    == (was_chosen or (fleet.bikes[id].is_parked_at(@from) and old @bikes.size != @seats))
  claim identical(self, Draft { ..old self, bikes: @bikes })
  claim @bikes
    == if fails {
      old @bikes
    } else if was_chosen {
      (old @bikes).filter(other => other != id)
    } else {
      old @bikes + [id]
    }

  if @bikes.has(id) { return @bikes.retain(other => other != id) }
  bike = fleet.bikes[id]
  if bike.place != :parked { fail Slip.on_the_road }
  if bike.dock.station != @from { fail Slip.elsewhere(bike.dock.station) }
  if @is_full() { fail Slip.no_seat }
  @bikes.push(id)
}

// The bikes that were loaded are put back, since the van calls at only one station.
pub fn Draft.start_from(edit self, station: Station) {
  if station != @from { @bikes.clear() }
  @from = station
}

pub fn Draft.add_letter(edit self, fleet: Fleet, letter: u8) {
  // A letter can be typed whenever there's a seat for it, and a bike at the station that's left.
  claim succeeds
    == (old @bikes.size != @seats
      and any id in 0..fleet.bikes.size { fleet.is_spare(id, @from, letter, old @bikes) })
  claim identical(self, Draft { ..old self, bikes: @bikes })
  claim if fails {
    @bikes == old @bikes
  } else {
    @bikes.last() is some(id)
      and @bikes == old @bikes + [id]
      and fleet.is_spare(id, @from, letter, old @bikes)
  }

  if @is_full() { fail Slip.no_seat }
  if not fleet.rack(@from).has(letter) { fail Slip.no_such_letter(letter) }
  @bikes.push(fleet.find(@from, letter, @bikes) else fail Slip.no_more_of(letter))
}
