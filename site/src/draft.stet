// A trip that the player is putting together, and hasn't sent off yet.
import ./day { Day }
import ./fleet { Carrier, Fleet }
import ./town { Station }

pub data Draft { carrier: Carrier, from: Station, to: Station, seats: Int, bikes: List<Int> = [] }

// Why a bike can't be added.
pub type Slip = no_seat | elsewhere(Station) | on_the_road | no_such_letter(u8) | no_more_of(u8)

pub fn Draft.for_group(day: Day, id: Int) -> Draft {
  request = day.groups[id].request
  Draft { carrier: :group(id), from: request.from, to: request.to, seats: request.size }
}

// What to open when the player hasn't chosen: the group that has waited longest and can ride.
pub fn Draft.suggested(day: Day) -> Draft? {
  id = try day.waiting().first_where(id => day.prospect(day.groups[id].request) is :ready(_))
  Draft.for_group(day, id)
}

pub fn Draft.is_full(self) -> Bool { @bikes.size == @seats }

// Adds a bike, or puts it back if it has been added already.
pub fn Draft.toggle(edit self, fleet: Fleet, id: Int) {
  if @bikes.has(id) { return @bikes.retain(other => other != id) }
  bike = fleet.bikes[id]
  if bike.place != :parked { fail Slip.on_the_road }
  if bike.dock.station != @from { fail Slip.elsewhere(bike.dock.station) }
  if @is_full() { fail Slip.no_seat }
  @bikes.push(id)
}

pub fn Draft.add_letter(edit self, fleet: Fleet, letter: u8) {
  if @is_full() { fail Slip.no_seat }
  if not fleet.rack(@from).has(letter) { fail Slip.no_such_letter(letter) }
  @bikes.push(fleet.find(@from, letter, @bikes) else fail Slip.no_more_of(letter))
}
