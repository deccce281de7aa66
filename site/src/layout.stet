// Where things go in the picture. The road winds round the hill, so each stretch that can be seen
// comes out of a tunnel on the left and runs down to a bend on the right. That way a word always
// reads from left to right.
import ./fleet { Dock, Fleet, Trip }
import ./town { Station }

pub const width = 1160.0
pub const height = 890.0

// How far the road drops for each unit that it runs to the right.
pub const slope = 0.035

const dock_spacing = 40.0
pub const rider_spacing = 36.0
const gap_between_trips = 22.0
const road_depth = 50.0
const vanishing_distance = 30.0

// The point on the ground under something.
pub data Spot { x: F64, y: F64, scale: F64 = 1.0 }

// The level of a station's terrace, at the picture's left edge.
pub fn level(station: Station) -> F64 { 170.0 + 118.0 * F64(Int(station)) }

pub fn tunnel_x(station: Station) -> F64 { 24.0 + 16.0 * F64(Int(station)) }

pub table bend_x(station: Station) -> F64 {
  :summit  => 830.0
  :abbey   => 895.0
  :college => 950.0
  :market  => 995.0
  :mill    => 1035.0
  :harbor  => 1105.0
}

fn on_terrace(station: Station, x: F64) -> Spot { Spot { x, y: level(station) + slope * x } }

pub fn on_road(station: Station, x: F64) -> Spot {
  Spot { x, y: on_terrace(station, x).y + road_depth }
}

// Where the van waits between hauls.
pub const garage: Spot = on_road(:harbor, 850.0)

pub fn landmark(station: Station) -> Spot { on_terrace(station, tunnel_x(station) + 80.0) }

fn rack_x(station: Station) -> F64 { tunnel_x(station) + 166.0 }

fn rack_end(station: Station) -> F64 { rack_x(station) + dock_spacing * F64(station.docks) }

pub fn dock(dock: Dock) -> Spot {
  on_terrace(dock.station, rack_x(dock.station) + dock_spacing * F64(dock.number))
}

// Where a group waits, past the end of the rack. A station gets at most one group in an hour, and
// none stays for more than two, so the hour at which it came gives it a place of its own.
pub fn queue(station: Station, hour: Int) -> Spot {
  on_terrace(station, rack_end(station) + 32.0 + 92.0 * F64(hour % 2))
}

// Next hour's group is still out on the road, since both places in the queue may be taken.
pub fn approach(station: Station) -> Spot { on_road(station, rack_end(station) + 130.0) }

pub fn is_uphill(trip: Trip) -> Bool { town.descent(trip.from, trip.to) < 0 }

// The van takes up a place at each end of its load, since its cab is at whichever one is in front.
fn spare_places(trip: Trip) -> Int {
  if trip.carrier == :van { 1 } else { 0 }
}

// Where a trip's first bike stands on a station's road, if these other trips are lined up before
// it.
fn lineup_x(station: Station, trip: Trip, before: [Trip]) -> F64 {
  places = before.sum(other => other.bikes.size + 2 * spare_places(other)) + spare_places(trip)
  rack_x(station) + rider_spacing * F64(places) + gap_between_trips * F64(before.size)
}

// Where one seat of a trip is, as its progress goes from 0 to 1. It rides off the end of its own
// stretch of road, and comes out on its destination's. The van's cab is one place past its load.
pub fn seat(trips: [Trip], number: Int, place: Int, progress: F64) -> Spot {
  (trip, earlier) = (trips[number], trips[..number])
  offset = rider_spacing * F64(place)
  start = lineup_x(trip.from, trip, earlier.filter(other => other.from == trip.from)) + offset
  stop = lineup_x(trip.to, trip, earlier.filter(other => other.to == trip.to)) + offset
  (exit, entrance, heading) = if is_uphill(trip) {
    (tunnel_x(trip.from), bend_x(trip.to), -1.0)
  } else {
    (bend_x(trip.from), tunnel_x(trip.to), 1.0)
  }

  first_leg = (exit - start).abs()
  ridden = ease(progress) * (first_leg + (stop - entrance).abs())
  if ridden <= first_leg {
    passing(trip.from, start + heading * ridden)
  } else {
    passing(trip.to, entrance + heading * (ridden - first_leg))
  }
}

fn ease(progress: F64) -> F64 { progress * progress * (3.0 - 2.0 * progress) }

// Things shrink away as they go into a tunnel or round a bend.
fn passing(station: Station, x: F64) -> Spot {
  to_nearer_end = min(x - tunnel_x(station), bend_x(station) - x)
  Spot { ..on_road(station, x), scale: (to_nearer_end / vanishing_distance).clamp(0.0, 1.0) }
}

pub fn bike(fleet: Fleet, trips: [Trip], id: Int, progress: F64) -> Spot {
  for number, trip in trips {
    if trip.bikes.find(id) is some(place) { return seat(trips, number, place, progress) }
  }

  dock(fleet.bikes[id].dock)
}
