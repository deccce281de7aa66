// Proofs of what a haul and the end of an hour do to each station's letters and free docks.
import ./fleet { Bike, Dock, Fleet, Trip, are_distinct, are_same_letters }
import ./rules
import ./town { Station }

// The end of an hour parks each station's stock, and leaves its room as it was.
pub proof fn stock_arrives(now: Fleet, before: Fleet, station: Station) {
  require rules.have_all_arrived(now, before) and are_same_letters(now.bikes, before.bikes)
  claim now.rack(station) == before.stock(station)
  claim now.room_at(station) == before.room_at(station)

  all_are_parked(now.bikes, before.bikes, station)
  room_is_what_stock_leaves(now, station)
  room_is_what_stock_leaves(before, station)
}

proof fn all_are_parked(now: [Bike], before: [Bike], station: Station) {
  require now.size == before.size
  require every id, bike in before { now[id] == Bike { ..bike, place: :parked } }
  claim now.filter(bike => bike.is_parked_at(station)).map(bike => bike.letter)
    == before.filter(bike => bike.dock.station == station).map(bike => bike.letter)
  claim now.count(bike => bike.dock.station == station)
    == before.count(bike => bike.dock.station == station)

  if now.size > 0 {
    all_are_parked(now[..now.size - 1], before[..now.size - 1], station)
  }
}

// A trip takes its letters out of one station's stock, and puts them in another's.
pub proof fn trip_moves_stock(now: Fleet, before: Fleet, trip: Trip, station: Station, letter: u8) {
  require rules.has_set_off(now, before, trip) and are_same_letters(now.bikes, before.bikes)
  require before.are_parked_at(trip.bikes, trip.from)

  spec sign = Int(station == trip.to) - Int(station == trip.from)
  claim now.room_at(station) == before.room_at(station) - sign * trip.bikes.size
  claim now.stock(station).count(it => it == letter)
    == before.stock(station).count(it => it == letter)
      + sign * rules.spelling(before, trip.bikes).count(it => it == letter)

  bikes_move(now.bikes, before.bikes, trip.bikes, trip.from, trip.to, station, letter)

  // Both before and after, the room is the docks that the stock doesn't hold.
  room_is_what_stock_leaves(before, station)
  room_is_what_stock_leaves(now, station)
}

// By induction on the bikes that moved, putting the last of them back.
proof fn bikes_move(
  now: [Bike],
  before: [Bike],
  ids: [Int],
  from: Station,
  to: Station,
  station: Station,
  letter: u8,
) {
  require are_same_letters(now, before) and are_distinct(ids)
  require every id, bike in before { ids.has(id) or now[id] == bike }
  require every id in ids {
    0 <= id < before.size and before[id].dock.station == from and now[id].dock.station == to
  }

  spec sign = Int(station == to) - Int(station == from)
  claim now.count(bike => bike.dock.station == station)
    == before.count(bike => bike.dock.station == station) + sign * ids.size
  claim now.count(bike => bike.dock.station == station and bike.letter == letter)
    == before.count(bike => bike.dock.station == station and bike.letter == letter)
      + sign * ids.count(id => before[id].letter == letter)

  last = ids.last() else {
    prove now == before
    return
  }

  bikes_move(
    now.with_item_at(last, before[last]),
    before,
    ids[..ids.size - 1],
    from,
    to,
    station,
    letter,
  )
}

proof fn room_is_what_stock_leaves(fleet: Fleet, station: Station) {
  claim fleet.room_at(station)
    == station.docks - fleet.bikes.count(bike => bike.dock.station == station)

  each_holds_a_dock(fleet.bikes, station)
}

// By induction on the bikes. The last one holds just one dock, which none of the others does.
proof fn each_holds_a_dock(bikes: [Bike], station: Station) {
  require fleet.are_docked_apart(bikes)
  claim range_list(0, station.docks).count(number => is_free(bikes, Dock { station, number }))
    == station.docks - bikes.count(bike => bike.dock.station == station)

  last = bikes.last() else return
  others = bikes[..bikes.size - 1]
  each_holds_a_dock(others, station)
  if last.dock.station == station {
    count_differs_at(
      range_list(0, station.docks),
      last.dock.number,
      number => is_free(bikes, Dock { station, number }),
      number => is_free(others, Dock { station, number }),
    )
  }
}

spec fn is_free(bikes: [Bike], dock: Dock) -> Bool {
  every bike in bikes { bike.dock != dock }
}
