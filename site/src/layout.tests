import ./fleet { Carrier }

fn trip(carrier: Carrier, from: Station, to: Station, size: Int) -> Trip {
  Trip { carrier, from, to, bikes: List.filled(size, 0) }
}

test "a word reads from left to right on the road where it starts, and on the one where it ends" {
  (from, to) = (Station.all[each(0..6)], Station.all[each(0..6)])
  if from == to { return }
  trips = [trip(:group(0), from, to, 6)]
  for (progress, station) in [(0.0, from), (1.0, to)] {
    spots = List.filled_by(6, place => seat(trips, 0, place, progress))
    for spot in spots { expect spot == on_road(station, spot.x) }
    for place in 1..6 {
      expect (spots[place].x - spots[place - 1].x - 36.0).abs() < 0.001
    }
  }
}

test "a word rides to the right going down, and to the left going up" {
  down = [trip(:group(0), :abbey, :mill, 3)]
  up = [trip(:group(0), :mill, :abbey, 3)]
  expect seat(down, 0, 0, 0.1).x > seat(down, 0, 0, 0.0).x
  expect seat(up, 0, 0, 0.1).x < seat(up, 0, 0, 0.0).x
}

test "a whole rack's worth of small trips arrives without overlapping or running off the road" {
  station = Station.all[each(0..6)]
  elsewhere: Station = if station == :mill { :abbey } else { :mill }
  pairs =
    List.filled_by(min(6, (station.docks - 1) / 2), id => trip(:group(id), elsewhere, station, 2))
  trips = pairs + [trip(:van, elsewhere, station, station.docks - 2 * pairs.size)]
  var last_x = 0.0
  for number, arriving in trips {
    spare = spare_places(arriving)
    for place in -spare..arriving.bikes.size + spare {
      spot = seat(trips, number, place, 1.0)
      expect spot.x > last_x + 35.0 and spot.scale == 1.0
      last_x = spot.x
    }
  }
}
