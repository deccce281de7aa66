// The ids are 0 to 4 at the summit, 5 and 6 at the abbey, and 7 to 20 at the harbor, which has room
// for two more.
fn small_fleet() -> Fleet { Fleet(["STARK", "UP", "", "", "", "EEEEEEEEEEEEEE"]) }

fn ride(from: Station, to: Station, bikes: List<Int>) -> Trip {
  Trip { carrier: :group(0), from, to, bikes }
}

fn haul(from: Station, to: Station, bikes: List<Int>) -> Trip {
  Trip { carrier: :van, from, to, bikes }
}

test "a trip's letters leave at once, and are parked at its destination when it arrives" {
  var fleet = small_fleet()
  fleet.start(ride(:summit, :abbey, [3, 2, 1]))
  expect fleet.rack(:summit) == "SK".bytes and fleet.rack(:abbey) == "UP".bytes
  expect fleet.room_at(:summit) == 9 and fleet.room_at(:abbey) == 6

  fleet.arrive()
  expect fleet.rack(:abbey) == "TARUP".bytes and fleet.room_at(:abbey) == 6
}

test "docks that one trip has reserved aren't given to another" {
  var fleet = small_fleet()
  expect fleet.start(ride(:summit, :harbor, [0, 1, 2])) fails Refusal.no_room
  fleet.start(ride(:abbey, :harbor, [5, 6]))
  expect fleet.start(haul(:summit, :harbor, [4])) fails Refusal.no_room
}

test "bikes that leave make room in the same hour" {
  var fleet = small_fleet()
  fleet.start(haul(:harbor, :summit, [7]))
  fleet.start(ride(:summit, :harbor, [0, 1, 2]))
  expect fleet.room_at(:harbor) == 0
}

test "a bike can't be taken twice, from somewhere else, or before it has arrived" {
  var fleet = small_fleet()
  for ids in [[0, 0], [0, 5], [0, 21], [0, -1]] {
    expect fleet.start(ride(:summit, :mill, ids)) fails Refusal.not_parked_there
  }

  fleet.start(ride(:summit, :mill, [0, 1]))
  expect fleet.start(ride(:summit, :abbey, [0])) fails Refusal.not_parked_there
  expect fleet.start(ride(:mill, :abbey, [0])) fails Refusal.not_parked_there
}

test "the van takes up to four bikes, and one load at a time" {
  var fleet = small_fleet()
  expect fleet.start(haul(:harbor, :mill, [7, 8, 9, 10, 11])) fails Refusal.van_is_overloaded
  fleet.start(haul(:harbor, :mill, [7, 8, 9, 10]))
  expect fleet.start(haul(:harbor, :mill, [11])) fails Refusal.van_is_out
  fleet.arrive()
  fleet.start(haul(:harbor, :mill, [11]))
}
