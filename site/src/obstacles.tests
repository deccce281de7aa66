// The ids are 0 to 5 at the summit, and 6 to 9 at the college. The poets are waiting, and the monks
// haven't come yet.
fn small_day() -> Day {
  Day(
    ["VKKAYA", "", "STAR", "", "", ""],
    [
      Request { name: "Poets", size: 3, from: :summit, to: :mill, hour: 8 },
      Request { name: "Monks", size: 3, from: :college, to: :mill, hour: 9 },
    ],
  )
}

fn ride(id: Int, bikes: List<Int>) -> Draft { Draft { ..Draft.for_group(small_day(), id), bikes } }

fn haul(bikes: List<Int>) -> Draft {
  Draft { carrier: :van, from: :college, to: :mill, seats: 4, bikes }
}

test "a draft that the game has left behind is stopped, with a reason" {
  var day = small_day()
  expect first(day, ride(0, [4, 3, 2])) is none and first(day, haul([6])) is none
  expect first(day, ride(1, [9, 8, 7])) == "That group isn't waiting."
  expect first(day, ride(0, [1, 3, 4, 5, 2])) == "They need only 3 bikes."
  expect first(day, ride(0, [9, 8, 7])) == "Those bikes aren't all parked at the Summit."
  expect first(day, haul([0])) == "Those bikes aren't all parked at the College."

  day.play(haul([7]).move())
  expect first(day, haul([6])) == "The van is already on the road."
  while not day.is_over() { day.play(:next_hour) }

  expect first(day, haul([6])) == "The day is over."
}
