import random
import ./model { Model }
import ./schedule { request }

fn suggested(day: Day, id: Int) -> Text {
  trip = for_group(day, id) else return "nothing"
  "{day.fleet.letters_of(trip.bikes).utf8_lossy()} from {trip.from.label} to {trip.to.label}"
}

test "a rack's loads are sorted, and none is there twice" {
  expect loads("KVKA", 2).map(load => load.utf8_lossy()).sorted() == ["AK", "AV", "KK", "KV"]
  expect loads("KV", 3).is_empty()
}

test "the fewest bikes come before sparing another group" {
  // The Abbey's U makes GNU but spoils UP. The Mill's letters make GYM, but it takes both.
  groups = [request(3, :summit, :harbor, hour: 9), request(2, :abbey, :harbor, hour: 9)]
  expect suggested(Day(["GN", "UP", "", "", "MY", ""], groups), 0) == "U from Abbey to Summit"
  expect suggested(Day(["GN", "P", "", "", "MY", ""], groups), 0) == "MY from Mill to Summit"
}

test "a haul that spares another Ready group comes before a lower station" {
  racks: List<Text> = ["CT", "A", "", "", "", "AX"]
  poets = request(3, :summit, :mill, hour: 9)
  expect suggested(Day(racks, [poets]), 0) == "A from Harbor to Summit"
  expect suggested(Day(racks, [poets, request(2, :harbor, :mill, hour: 9)]), 0)
    == "A from Abbey to Summit"

  // A group that comes later isn't in the outlook.
  later = request(2, :harbor, :mill, hour: 10)
  expect suggested(Day(racks, [poets, later]), 0) == "A from Harbor to Summit"
}

test "docks are cleared to the highest station that has room, and isn't needed by a Ready group" {
  racks: List<Text> = ["VVVVVVVVVVV", "VVVVVVVV", "CAT", "", "", "ZZZZZZZZZZZZZYX"]
  poets = request(3, :college, :harbor, hour: 9)
  expect suggested(Day(racks, [poets]), 0) == "XY from Harbor to Abbey"
  expect suggested(Day(racks, [poets, request(3, :college, :abbey, hour: 9)]), 0)
    == "XY from Harbor to College"
}

test "one haul can bring letters and clear docks, and no other will do if both are needed" {
  poets = request(3, :college, :harbor, hour: 9)
  expect suggested(Day(["", "", "CT", "", "A", "ZZZZZZZZZZZZZZA"], [poets]), 0)
    == "AZ from Harbor to College"
  expect suggested(Day(["", "", "CT", "", "A", "ZZZZZZZZZZZZZZZ"], [poets]), 0) == "nothing"
}

test "letters need docks at the group's station, and the van holds only four" {
  poets = request(3, :summit, :mill, hour: 9)
  expect suggested(Day(["VVVVVVVVVVV", "CAT", "", "", "", ""], [poets]), 0) == "nothing"
  racks: List<Text> = ["", "TRAINS", "", "", "", ""]
  expect suggested(Day(racks, [request(4, :summit, :mill, hour: 9)]), 0)
    == "AINR from Abbey to Summit"
  expect suggested(Day(racks, [request(5, :summit, :mill, hour: 9)]), 0) == "nothing"
}

test "letters that are on their way count for the group, but can't be hauled" {
  var day = Day(
    ["AT", "C", "", "", "", ""],
    [
      request(2, :summit, :mill, hour: 8),
      request(3, :mill, :harbor, hour: 9),
      request(3, :abbey, :harbor, hour: 9),
    ],
  )
  day.play(:ride(0, [0, 1]))
  expect suggested(day, 1) == "C from Abbey to Mill" and suggested(day, 2) == "nothing"
  day.play(:haul(:abbey, :summit, [2]))
  expect suggested(day, 1) == "nothing"
}

test "all day long, each suggestion is the one that a plain model finds by trying every haul" {
  set_time_limit(120s)
  seed = each(1..=40)
  var rng = random.new(seed), model = Model(seed)
  var day = Day(schedule.racks(seed), schedule.requests(seed))
  for _ in 8..17 {
    for id in model.waiting() {
      word = rng.choice(model.words_for(id)) else continue
      if rng.chance(0.7) and model.ride(id, word) {
        day.play(:ride(id, day.fleet.spell(model.requests[id].from, word) else panic("no bikes")))
      }
    }

    for (id, mark) in model.outlook() {
      if mark == "Ready" { continue }
      expected = model.suggestion(id)
        .map(((from, to, letters)) => "{letters.utf8_lossy()} from {from.label} to {to.label}")
      expect suggested(day, id) == (expected else "nothing")
    }

    model.end_hour()
    day.play(:next_hour)
  }
}
