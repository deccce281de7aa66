import ./model { Model }
import ./schedule { request }

// The harbor has room for three more.
fn day_with(requests: [Request]) -> Day {
  Day(["VKKAYA", "VKK", "STAR", "", "", "EEEEEEEEEEEAT"], requests)
}

fn serve(edit day: Day, id: Int, word: Str) {
  bikes =
    day.fleet.spell(day.groups[id].request.from, word) else panic("those letters aren't there")
  day.play(:ride(id, bikes))
}

test "a group rides off as a word, and leaves its letters at its destination" {
  var day = day_with([request(5, :summit, :mill)])
  serve(edit day, 0, "KAYAK")
  expect day.groups[0].fate == :rode("KAYAK", 80) and day.waiting().is_empty()
  day.play(:next_hour)
  expect day.fleet.rack(:summit) == "V".bytes
  expect day.fleet.letters_of(day.fleet.parked_at(:mill)) == "KAYAK".bytes
}

test "a ride needs a listed word of the right length, and a group that's waiting" {
  var day = day_with([request(3, :summit, :mill), request(3, :college, :mill, hour: 9)])
  expect serve(edit day, 0, "KAYAK") fails Refusal.wrong_length
  expect serve(edit day, 0, "VKK") fails Refusal.not_a_word
  expect serve(edit day, 1, "RAT") fails Refusal.not_waiting
  expect day.play(:ride(2, [0, 1, 2])) fails Refusal.not_waiting
  serve(edit day, 0, "YAK")
  expect serve(edit day, 0, "VKA") fails Refusal.not_waiting
}

test "a full destination stops a ride, but isn't called impossible" {
  var day = day_with([request(4, :college, :harbor)])
  expect day.prospect(day.groups[0].request) == :no_room
  expect serve(edit day, 0, "STAR") fails fleet.Refusal.no_room
  day.play(:haul(:harbor, :mill, [13]))
  expect day.prospect(day.groups[0].request) is :ready(_)
  serve(edit day, 0, "STAR")
}

test "an impossible group can ride once the van has brought it a vowel" {
  var day = day_with([request(3, :abbey, :mill)])
  day.play(:haul(:summit, :abbey, [3, 4]))
  expect day.prospect(day.groups[0].request) == :impossible
  day.play(:next_hour)
  expect day.prospect(day.groups[0].request) == :ready("YAK")
}

test "a group walks after two hours, and what it could have ridden is kept" {
  var day = day_with([request(5, :summit, :mill), request(3, :abbey, :mill)])
  day.play(:next_hour)
  expect day.waiting() == [0, 1]
  day.play(:haul(:harbor, :abbey, [24, 25]))
  day.play(:next_hour)
  expect day.groups.map(group => group.fate) == [:walked(:overlooked("KAYAK")), :walked(:too_late)]
}

test "letters that arrive as a group walks are too late only if they make a word of its size" {
  var day = day_with([request(3, :abbey, :mill), request(5, :abbey, :mill)])
  day.play(:next_hour)
  day.play(:haul(:harbor, :abbey, [24, 25]))
  day.play(:next_hour)
  expect day.groups.map(group => group.fate) == [:walked(:too_late), :walked(:impossible)]
}

test "a ride that was hinted earns nothing" {
  var day = day_with([request(5, :summit, :mill)])
  day.play(:hint(0))
  serve(edit day, 0, "KAYAK")
  expect day.groups[0].fate == :rode("KAYAK", 0)
}

test "a hint can be for a group that comes next hour, but not a later one or one that's gone" {
  var day = day_with([8, 9, 10].map(hour => request(3, :college, :mill, hour: hour)))
  day.play(:hint(1))
  expect day.play(:hint(2)) fails Refusal.not_waiting
  expect day.groups.map(group => group.has_hint) == [false, true, false]
  day.play(:next_hour)
  serve(edit day, 1, "RAT")
  expect day.groups[1].fate == :rode("RAT", 0)
  expect day.play(:hint(1)) fails Refusal.not_waiting
  day.play(:next_hour)
  expect day.play(:hint(0)) fails Refusal.not_waiting
}

test "the van doesn't go out empty, or to where it already is" {
  var day = day_with([])
  expect day.play(:haul(:harbor, :mill, [])) fails Refusal.pointless_haul
  expect day.play(:haul(:harbor, :harbor, [13])) fails Refusal.pointless_haul
}

test "at closing time everyone who's left walks, and nothing more can be done" {
  var day = day_with([request(4, :college, :mill, hour: 17)])
  for _ in 8..18 { day.play(:next_hour) }

  expect day.is_over() and day.groups[0].fate is :walked(_)
  expect day.play(:next_hour) fails Refusal.closed
  expect day.play(:haul(:harbor, :mill, [13])) fails Refusal.closed
}

test "a hint or a ride doesn't bring the van back, or land its load" {
  var day = day_with([request(5, :summit, :mill)])
  day.play(:haul(:harbor, :abbey, [24]))
  day.play(:hint(0))
  serve(edit day, 0, "KAYAK")
  expect day.play(:haul(:harbor, :abbey, [25])) fails fleet.Refusal.van_is_out
  expect day.fleet.rack(:abbey) == "VKK".bytes and day.fleet.rack(:mill).is_empty()
  day.play(:next_hour)
  expect day.fleet.rack(:abbey) == "VKKA".bytes
  day.play(:haul(:harbor, :abbey, [25]))
}

test "whenever a group comes, it waits for that hour and the next, or until closing" {
  hour = each(8..=17)
  var day = day_with([request(4, :college, :mill, hour: hour)])
  var waited = List<Int>(), warned = List<Int>()
  while not day.is_over() {
    if day.is_waiting(0) {
      waited.push(day.hour)
      if day.is_last_chance(day.groups[0].request) { warned.push(day.hour) }
    }

    day.play(:next_hour)
  }

  expect waited == [hour, hour + 1].filter(it => it <= 17)
  expect warned == [min(hour + 1, 17)]
}

test "a group that walks is called impossible if its letters have left, but not for want of docks" {
  var day = day_with([request(4, :college, :harbor), request(5, :summit, :mill)])
  day.play(:next_hour)
  day.play(:haul(:summit, :abbey, [4]))
  day.play(:next_hour)
  expect day.groups.map(group => group.fate) == [:walked(:no_room), :walked(:impossible)]
}

test "from any coarse word's letters, with or without another, the offer is the model's" {
  for word in words.coarse {
    for extra in ["", "A", "E", "P", "S"] {
      racks: List<Text> = [word + extra, "", "", "", "", ""]
      wanted = request(word.size, :summit, :mill)
      model = Model { requests: [wanted], parked: racks.map(rack => rack.bytes.sorted()) }
      expect Day(racks, [wanted]).prospect(wanted) == :ready(model.best_word(0))
    }
  }
}
