// A group for a day that a test makes by hand.
pub fn request(size: Int, from: Station, to: Station, hour: Int = 8) -> Request {
  Request { name: "Poets", size, from, to, hour }
}

test "every day starts with 48 bikes that fit their stations" (seed: Int) {
  dealt = racks(seed)
  expect dealt.map(rack => rack.size) == [11, 9, 8, 7, 6, 7]
  for station in Station.all { expect dealt[Int(station)].size <= station.docks }
  expect dealt[0].has('V') and dealt[0].bytes.count(letter => letter == 'K') == 2
}

test "each group has its own name, and goes somewhere else during the day" (seed: Int) {
  found = requests(seed)
  expect found.size == 26 and Set.of(found.map(request => request.name)).size == 26
  expect Set.of(found.map(request => (request.hour, request.from))).size == 26
  for request in found {
    expect request.from != request.to and 2 <= request.size <= 6 and 8 <= request.hour <= 17
  }
}

test "19 of the 26 trips go downhill" (seed: Int) {
  found = requests(seed)
  expect found.count(request => Int(request.to) > Int(request.from)) == 19
}

test "a seed always deals the same day, and another seed deals another" {
  expect racks(7) == racks(7) and requests(7) == requests(7)
  expect racks(7) != racks(8) and requests(7) != requests(8)
}

test "most trips go downhill on a day that once had as many going up" {
  expect requests(12884901890).count(request => Int(request.to) > Int(request.from)) == 19
}
