// Deals a day from a seed: the letters that each station starts with, and the groups that will
// come.
import random { Rng }
import ./town { Station }

pub const opening_hour = 8
pub const closing_hour = 18

// A group comes to `from` at `hour`, and wants to ride to `to`.
pub data Request { name: Text, size: Int, from: Station, to: Station, hour: Int }
  where opening_hour <= hour < closing_hour

const vowels = "AAAAAEEEEEEIIIOOOOUU"
const consonants = "BCDDFGHLLMNNPRRRSSSTTTWY"
const oddities = "JQXZ"

// How many of the vowels and consonants each station gets, and so how full it starts.
table share(station: Station) -> (Int, Int) {
  :summit  => (4, 4)
  :abbey   => (4, 5)
  :college => (3, 5)
  :market  => (3, 4)
  :mill    => (3, 3)
  :harbor  => (3, 3)
}

// Returns the letters at each station, from the summit down. The summit always has a V and two Ks,
// and the harbor has one other hard letter.
pub fn racks(seed: Int) -> List<Text> {
  var rng = random.stream(seed, 0)
  var vowel_bag = shuffled(edit rng, vowels), consonant_bag = shuffled(edit rng, consonants)
  var dealt = List<Text>()
  for station in Station.all {
    (vowel_count, consonant_count) = share(station)
    var rack = draw(edit vowel_bag, vowel_count) + draw(edit consonant_bag, consonant_count)
    if station == :summit { rack.extend("VKK") }
    if station == :harbor { rack.push(oddities[rng.below(oddities.size)]) }
    rng.shuffle(edit rack)
    dealt.push(rack.utf8_lossy())
  }

  dealt
}

fn shuffled(edit rng: Rng, letters: Str) -> List<u8> {
  var bag: List<u8> = letters.bytes
  rng.shuffle(edit bag)
  bag
}

fn draw(edit bag: List<u8>, count: Int) -> List<u8> {
  drawn: List<u8> = bag[..count]
  bag.remove_range(0, count)
  drawn
}

const names = [
  "Bell ringers", "Geologists", "Bridesmaids", "Birdwatchers", "Night nurses", "Chess players",
  "Astronomers", "Poets", "Cousins", "Fishmongers", "Librarians", "Tuba players", "Beekeepers",
  "Proofreaders", "Lost tourists", "Bakers", "Monks", "Sailors", "Grandmothers", "Plumbers",
  "Jugglers", "Tax inspectors", "Tenors", "Gardeners", "Freshmen", "Mapmakers", "Acrobats",
  "Cheesemakers", "Detectives", "Retired spies",
]

// How many groups come in each hour, with a rush in the morning, at lunch and after work.
const groups_per_hour = [2, 3, 3, 2, 3, 3, 2, 3, 3, 2]

// Sizes are drawn from this list, so most groups are of four or five.
const sizes = [2, 3, 3, 3, 4, 4, 4, 4, 5, 5, 5, 5, 6, 6]

// This many of the day's groups ride uphill. It's fixed, so that most trips go down on every day.
const climb_count = 7

// How likely a group is to start at each station, if it's going down and if it's going up.
table popularity(station: Station) -> (F64, F64) {
  :summit  => (5.0, 0.0)
  :abbey   => (4.0, 1.0)
  :college => (4.0, 1.0)
  :market  => (3.0, 2.0)
  :mill    => (3.0, 3.0)
  :harbor  => (0.0, 8.0)
}

// Returns the day's groups, in the order in which they come. No station gets two in one hour.
pub fn requests(seed: Int) -> List<Request> {
  var rng = random.stream(seed, 1)
  todays_names = rng.sample(names, groups_per_hour.sum())
  climbers = rng.sample(todays_names, climb_count)
  var found = List<Request>()
  for hour in opening_hour..closing_hour {
    var busy = List<Station>()
    for _ in 0..groups_per_hour[hour - opening_hour] {
      name = todays_names[found.size]
      (from, to) = pick_route(edit rng, climbers.has(name), busy)
      busy.push(from)
      found.push(Request { name, size: sizes[rng.below(sizes.size)], from, to, hour })
    }
  }

  found
}

fn pick_route(edit rng: Rng, is_uphill: Bool, busy: [Station]) -> (Station, Station) {
  chances = Station.all.map(station => {
    (down, up) = popularity(station)
    if busy.has(station) { 0.0 } else if is_uphill { up } else { down }
  })

  from = Station.all[rng.weighted(chances) else panic("every station is busy")]
  ends = Station.all.filter(to => to != from and is_uphill == (town.descent(from, to) < 0))
  (from, ends[rng.below(ends.size)])
}
