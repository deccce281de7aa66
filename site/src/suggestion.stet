// Finds a haul that would make a group Ready next hour.
import ./day { Day }
import ./fleet { Fleet, Trip, van_capacity }
import ./outlook
import ./schedule { Request }
import ./town { Station }
import ./words

// Bikes with the same letter are alike, so the search goes by letters.
data Haul { from: Station, to: Station, letters: List<u8> }

// Returns the best haul for a group that isn't Ready, or none if no haul would do.
pub fn for_group(day: Day, id: Int) -> Trip? {
  haul = try best_haul(day, day.groups[id].request)
  bikes = day.fleet.spell(haul.from, haul.letters) else panic("the load isn't at its station")
  Trip { carrier: :van, from: haul.from, to: haul.to, bikes }
}

fn best_haul(day: Day, request: Request) -> Haul? {
  if day.fleet.is_van_out() { return none }
  ready = outlook.of(day)
    .filter(entry => entry.mark == :ready)
    .map(entry => Need(day.fleet, day.groups[entry.id].request, []))

  for size in 1..=van_capacity {
    hauls = helpful_hauls(day.fleet, request, size)
    if hauls.min_by(haul => rank(haul, ready)) is some(best) { return best }
  }

  none
}

// Among hauls of one size, the least of these wins. Stations are numbered from the summit down.
fn rank(haul: Haul, ready: [Need]) -> (Bool, Int, Int, List<u8>) {
  strands_someone = ready.any(need => not need.is_met_after(haul))
  (strands_someone, -Int(haul.from), Int(haul.to), haul.letters)
}

// Every haul of this many bikes that's allowed, and would make the group Ready.
fn helpful_hauls(fleet: Fleet, request: Request, size: Int) -> List<Haul> {
  Station.all.flat_map(from => Station.all.flat_map(to => {
    // To help, the van has to bring the group letters or clear docks at its destination.
    could_help = to == request.from or from == request.to
    if not could_help or from == to or fleet.room_at(to) < size { return [] }
    rack = fleet.rack(from)
    need = Need(fleet, request, if to == request.from { rack } else { [] })
    loads(rack, size)
      .map(letters => Haul { from, to, letters })
      .filter(haul => need.is_met_after(haul))
  }))
}

// Every way to take this many letters from the rack, each in alphabetical order.
fn loads(rack: [u8], size: Int) -> List<List<u8>> {
  if size <= 0 { return [[]] }
  kinds = Set.of(rack)
  var found = List<List<u8>>()
  for shorter in loads(rack, size - 1) {
    for letter in kinds {
      load = shorter + [letter]
      if load.is_sorted() and words.can_make(load, rack) { found.push(load) }
    }
  }

  found
}

// What decides whether a group will be Ready. Thousands of hauls may be tried against it, so it
// keeps just the words that are within reach.
type Need { request: Request, stock: List<u8>, room: Int, choices: List<Text> }

// `offered` has the letters that the van might bring to the group's station.
fn Need.new(fleet: Fleet, request: Request, offered: [u8]) -> Need {
  stock = fleet.stock(request.from)
  choices = words.makeable(words.all, request.size, stock + offered)
  Need { request, stock, room: fleet.room_at(request.to), choices }
}

fn Need.is_met_after(self, haul: Haul) -> Bool {
  @room - haul.gain(@request.to, haul.letters.size) >= @request.size
    and @choices.any(word => word.bytes.all(letter => {
      gained = haul.gain(@request.from, haul.letters.count(it => it == letter))
      word.bytes.count(it => it == letter) <= @stock.count(it => it == letter) + gained
    }))
}

// What a station gains if the haul moves this many of something.
fn Haul.gain(self, station: Station, count: Int) -> Int {
  if station == @to { count } else if station == @from { -count } else { 0 }
}
