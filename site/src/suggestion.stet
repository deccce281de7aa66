// Finds a haul that would make a group Ready next hour.
import ./day { Day }
import ./fleet { Fleet, Trip, van_capacity }
import ./hauls { Haul, is_best, is_helpful, leaves_ready, strands_someone }
import ./outlook
import ./rules
import ./schedule { Request }
import ./town { Station }
import ./words

// Returns the best haul for a group that isn't Ready, or none if no haul would do.
pub fn for_group(day: Day, id: Int) -> Trip? {
  spec request = day.groups[id].request
  claim if result is some(trip) { rules.may_haul(day.fleet, trip.from, trip.to, trip.bikes) }
  claim if outlook.mark(day.fleet, request) != :ready {
    if result is some(trip) {
      is_best(day, request, Haul {
        from: trip.from,
        to: trip.to,
        letters: day.fleet.letters_of(trip.bikes),
      })
    } else {
      every haul: Haul { not is_helpful(day.fleet, request, haul) }
    }
  }

  haul = try best_haul(day, day.groups[id].request)
  bikes = day.fleet.spell(haul.from, haul.letters) else panic("the load isn't at its station")
  Trip { carrier: :van, from: haul.from, to: haul.to, bikes }
}

fn best_haul(day: Day, request: Request) -> Haul? {
  claim if result is some(haul) { is_helpful(day.fleet, request, haul) }
  claim if outlook.mark(day.fleet, request) != :ready {
    if result is some(haul) {
      is_best(day, request, haul)
    } else {
      every haul: Haul { not is_helpful(day.fleet, request, haul) }
    }
  }

  if day.fleet.is_van_out() { return none }
  ready = ready_needs(day)
  for size in 1..van_capacity + 1 {
    invariant if outlook.mark(day.fleet, request) != :ready {
      every other: Haul {
        if is_helpful(day.fleet, request, other) { size <= other.letters.size }
      }
    }

    choices = helpful_hauls(day.fleet, request, size)
    if choices.min_by(haul => rank(haul, ready)) is some(best) { return best }
  }

  none
}

fn ready_needs(day: Day) -> List<Need> {
  claim every haul: Haul {
    result.any(need => not need.is_met_after(haul)) == strands_someone(day, haul)
  }

  entries = outlook.of(day)
  var needs = List<Need>()
  for done, entry in entries {
    invariant every haul: Haul {
      needs.any(need => not need.is_met_after(haul)) == any seen in entries[..done] {
        seen.mark == :ready and not leaves_ready(day.fleet, day.groups[seen.id].request, haul)
      }
    }

    if entry.mark == :ready {
      needs.push(Need(day.fleet, day.groups[entry.id].request, []))
    }
  }

  needs
}

// Among hauls of one size, the least of these wins. Stations are numbered from the summit down.
fn rank(haul: Haul, ready: [Need]) -> (Bool, Int, Int, List<u8>) {
  (ready.any(need => not need.is_met_after(haul)), -Int(haul.from), Int(haul.to), haul.letters)
}

// Every haul of this many bikes that's allowed, and would make the group Ready.
fn helpful_hauls(fleet: Fleet, request: Request, size: Int) -> List<Haul> {
  proved require 1 <= size <= 4 and not fleet.is_van_out()
  claim every haul in result {
    haul.letters.size == size and is_helpful(fleet, request, haul)
  }

  claim if outlook.mark(fleet, request) != :ready {
    every haul: Haul {
      if haul.letters.size == size and is_helpful(fleet, request, haul) { result.has(haul) }
    }
  }

  var found = List<Haul>()
  for row, from in Station.all {
    for column, to in Station.all {
      invariant if outlook.mark(fleet, request) != :ready {
        every haul: Haul {
          is_done = Int(haul.from) < row or (haul.from == from and Int(haul.to) < column)
          if is_done and haul.letters.size == size and is_helpful(fleet, request, haul) {
            found.has(haul)
          }
        }
      }

      found += helpful_on_route(fleet, request, size, from, to)
    }
  }

  found
}

fn helpful_on_route(
  fleet: Fleet,
  request: Request,
  size: Int,
  from: Station,
  to: Station,
) -> List<Haul> {
  proved require 1 <= size <= 4 and not fleet.is_van_out()
  claim every haul in result {
    haul.letters.size == size and is_helpful(fleet, request, haul)
  }

  claim if outlook.mark(fleet, request) != :ready {
    every haul: Haul {
      is_on_route = haul.from == from and haul.to == to
      if is_on_route and haul.letters.size == size and is_helpful(fleet, request, haul) {
        result.has(haul)
      }
    }
  }

  // To help, the van has to bring the group letters or clear docks at its destination.
  could_help = to == request.from or from == request.to
  if not could_help or from == to or fleet.room_at(to) < size { return [] }
  rack = fleet.rack(from)
  need = Need(fleet, request, if to == request.from { rack } else { [] })
  candidates = loads(rack, size).map(letters => Haul { from, to, letters })
  prove every haul: Haul {
    if haul.from == from
        and haul.to == to
        and haul.letters.size == size
        and is_helpful(fleet, request, haul) {
      candidates.has(haul) and need.is_met_after(haul)
    }
  }

  candidates.filter(haul => need.is_met_after(haul))
}

// Every way to take this many letters from the rack, each in alphabetical order.
fn loads(rack: [u8], size: Int) -> List<List<u8>> {
  proved require size >= 0
  claim every load: List<u8> {
    result.has(load) == (load.size == size and is_load(load, rack))
  }

  if size == 0 { return [[]] }
  shorter = loads(rack, size - 1)
  kinds = Set.of(rack)
  var found = List<List<u8>>()
  for done, start in shorter {
    invariant every load: List<u8> {
      found.has(load)
        == (load.size == size and is_load(load, rack) and shorter[..done].has(load[..size - 1]))
    }

    for letter in kinds {
      invariant every load: List<u8> {
        found.has(load)
          == (load.size == size
            and is_load(load, rack)
            and (shorter[..done].has(load[..size - 1])
              or (load[..size - 1] == start and not _rest.has(load[size - 1]))))
      }

      load = start + [letter]
      if is_load(load, rack) { found.push(load) }
    }
  }

  found
}

fn is_load(letters: [u8], rack: [u8]) -> Bool {
  letters.is_sorted() and words.can_make(letters, rack)
}

// What decides whether a group will be Ready. Thousands of hauls may be tried against it, so it
// keeps just the words that are within reach.
type Need { request: Request, stock: List<u8>, room: Int, choices: List<Text> }

// `offered` has the letters that the van might bring to the group's station. They needn't be given
// for a group that has a word already.
fn Need.new(fleet: Fleet, request: Request, offered: [u8]) -> Need {
  claim every haul: Haul {
    if haul.to != request.from
        or words.can_make(haul.letters, offered)
        or outlook.mark(fleet, request) == :ready {
      result.is_met_after(haul) == leaves_ready(fleet, request, haul)
    }
  }

  stock = fleet.stock(request.from)
  choices = words.makeable(words.all, request.size, stock + offered)
  prove every haul: Haul {
    if haul.to != request.from or words.can_make(haul.letters, offered) {
      every word in words.all {
        if haul.leaves_letters_for(word, request.from, stock) {
          words.can_make(word, stock + offered)
        }
      }
    }
  }

  prove every haul: Haul {
    if haul.to == request.from {
      every word in words.all {
        if words.can_make(word, stock) {
          haul.leaves_letters_for(word, request.from, stock)
            and words.can_make(word, stock + offered)
        }
      }
    }
  }

  Need { request, stock, room: fleet.room_at(request.to), choices }
}

fn Need.is_met_after(self, haul: Haul) -> Bool {
  @room - haul.gain(@request.to, haul.letters.size) >= @request.size
    and @choices.any(word => haul.leaves_letters_for(word, @request.from, @stock))
}
