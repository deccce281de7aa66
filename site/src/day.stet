// One day of the bike share: who is waiting, what the player may do, and how an hour passes.
import json { Json }
import ./fares
import ./fleet { Fleet, Trip }
import ./lineups
import ./rules
import ./schedule { Request, closing_hour, opening_hour }
import ./town { Station }
import ./words

// How many hours a group waits before it walks.
pub const patience = 2

// Whether a group could ride now. Only the letters can make that impossible, and a full destination
// is reported as just that. There's no word to offer if only coarse ones can be made.
pub type Prospect = ready(offer: Text?) | no_room | impossible

// Why a group walked. It's `too_late` if its station could make no word until the last hour's trips
// had arrived.
pub type Reason = overlooked(offer: Text?) | no_room | too_late | impossible

pub type Fate = undecided | rode(word: Text, fare: Int) | walked(Reason)

// A group's id is its position in the day.
pub data Group { request: Request, has_hint: Bool = false, fate: Fate = :undecided }

pub type Move is Json =
  | ride(group: Int, bikes: List<Int>)
  | haul(from: Station, to: Station, bikes: List<Int>)
  | hint(group: Int)
  | next_hour

pub type Refusal = closed | not_waiting | wrong_length | not_a_word | pointless_haul

pub type Day {
  pub readonly fleet: Fleet,
  pub readonly groups: List<Group>,
  pub readonly hour: Int = opening_hour,
}
  claim 8 <= @hour <= 18
  // Nobody walks before they've waited two hours or the day has closed, and nobody waits longer.
  claim every group in @groups {
    is_out_of_time = @hour >= group.request.hour + 2 or @hour == 18
    match group.fate {
      :undecided => not is_out_of_time
      :walked(_) => is_out_of_time
      :rode(_, _) => @hour >= group.request.hour
    }
  }
  // The notices and the logbook take their words from here, and none of those is ever coarse.
  claim every group in @groups {
    if group.fate is :walked(:overlooked(some(word))) { not rules.is_coarse(word) }
  }
  // No group appears, vanishes or changes its plans, and one that has ridden or walked stays so.
  claim every method {
    @groups.size == old @groups.size and every id, group in old @groups {
      @groups[id].request == group.request and (group.fate == :undecided or @groups[id] == group)
    }
  }
  // Until the hour ends, a trip that has started stays under way. The fleet has room for one van
  // trip, so the van hauls once an hour.
  claim every method {
    @hour == old @hour + 1 or (@hour == old @hour and @fleet.trips.starts_with(old @fleet.trips))
  }

pub fn Day.new(racks: [Text], requests: [Request]) -> Day {
  claim result.hour == 8 and result.fleet.trips.is_empty()
  claim every station in Station.all { result.fleet.rack(station) == racks[Int(station)].bytes }
  claim result.groups == requests.map(request => Group { request })

  Day { fleet: Fleet(racks), groups: requests.map(request => Group { request }) }
}

pub fn Day.is_over(self) -> Bool {
  claim result == not rules.is_open(self)

  @hour >= closing_hour
}

pub fn Day.ids(self) -> List<Int> {
  claim result == range_list(0, @groups.size)

  List.filled_by(@groups.size, id => id)
}

pub fn Day.is_waiting(self, id: Int) -> Bool {
  0 <= id < @groups.size and @groups[id].fate == :undecided and @groups[id].request.hour <= @hour
}

pub fn Day.waiting(self) -> List<Int> {
  claim every id: Int { result.has(id) == rules.is_waiting(self, id) }

  @ids().filter(id => @is_waiting(id))
}

// Whether the group is waiting, or will come when this hour ends.
pub fn Day.is_in_sight(self, id: Int) -> Bool {
  0 <= id < @groups.size
    and @groups[id].fate == :undecided
    and @groups[id].request.hour <= @hour + 1
}

// The groups that would be waiting if the hour ended now.
pub fn Day.waiting_next_hour(self) -> List<Int> {
  List
    .filled_by(@groups.size, id => id)
    .filter(id => @is_in_sight(id) and not @is_last_chance(@groups[id].request))
}

// The groups that will come when this hour ends.
pub fn Day.expected(self) -> List<Int> { @waiting_next_hour().filter(id => not @is_waiting(id)) }

// Whether a group that's still waiting when this hour ends will walk.
pub fn Day.is_last_chance(self, request: Request) -> Bool {
  claim result == rules.is_last_hour(@hour, request)

  @hour + 1 >= min(request.hour + patience, closing_hour)
}

// If the group could ride, this offers the word that would earn the most, passing over the coarse
// ones. They still count toward whether it could ride.
pub fn Day.prospect(self, request: Request) -> Prospect {
  claim rules.is_true(result, @fleet, request)
  claim (result == :impossible) == not rules.has_word(@fleet, request)
  claim if result is :ready(some(word)) { not rules.is_coarse(word) }

  choices = words.makeable(words.all, request.size, @fleet.rack(request.from))
  if choices.is_empty() { return :impossible }
  if @fleet.room_at(request.to) < request.size { return :no_room }
  polite = choices.filter(word => not words.coarse.has(word))
  :ready(polite.max_by(word => fares.fare(word)))
}

// A group that's offered a word really can ride it, in the bikes that a hint lines up for it.
pub proof fn offered_word_can_be_ridden(day: Day, id: Int) {
  require rules.is_waiting(day, id)

  spec request = day.groups[id].request
  claim if day.prospect(request) returns :ready(some(word)) {
    if day.fleet.spell(request.from, word) returns found {
      found is some(bikes) and rules.may_ride(day, id, bikes)
    }
  }
}

// A group that's said to be ready can ride any word that fits, coarse or not, offered or not.
pub proof fn any_word_can_be_ridden(day: Day, id: Int, word: Text) {
  require rules.is_waiting(day, id)
  require words.all.has(word) and rules.fits(word, day.fleet, day.groups[id].request)

  spec request = day.groups[id].request
  claim if day.prospect(request) returns :ready(_) {
    if day.fleet.spell(request.from, word) returns found {
      found is some(bikes) and rules.may_ride(day, id, bikes)
    }
  }
}

// Whatever the player does goes through here.
pub fn Day.play(edit self, move: Move) {
  claim fleet.are_same_letters(@fleet.bikes, old @fleet.bikes)
  claim succeeds == rules.allows(old self, move)
  claim if fails { identical(self, old self) }
  claim if succeeds {
    @hour == old @hour + if move == :next_hour { 1 } else { 0 }
  }

  claim if succeeds and move is :ride(id, bikes) { rules.has_ridden(self, old self, id, bikes) }
  claim if succeeds and move is :haul(from, to, bikes) {
    rules.has_set_off(@fleet, old @fleet, Trip { carrier: :van, from, to, bikes })
      and @groups == old @groups
  }

  claim if succeeds and move is :hint(id) {
    identical(@fleet, old @fleet)
      and rules.is_only_change(self, old self, id, Group { ..old @groups[id], has_hint: true })
  }

  claim if succeeds and move == :next_hour {
    rules.have_all_arrived(@fleet, old @fleet) and rules.have_walked_on_time(self, old self)
  }

  // No group is called impossible while there's some choice of bikes that would serve it.
  claim if succeeds and move is :ride(id, _) {
    if (old self).prospect(old @groups[id].request) returns prospect { prospect != :impossible }
  }

  // Nor is one reported as having walked for want of a word while its station can make one.
  claim every id, group in @groups {
    if group.fate == :walked(:impossible) and group != old @groups[id] {
      not rules.has_word(@fleet, group.request)
    }
  }

  if @is_over() { fail Refusal.closed }
  match move {
    :ride(group, bikes) => @ride(group, bikes)
    :haul(from, to, bikes) => {
      if bikes.is_empty() or from == to { fail Refusal.pointless_haul }
      @fleet.start(Trip { carrier: :van, from, to, bikes })
    }
    :hint(group) => {
      if not @is_in_sight(group) { fail Refusal.not_waiting }
      @groups[group].has_hint = true
    }
    :next_hour => @end_hour()
  }
}

fn Day.ride(edit self, id: Int, bikes: [Int]) {
  spec request = old @groups[id].request
  claim fleet.are_same_letters(@fleet.bikes, old @fleet.bikes)
  claim if fails { identical(self, old self) }

  claim succeeds == rules.may_ride(old self, id, bikes)
  claim if succeeds {
    rules.has_ridden(self, old self, id, bikes) and @hour == old @hour
  }

  claim if succeeds { (old self).prospect(request) != :impossible }

  if not @is_waiting(id) { fail Refusal.not_waiting }
  Request { size, from, to, .. } = @groups[id].request
  if bikes.size != size { fail Refusal.wrong_length }
  if not @fleet.are_parked_at(bikes, from) { fail fleet.Refusal.not_parked_there }
  letters = @fleet.letters_of(bikes)
  if not words.is_listed(words.all, letters) { fail Refusal.not_a_word }

  proof lineups.rack_makes_any_lineup(@fleet, from, bikes)
  @fleet.start(Trip { carrier: :group(id), from, to, bikes })
  fare = if @groups[id].has_hint { 0 } else { fares.fare(letters) }
  @groups[id].fate = :rode(letters.utf8_lossy(), fare)
}

fn Day.end_hour(edit self) {
  proved require not @is_over()
  claim fleet.are_same_letters(@fleet.bikes, old @fleet.bikes)
  claim rules.have_all_arrived(@fleet, old @fleet) and @hour == old @hour + 1
  claim rules.have_walked_on_time(self, old self)

  var arrived = copy @fleet
  arrived.arrive()
  @groups = @groups.map(group => {
    gives_up =
      group.fate == :undecided and group.request.hour <= @hour and @is_last_chance(group.request)
    if gives_up {
      Group { ..group, fate: :walked(@reason(group.request, arrived)) }
    } else {
      group
    }
  })

  @fleet = arrived
  @hour += 1
}

// Why a group walks as this hour ends. `arrived` is the fleet once this hour's trips have parked.
fn Day.reason(self, request: Request, arrived: Fleet) -> Reason {
  claim rules.is_true_reason(result, arrived, @fleet, request)

  match @prospect(request) {
    :ready(offer) => :overlooked(offer)
    :no_room => :no_room
    :impossible => {
      choices = words.makeable(words.all, request.size, arrived.rack(request.from))
      if choices.is_empty() { :impossible } else { :too_late }
    }
  }
}
