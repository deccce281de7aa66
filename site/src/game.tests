import ./fares
import ./score { Score }
import ./town { Station }
import ./words

fn new_game(number: u16) -> Game { Game { deal: :practice(number) } }

// Serves each group that's offered a word, with that word.
fn serve_everyone(edit day: Day) {
  for id in day.waiting() {
    request = copy day.groups[id].request
    if day.prospect(request) is :ready(some(word)) {
      bikes =
        day.fleet.spell(request.from, word) else panic("the word that was offered can't be made")
      day.play(:ride(id, bikes))
    }
  }
}

// Hauls vowels and then other letters from the fullest station to the emptiest one that has a
// group.
fn haul_uphill(edit day: Day) {
  needs = (day.expected() + day.waiting())
    .map(id => day.groups[id].request)
    .filter(it => not day.is_last_chance(it))
  stock = Station.all.map(station => station.docks - day.fleet.room_at(station))
  to = needs.min_by(request => stock[Int(request.from)] - request.size)?.from else return
  from = Station.all.filter(it => it != to).max_by(it => day.fleet.rack(it).size) else return
  parked = day.fleet.parked_at(from).sorted_by(id => fares.value(day.fleet.bikes[id].letter))
  count = min(min(4, parked.size), day.fleet.room_at(to))
  if count > 0 { day.play(:haul(from, to, parked[..count])) }
}

fn percent_carried(number: u16, uses_van: Bool) -> Int {
  var day = new_game(number).replay()
  while not day.is_over() {
    serve_everyone(edit day)
    if uses_van { haul_uphill(edit day) }
    serve_everyone(edit day)
    day.play(:next_hour)
  }

  score = Score.of(day)
  expect score.carried + score.walked == score.riders
  score.carried * 100 / score.riders
}

test "a simple player gets about one star without the van, and two with it" {
  numbers = List.filled_by(20, number => u16(number))
  expect 40 <= numbers.sum(number => percent_carried(number, false)) / 20 <= 55
  expect 62 <= numbers.sum(number => percent_carried(number, true)) / 20 <= 80
}

// A plain way to tell whether a word can be made, which crosses its letters off one at a time.
fn can_cross_off(word: Str, rack: [u8]) -> Bool {
  var left: List<u8> = rack
  for letter in word.bytes { _ = left.remove(left.find(letter) else return false) }

  true
}

fn all_letters(day: Day) -> List<u8> {
  parked = Station.all.flat_map(station => day.fleet.rack(station))
  (parked + day.fleet.trips.flat_map(trip => day.fleet.letters_of(trip.bikes))).sorted()
}

test "all day long no letter is lost, and a group is impossible just when no word fits" {
  var day = new_game(each(1, 2, 3)).replay()
  letters = all_letters(day)
  while not day.is_over() {
    for id in day.waiting() {
      request = day.groups[id].request
      rack = day.fleet.rack(request.from)
      has_word = words.all.any(word => word.size == request.size and can_cross_off(word, rack))
      expect (day.prospect(request) == :impossible) == not has_word
    }

    serve_everyone(edit day)
    haul_uphill(edit day)
    expect all_letters(day) == letters
    day.play(:next_hour)
  }
}

test "whatever moves were saved, they replay without losing a letter" (moves: List<Move>) {
  expect all_letters(Game { deal: :practice(1), moves }.replay())
    == all_letters(new_game(1).replay())
}

test "a move that's refused isn't kept" {
  var game = new_game(1)
  expect game.play(:haul(:harbor, :mill, [])) fails day.Refusal.pointless_haul
  expect game.moves.is_empty()
}

test "Undo takes back this hour's trips, but not a hint or an earlier hour" {
  var game = new_game(1)
  game.play(:haul(:summit, :mill, [0]))
  game.play(:next_hour)
  expect not game.can_undo()

  game.play(:haul(:summit, :mill, [1]))
  game.play(:hint(0))
  game.undo()
  expect game.moves == [:haul(:summit, :mill, [0]), :next_hour, :hint(0)]
  game.undo()
  expect game.moves.size == 3
}

test "each date has its own seed" {
  expect Deal.daily(time.Date.of(2027, 1, 8) else panic("no such date")).seed() == 20270108
}
