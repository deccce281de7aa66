// A slow and plain version of the game, written from README.md. It has letters where the game has
// bikes and docks, and shares only the deal and the word list with it.
import ./schedule { Request }
import ./town { Station }
import ./words

const docks = [11, 11, 12, 12, 13, 16]

// The letters that are worth 1, 2 and so on.
const values = ["AEILNORSTU", "DG", "BCMP", "FHVWY", "K", "", "", "JX", "", "QZ"]

const coarse = "BUM BUMS BUTT BUTTS COCK COCKS CROTCH DAMN DAMNED DAMNS FETISH MOLEST "
  + "PRICK PRICKS RECTUM SEX SEXIER SEXUAL SEXY SMUT SMUTTY TIT TITS"

const unlisted = "ANAL ANUS ARSE ASS CUNT DICK FAG FUCK PISS PORN RAPE SHIT SLUT TURD TWAT WANK"

// The words that a station isn't dealt side by side.
pub fn unfit_words() -> List<Text> { "{coarse} {unlisted}".words().list().map(word => Text(word)) }

pub data Model {
  requests: List<Request>,
  parked: List<List<u8>>,
  coming: List<List<u8>> = List.filled(6, List<u8>()),
  gone: List<Int> = [],
  hinted: List<Int> = [],
  hour: Int = 8,
  has_hauled: Bool = false,
  carried: Int = 0,
  fares: Int = 0,
}

pub fn Model.new(seed: Int) -> Model {
  Model {
    requests: schedule.requests(seed),
    parked: schedule.racks(seed).map(rack => rack.bytes.sorted()),
  }
}

pub fn fare(word: Str) -> Int {
  word.size * word.bytes.sum(
    letter => 1 + (values.find_where(row => row.has(letter)) else panic("no value"))
  )
}

// Crosses a word's letters off, one at a time.
fn without(rack: [u8], word: [u8]) -> List<u8>? {
  if not word.all(letter => rack.has(letter)) { return none }
  var left: List<u8> = rack
  for letter in word { _ = left.remove(try left.find(letter)) }

  left
}

pub fn Model.waiting(self) -> List<Int> {
  List.filled_by(26, id => id).filter(id => @requests[id].hour <= @hour and not @gone.has(id))
}

pub fn Model.leaving(self) -> List<Int> {
  @waiting().filter(id => @requests[id].hour == @hour - 1 or @hour == 17)
}

pub fn Model.room(self, station: Station) -> Int {
  docks[Int(station)] - @parked[Int(station)].size - @coming[Int(station)].size
}

pub fn Model.has_room(self, id: Int) -> Bool { @room(@requests[id].to) >= @requests[id].size }

pub fn Model.words_for(self, id: Int) -> List<Text> {
  (size, rack) = (@requests[id].size, @parked[Int(@requests[id].from)])
  words.all.filter(word => word.size == size and without(rack, word) is not none)
}

// The best that isn't coarse. If several pay the most, this is the first in the alphabet.
pub fn Model.best_word(self, id: Int) -> Text? {
  @words_for(id)
    .filter(word => not " {coarse} ".contains(" {word} "))
    .sorted()
    .sorted_by(word => -fare(word))
    .first()
}

pub fn Model.badge(self, id: Int) -> Text {
  (size, rack) = (@requests[id].size, @parked[Int(@requests[id].from)])
  if not words.all.any(word => word.size == size and without(rack, word) is not none) {
    "Impossible"
  } else if @has_room(id) {
    "Can ride"
  } else {
    "Needs docks"
  }
}

pub fn Model.why_walked(self, id: Int) -> Text {
  if @words_for(id).is_empty() {
    var later = copy self
    later.end_hour()
    if later.words_for(id).is_empty() { return "No word could be made." }
    return "Their letters came too late."
  }

  if not @has_room(id) { return "There was nowhere to park." }
  if @best_word(id) is some(word) { "{word} would have done." } else { "They could have ridden." }
}

fn Model.send(edit self, from: Station, to: Station, letters: [u8]) {
  @parked[Int(from)] = without(@parked[Int(from)], letters) else panic("those letters aren't there")
  @coming[Int(to)].extend(letters)
}

// Returns false if the ride is refused.
pub fn Model.ride(edit self, id: Int, word: Str) -> Bool {
  if not @has_room(id) or not @words_for(id).any(it => it == word) { return false }
  @send(@requests[id].from, @requests[id].to, word)
  @gone.push(id)
  @carried += word.size
  if not @hinted.has(id) { @fares += fare(word) }
  true
}

// Returns false if the haul is refused.
pub fn Model.haul(edit self, from: Station, to: Station, letters: [u8]) -> Bool {
  if from == to or letters.is_empty() or letters.size > @room(to) { return false }
  @send(from, to, letters)
  @has_hauled = true
  true
}

pub fn Model.end_hour(edit self) {
  @gone += @leaving()
  for row in 0..6 {
    @parked[row] = (@parked[row] + @coming[row]).sorted()
    @coming[row].clear()
  }

  @has_hauled = false
  @hour += 1
}

// Ends the hour on a copy, and returns each group that's waiting then, with its mark.
pub fn Model.outlook(self) -> List<(Int, Text)> {
  var later = copy self
  later.end_hour()
  later.waiting().map(id => (id, mark_for(later.badge(id))))
}

table mark_for(badge: Str) -> Str {
  "Can ride"    => "Ready"
  "Needs docks" => "No docks"
  else          => "No word"
}

// The groups that a load can be asked for.
pub fn Model.in_need(self) -> List<Int> {
  if @has_hauled { return [] }
  @outlook().filter(row => row.1 != "Ready").map(row => row.0)
}

// Every way to pick this many of the letters, keeping their order.
fn picks(letters: [u8], count: Int) -> List<List<u8>> {
  if count == 0 { return [[]] }
  if letters.size < count { return [] }
  picks(letters[1..], count - 1).map(rest => [letters[0]] + rest) + picks(letters[1..], count)
}

// The same racks come up again and again, so `seen` keeps whether each had a word.
fn Model.can_ride(self, id: Int, edit seen: Map<(Int, List<u8>), Bool>) -> Bool {
  if not @has_room(id) { return false }
  key = (id, @parked[Int(@requests[id].from)])
  if not seen.has(key) { seen[key] = @badge(id) == "Can ride" }
  seen[key]
}

// Makes every haul on a copy, in the order of preference, and ends the hour to see what it did.
pub fn Model.suggestion(self, id: Int) -> (Station, Station, List<u8>)? {
  ready = @outlook().filter(row => row.1 == "Ready").map(row => row.0)
  var seen = Map<(Int, List<u8>), Bool>()
  for count in 1..=4 {
    var first: (Station, Station, List<u8>)? = none
    for from in Station.all.reversed() {
      for to in Station.all {
        for letters in picks(@parked[Int(from)], count).sorted() {
          var later = copy self
          if not later.haul(from, to, letters) { continue }
          later.end_hour()
          if not later.can_ride(id, edit seen) { continue }
          if ready.all(other => later.can_ride(other, edit seen)) { return (from, to, letters) }
          if first is none { first = (from, to, letters) }
        }
      }
    }

    if first is not none { return first }
  }

  none
}
