// The sentences that explain the state of play.
import ./day { Day, Prospect, Reason, patience }
import ./draft { Draft, Slip }
import ./fares
import ./fleet { Fleet, van_capacity }
import ./lineups
import ./outlook { Mark }
import ./rules
import ./schedule { Request }
import ./town { Station }
import ./words

pub fn clock(hour: Int) -> Text {
  "{(hour + 11) % 12 + 1} {if hour < 12 { "am" } else { "pm" }}"
}

expect [8, 11, 12, 13, 18].map(clock) == ["8 am", "11 am", "12 pm", "1 pm", "6 pm"]

pub fn free_docks(room: Int) -> Text {
  if room == 0 { "no free docks" } else { room.with_noun("free dock", "free docks") }
}

pub fn prospect(prospect: Prospect) -> Str {
  claim (result == "Impossible") == (prospect == :impossible)
  claim (result == "Needs docks") == (prospect == :no_room)

  match prospect {
    :ready(_) => "Can ride"
    :no_room => "Needs docks"
    :impossible => "Impossible"
  }
}

pub table mark(mark: Mark) -> Str {
  :ready    => "Ready"
  :no_docks => "No docks"
  :no_word  => "No word"
}

// No mark is shown under another's name.
claim every it: Mark {
  (mark(it) == "Ready") == (it == :ready) and (mark(it) == "No word") == (it == :no_word)
}

pub fn slip(slip: Slip, draft: Draft) -> Text {
  match slip {
    :no_seat => "That's {draft.seats} bikes already. Put one back first."
    :elsewhere(station) =>
      "That bike is at the {station.label}, and this trip starts at the {draft.from.label}."
    :on_the_road => "That bike is already on the road."
    :no_such_letter(letter) => "There's no {Char(letter)} at the {draft.from.label}."
    :no_more_of(letter) => "There isn't another {Char(letter)} at the {draft.from.label}."
  }
}

// What would stop a draft, if it were sent off now. The page sends a draft whenever this finds
// nothing, so it has to agree with Day.play.
pub fn obstacle(day: Day, draft: Draft) -> Text? {
  claim (result is none) == rules.allows(day, draft.move())

  if day.is_over() { return "The day is over." }
  match draft.carrier {
    :group(id) => ride_obstacle(day, id, draft.bikes)
    :van => haul_obstacle(day.fleet, draft)
  }
}

fn haul_obstacle(fleet: Fleet, draft: Draft) -> Text? {
  claim (result is none) == rules.may_haul(fleet, draft.from, draft.to, draft.bikes)

  room = fleet.room_at(draft.to)
  if fleet.is_van_out() { return "The van is already on the road." }
  if not 1 <= draft.bikes.size <= van_capacity {
    return "Choose up to {van_capacity} bikes to load."
  }

  if not fleet.are_parked_at(draft.bikes, draft.from) { return not_parked_at(draft.from) }
  if draft.from == draft.to { return "Choose another station to take them to." }
  if room < draft.bikes.size {
    return "The {draft.to.label} has {free_docks(room)}, and the van has {draft.bikes.size.with_noun("bike", "bikes")}."
  }

  none
}

fn ride_obstacle(day: Day, id: Int, bikes: [Int]) -> Text? {
  claim (result is none) == rules.may_ride(day, id, bikes)
  claim if rules.is_waiting(day, id) and result == no_word_for(day.groups[id].request) {
    not rules.has_word(day.fleet, day.groups[id].request)
  }

  if not day.is_waiting(id) { return "That group isn't waiting." }
  request = day.groups[id].request
  if bikes.size > request.size { return "They need only {request.size} bikes." }
  if not day.fleet.are_parked_at(bikes, request.from) { return not_parked_at(request.from) }
  letters = day.fleet.letters_of(bikes)

  // If these bikes spell a word, then the group isn't impossible.
  proof lineups.rack_makes_any_lineup(day.fleet, request.from, bikes)
  match day.prospect(request) {
    :impossible => return no_word_for(request)
    :no_room => return "The {request.to.label} has {free_docks(day.fleet.room_at(request.to))}, and they need {request.size}."
    :ready(_) => {}
  }

  if bikes.size < request.size {
    return "Choose {(request.size - bikes.size).with_noun("more bike", "more bikes")}."
  }

  if not words.is_listed(words.all, letters) {
    return "{letters.utf8_lossy()} isn't in the word list."
  }

  none
}

fn no_word_for(request: Request) -> Text {
  "No listed {request.size}-letter word can be made at the {request.from.label}."
}

fn not_parked_at(station: Station) -> Text {
  "Those bikes aren't all parked at the {station.label}."
}

pub fn why_walked(reason: Reason) -> Text {
  claim (result == "No word could be made.") == (reason == :impossible)
  claim (result == "There was nowhere to park.") == (reason == :no_room)
  claim if reason is :overlooked(some(word)) { result == "{word} would have done." }
  claim if reason == :overlooked(none) { result == "They could have ridden." }

  match reason {
    :overlooked(some(word)) => "{word} would have done."
    :overlooked(none) => "They could have ridden."
    :no_room => "There was nowhere to park."
    :too_late => "Their letters came too late."
    :impossible => "No word could be made."
  }
}

// A notice for each group that walked as the last hour ended. At closing, the report takes over.
pub fn walking_notices(day: Day) -> List<Text> {
  if day.is_over() { return [] }
  day.groups.filter(group => group.request.hour + patience == day.hour).filter_map(group => {
    :walked(reason) = group.fate else return none
    "The {group.request.name.lower_ascii()} walked. {why_walked(reason)}"
  })
}

pub fn quote(letters: [u8], has_hint: Bool) -> Text {
  if has_hint {
    return "{letters.utf8_lossy()} rides for free, after a hint."
  }

  "{letters.utf8_lossy()} earns ${fares.fare(letters)}: {letters.size} riders at ${fares.worth(letters)} each."
}

pub fn route(from: Station, to: Station) -> Text {
  "{from.label} {if town.descent(from, to) > 0 { "down" } else { "up" }} to {to.label}"
}

pub fn comma_separated(letters: [u8]) -> Text { letters.map(letter => "{Char(letter)}").join(", ") }
