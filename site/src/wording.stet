// The sentences that explain the state of play. Nothing here decides a rule.
import ./day { Day, Reason, patience }
import ./draft { Draft, Slip }
import ./fares
import ./preview { Change }
import ./standing { Standing }
import ./town { Station }

pub fn clock(hour: Int) -> Text {
  "{(hour + 11) % 12 + 1} {if hour < 12 { "am" } else { "pm" }}"
}

expect [8, 11, 12, 13, 18].map(clock) == ["8 am", "11 am", "12 pm", "1 pm", "6 pm"]

// What a card calls a standing.
pub table badge(standing: Standing) -> Str {
  :ready    => "Can ride"
  :no_docks => "Needs docks"
  :no_word  => "Impossible"
}

// What the outlook calls it.
pub table mark(standing: Standing) -> Str {
  :ready    => "Ready"
  :no_docks => "No docks"
  :no_word  => "No word"
}

// No standing is shown under another's name.
claim every it: Standing {
  (badge(it) == "Can ride") == (it == :ready)
    and (badge(it) == "Needs docks") == (it == :no_docks)
    and (badge(it) == "Impossible") == (it == :no_word)
}

claim every it: Standing {
  (mark(it) == "Ready") == (it == :ready) and (mark(it) == "No word") == (it == :no_word)
}

pub fn change(name: Str, change: Change) -> Text {
  match change.label {
    :badge => "{name}: {badge(change.from)} → {badge(change.to)}"
    :mark => "{name}: {mark(change.from)} → {mark(change.to)}"
  }
}

pub fn slip(slip: Slip, draft: Draft) -> Text {
  match slip {
    :no_seat => "That's {draft.seats} bikes already. Put one back first."
    :elsewhere(station) =>
      "That bike is at the {station.label}, and this trip starts at the {draft.from.label}."
    :on_the_road => "That bike is already on the road."
    :no_such_letter(letter) => "There's no {Char(letter)} at the {draft.from.label}."
    :no_more_of(letter) => "There isn't another {Char(letter)} at the {draft.from.label}."
  }
}

pub fn why_walked(reason: Reason) -> Text {
  claim (result == "No word could be made.") == (reason == :impossible)
  claim (result == "There was nowhere to park.") == (reason == :no_room)
  claim if reason is :overlooked(some(word)) { result == "{word} would have done." }
  claim if reason == :overlooked(none) { result == "They could have ridden." }

  match reason {
    :overlooked(some(word)) => "{word} would have done."
    :overlooked(none) => "They could have ridden."
    :no_room => "There was nowhere to park."
    :too_late => "Their letters came too late."
    :impossible => "No word could be made."
  }
}

// A notice for each group that walked as the last hour ended. At closing, the report takes over.
pub fn walking_notices(day: Day) -> List<Text> {
  if day.is_over() { return [] }
  day.groups.filter(group => group.request.hour + patience == day.hour).filter_map(group => {
    :walked(reason) = group.fate else return none
    "The {group.request.name.lower_ascii()} walked. {why_walked(reason)}"
  })
}

pub fn quote(letters: [u8], has_hint: Bool) -> Text {
  if has_hint {
    return "{letters.utf8_lossy()} rides for free, after a hint."
  }

  "{letters.utf8_lossy()} earns ${fares.fare(letters)}: {letters.size} riders at ${fares.worth(letters)} each."
}

pub fn route(from: Station, to: Station) -> Text {
  "{from.label} {if town.descent(from, to) > 0 { "down" } else { "up" }} to {to.label}"
}

pub fn comma_separated(letters: [u8]) -> Text { letters.map(letter => "{Char(letter)}").join(", ") }
