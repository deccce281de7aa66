// What a trip would do to the groups that have to ride this hour, and so aren't in the outlook.
import ./day { Day, Move, Prospect }
import ./fleet { Fleet }
import ./game
import ./rules
import ./schedule { Request }
import ./wording

pub data Change { key id: Int, from: Prospect, to: Prospect }

// Each group on its last chance that would go on waiting under another badge, in order of coming.
// There are none if the move would be refused.
pub fn badge_changes(day: Day, move: Move) -> List<Change> {
  claim if not rules.allows(day, move) { result.is_empty() }
  claim if game.after(day, move) returns some(sent) {
    every change in result {
      is_changed(day, sent, change.id)
        and wording.prospect(change.from) == true_badge(day.fleet, day.groups[change.id].request)
        and wording.prospect(change.to) == true_badge(sent.fleet, day.groups[change.id].request)
    }
  }

  claim if game.after(day, move) returns some(sent) {
    every id in 0..day.groups.size {
      if is_changed(day, sent, id) {
        any change in result { change.id == id }
      }
    }
  }

  claim every later in 1..result.size { result[later - 1].id < result[later].id }

  var imagined = copy day
  imagined.play(move) catch _ { return [] }
  var found = List<Change>()
  for id, group in day.groups {
    if not imagined.is_waiting(id) or not day.is_last_chance(group.request) { continue }
    (from, to) = (day.prospect(group.request), imagined.prospect(group.request))
    if wording.prospect(from) != wording.prospect(to) { found.push(Change { id, from, to }) }
  }

  found
}

spec fn is_changed(before: Day, now: Day, id: Int) -> Bool {
  rules.is_waiting(now, id)
    and rules.is_last_hour(before.hour, before.groups[id].request)
    and true_badge(before.fleet, before.groups[id].request)
      != true_badge(now.fleet, before.groups[id].request)
}

spec fn true_badge(fleet: Fleet, request: Request) -> Str {
  if not rules.has_word(fleet, request) { return "Impossible" }
  if fleet.room_at(request.to) < request.size { "Needs docks" } else { "Can ride" }
}
