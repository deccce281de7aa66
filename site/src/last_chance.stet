// What a trip would do to the groups that have to ride this hour, and so aren't in the outlook.
import ./day { Day, Move }
import ./fleet { Fleet }
import ./game
import ./rules
import ./schedule { Request }
import ./standing { Standing }

pub data Change { key id: Int, from: Standing, to: Standing }

// Each group on its last chance that would go on waiting under another badge, in order of coming.
// There are none if the move would be refused.
pub fn badge_changes(day: Day, move: Move) -> List<Change> {
  claim if not rules.allows(day, move) { result.is_empty() }
  claim if game.after(day, move) returns some(sent) {
    every change in result {
      is_changed(day, sent, change.id)
        and change.from == true_standing(day.fleet, day.groups[change.id].request)
        and change.to == true_standing(sent.fleet, day.groups[change.id].request)
    }
  }

  claim if game.after(day, move) returns some(sent) {
    every id in 0..day.groups.size {
      if is_changed(day, sent, id) {
        any change in result { change.id == id }
      }
    }
  }

  claim every later in 1..result.size { result[later - 1].id < result[later].id }

  var imagined = copy day
  imagined.play(move) catch _ { return [] }
  var found = List<Change>()
  for id, group in day.groups {
    if not imagined.is_waiting(id) or not day.is_last_chance(group.request) { continue }
    from = Standing.of(day.prospect(group.request))
    to = Standing.of(imagined.prospect(group.request))
    if from != to { found.push(Change { id, from, to }) }
  }

  found
}

spec fn is_changed(before: Day, now: Day, id: Int) -> Bool {
  rules.is_waiting(now, id)
    and rules.is_last_hour(before.hour, before.groups[id].request)
    and true_standing(before.fleet, before.groups[id].request)
      != true_standing(now.fleet, before.groups[id].request)
}

spec fn true_standing(fleet: Fleet, request: Request) -> Standing {
  if not rules.has_word(fleet, request) { return :no_word }
  if fleet.room_at(request.to) < request.size { :no_docks } else { :ready }
}
