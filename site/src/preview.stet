// What a trip would change, if it were sent now.
import ./day { Day, Move }
import ./fleet { Fleet }
import ./game
import ./outlook { Entry }
import ./rules
import ./schedule { Request }
import ./standing { Standing }

// A group on its last chance isn't in the outlook, so what changes for it is its card's badge.
pub type Label = badge | mark

pub data Change { key id: Int, label: Label, from: Standing, to: Standing }

// The outlook as if the trip had been sent, and the groups that would stand differently.
pub data Preview { outlook: List<Entry>, changes: List<Change> }

// Returns none if the move would be refused. `before` is the day's own outlook, which the page has
// already, and would be slow to work out again at every key.
pub fn Preview.of(day: Day, before: [Entry], move: Move) -> Preview? {
  proved require before == outlook.of(day)
  claim (result is not none) == rules.allows(day, move)
  claim if game.after(day, move) returns some(sent) {
    result is some(it)
      and it.outlook == outlook.of(sent)
      and it.changes == badge_changes(day, sent) + mark_changes(before, outlook.of(sent))
  }

  var imagined = copy day
  imagined.play(move) catch _ { return none }
  after = outlook.of(imagined)
  changes = badge_changes(day, imagined) + mark_changes(before, after)
  Preview { outlook: after, changes }
}

// Each group on its last chance that would go on waiting under another badge, in order of coming.
fn badge_changes(day: Day, sent: Day) -> List<Change> {
  claim every change in result {
    change.label == :badge
      and is_changed(day, sent, change.id)
      and change.from == true_standing(day.fleet, day.groups[change.id].request)
      and change.to == true_standing(sent.fleet, day.groups[change.id].request)
  }

  claim every id in 0..day.groups.size {
    if is_changed(day, sent, id) {
      any change in result { change.id == id }
    }
  }

  claim every later in 1..result.size { result[later - 1].id < result[later].id }

  var found = List<Change>()
  for id, group in day.groups {
    if not sent.is_waiting(id) or not day.is_last_chance(group.request) { continue }
    from = Standing.of(day.prospect(group.request))
    to = Standing.of(sent.prospect(group.request))
    if from != to { found.push(Change { id, label: :badge, from, to }) }
  }

  found
}

spec fn is_changed(before: Day, now: Day, id: Int) -> Bool {
  rules.is_waiting(now, id)
    and rules.is_last_hour(before.hour, before.groups[id].request)
    and true_standing(before.fleet, before.groups[id].request)
      != true_standing(now.fleet, before.groups[id].request)
}

spec fn true_standing(fleet: Fleet, request: Request) -> Standing {
  if not rules.has_word(fleet, request) { return :no_word }
  if fleet.room_at(request.to) < request.size { :no_docks } else { :ready }
}

// The groups that are in both outlooks, with different marks.
fn mark_changes(before: [Entry], after: [Entry]) -> List<Change> {
  claim every change in result {
    change.label == :mark
      and change.from != change.to
      and before.has(Entry { id: change.id, mark: change.from })
      and after.has(Entry { id: change.id, mark: change.to })
  }

  claim every now in after {
    if before.any(was => was.id == now.id) and not before.has(now) {
      any change in result { change.id == now.id }
    }
  }

  after.filter_map(now => {
    was = try before.first_where(entry => entry.id == now.id)
    if was.mark == now.mark { return none }
    Change { id: now.id, label: :mark, from: was.mark, to: now.mark }
  })
}
