// Who would be waiting if the hour ended now, and how each of those groups would stand.
import ./day { Day, Move }
import ./fleet { Fleet }
import ./schedule { Request }
import ./words

pub type Mark = ready | no_docks | no_word

pub data Entry { key id: Int, mark: Mark }
pub data Change { key id: Int, from: Mark, to: Mark }

// The groups that stay and then the newcomers, in order of coming. It's empty in the last hour.
pub fn of(day: Day) -> List<Entry> {
  day.waiting_next_hour().map(id => Entry { id, mark: mark(day.fleet, day.groups[id].request) })
}

// A trip holds its docks from the start, so its arrival brings letters but doesn't change the room.
pub fn mark(fleet: Fleet, request: Request) -> Mark {
  if not words.has_makeable(words.all, request.size, fleet.stock(request.from)) { return :no_word }
  if fleet.room_at(request.to) < request.size { :no_docks } else { :ready }
}

// The outlook as if this move had been made, or none if it would be refused.
pub fn preview(day: Day, move: Move) -> List<Entry>? {
  var imagined = copy day
  imagined.play(move) catch _ { return none }
  of(imagined)
}

// The groups that are in both outlooks, with different marks.
pub fn changes(before: [Entry], after: [Entry]) -> List<Change> {
  after.filter_map(now => {
    was = try before.first_where(entry => entry.id == now.id)
    if was.mark == now.mark { none } else { Change { id: now.id, from: was.mark, to: now.mark } }
  })
}
