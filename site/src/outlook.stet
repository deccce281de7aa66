// Who would be waiting if the hour ended now, and how each of those groups would stand.
import ./day { Day, Prospect }
import ./fleet { Fleet }
import ./game
import ./rules
import ./schedule { Request }
import ./standing { Standing }
import ./stock_proofs
import ./words

pub data Entry { key id: Int, mark: Standing }

// The groups that stay and then the newcomers, in order of coming. It's empty in the last hour.
pub fn of(day: Day) -> List<Entry> {
  day.waiting_next_hour().map(id => Entry { id, mark: mark(day.fleet, day.groups[id].request) })
}

// Once the hour has ended, just the groups that were listed are waiting, and each stands as marked.
pub proof fn comes_true(day: Day) {
  claim if game.after(day, :next_hour) returns some(next) {
    of(day).map(entry => entry.id) == next.waiting()
  }

  claim if game.after(day, :next_hour) returns some(next) {
    every entry in of(day) {
      if next.prospect(next.groups[entry.id].request) returns prospect {
        entry.mark == mark_of(prospect)
      }
    }
  }

  next = game.after(day, :next_hour) else return
  same_groups_wait(day, next)
  prove of(day).map(entry => entry.id) == day.waiting_next_hour()
  prove every entry in of(day) {
    if next.prospect(next.groups[entry.id].request) returns prospect {
      entry.mark == mark_of(prospect)
    }
  } by {
    prove next.groups[entry.id].request == day.groups[entry.id].request
    mark_comes_true(day, next, day.groups[entry.id].request)
  }
}

proof fn same_groups_wait(day: Day, next: Day) {
  require next.hour == day.hour + 1 and rules.have_walked_on_time(next, day)
  claim day.waiting_next_hour() == next.waiting()

  prove every id in 0..day.groups.size {
    next.is_waiting(id) == (day.is_in_sight(id) and not day.is_last_chance(day.groups[id].request))
  }

  prove next.ids() == day.ids()

  filter_same(
    day.ids(),
    id => next.is_waiting(id),
    id => day.is_in_sight(id) and not day.is_last_chance(day.groups[id].request),
  )
}

proof fn mark_comes_true(day: Day, next: Day, request: Request) {
  require rules.have_all_arrived(next.fleet, day.fleet)
  require fleet.are_same_letters(next.fleet.bikes, day.fleet.bikes)
  claim if next.prospect(request) returns prospect { mark(day.fleet, request) == mark_of(prospect) }

  stock_proofs.stock_arrives(next.fleet, day.fleet, request.from)
  stock_proofs.stock_arrives(next.fleet, day.fleet, request.to)
}

spec fn mark_of(prospect: Prospect) -> Standing {
  match prospect {
    :ready(_) => :ready
    :no_room => :no_docks
    :impossible => :no_word
  }
}

// A trip holds its docks from the start, so its arrival brings letters but doesn't change the room.
pub fn mark(fleet: Fleet, request: Request) -> Standing {
  if not words.has_makeable(words.all, request.size, fleet.stock(request.from)) { return :no_word }
  if fleet.room_at(request.to) < request.size { :no_docks } else { :ready }
}
