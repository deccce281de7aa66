// A game as it's saved: which day was dealt, and what the player has done. The day itself is worked
// out again from those, so nothing that's saved can put the bikes in a state that the rules forbid.
import json { Json }
import time
import ./day { Day, Move }
import ./rules
import ./schedule

// Everyone gets the same groups on the same date.
pub type Deal is Json = daily(time.Date) | practice(u16)

pub fn Deal.seed(self) -> Int {
  match self {
    :daily(date) => date.year * 10_000 + date.month * 100 + date.day
    :practice(number) => number
  }
}

pub data Game is Json { deal: Deal, moves: List<Move> = [] }

// A saved move is only refused if it was changed by hand, or its word has left the list since. The
// game then goes on without it.
pub fn Game.replay(self) -> Day {
  spec opening = Day(schedule.racks(@deal.seed()), schedule.requests(@deal.seed()))
  claim result == replayed(opening, @moves)
  claim if @moves.is_empty() { rules.shows_nothing_unfit(result.fleet) }

  var day = Day(schedule.racks(@deal.seed()), schedule.requests(@deal.seed()))
  for done, move in @moves {
    invariant day == replayed(opening, @moves[..done])

    day.play(move) catch _ { continue }
  }

  day
}

spec fn replayed(opening: Day, moves: [Move]) -> Day {
  last = moves.last() else return opening
  before = replayed(opening, moves[..moves.size - 1])
  after(before, last) else before
}

// Only claims call this, so that the code has something other than itself to be compared with.
pub fn after(take day: Day, move: Move) -> Day? {
  day.play(move) catch _ { return none }
  day
}

// Makes a move, or fails with the reason why it's refused.
pub fn Game.play(edit self, move: Move) {
  claim succeeds == rules.allows((old self).replay(), move)
  claim @deal == old @deal and @moves == if fails { old @moves } else { old @moves + [move] }

  var day = @replay()
  day.play(move)
  @moves.push(move)
}

// The position of the ride or haul that Undo would take back. A hint stays, since it can't be
// unseen, and so does an hour that has ended, since it shows who's coming next.
fn Game.undoable(self) -> Int? {
  at = try @moves.find_last_where(move => move is not :hint(_))
  if @moves[at] == :next_hour { none } else { at }
}

// Whether this is a ride or a haul, and nothing but hints has come after it.
spec fn is_latest_trip(moves: [Move], at: Int) -> Bool {
  moves[at] is :ride(_, _) | :haul(_, _, _) and every later in moves[at + 1..] { later is :hint(_) }
}

pub fn Game.can_undo(self) -> Bool {
  claim result == any at in 0..@moves.size { is_latest_trip(@moves, at) }

  @undoable() is not none
}

pub fn Game.undo(edit self) {
  spec before = old @moves
  claim @deal == old @deal
  claim every at in 0..before.size {
    if is_latest_trip(before, at) { @moves == before[..at] + before[at + 1..] }
  }

  claim if not (old self).can_undo() { @moves == before }

  if @undoable() is some(at) { _ = @moves.remove(at) }
}
