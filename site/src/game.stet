// A game as it's saved: which day was dealt, and what the player has done. The day itself is worked
// out again from those, so nothing that's saved can put the bikes in a state that the rules forbid.
import json { Json }
import time
import ./day { Day, Move }
import ./schedule

// Everyone gets the same groups on the same date.
pub type Deal is Json = daily(time.Date) | practice(u16)

pub fn Deal.seed(self) -> Int {
  match self {
    :daily(date) => date.year * 10_000 + date.month * 100 + date.day
    :practice(number) => number
  }
}

pub data Game is Json { deal: Deal, moves: List<Move> = [] }

// A saved move is only refused if it was changed by hand, or its word has left the list since. The
// game then goes on without it.
pub fn Game.replay(self) -> Day {
  var day = Day(schedule.racks(@deal.seed()), schedule.requests(@deal.seed()))
  for move in @moves {
    day.play(move) catch _ { continue }
  }

  day
}

// Makes a move, or fails with the reason why it's refused.
pub fn Game.play(edit self, move: Move) {
  var day = @replay()
  day.play(move)
  @moves.push(move)
}

// The position of the ride or haul that Undo would take back. A hint stays, since it can't be
// unseen, and so does an hour that has ended, since it shows who's coming next.
fn Game.undoable(self) -> Int? {
  at = try @moves.find_last_where(move => move is not :hint(_))
  if @moves[at] == :next_hour { none } else { at }
}

pub fn Game.can_undo(self) -> Bool { @undoable() is not none }

pub fn Game.undo(edit self) {
  if @undoable() is some(at) { _ = @moves.remove(at) }
}
