// The day that the page shows, and what follows from it.
import ./card
import ./day { Day }
import ./hints
import ./hour
import ./outlook
import ./saved_game
import ./score { Score }

// While an hour's trips are being played out, the page goes on showing that hour.
pub live day: Day = hour.ending else saved_game.latest

pub live score = Score.of(@day)

// The outlook by the trips that have been sent.
pub live sent_outlook = outlook.of(@day)

// This is called whenever the day changes. A draft's bikes may have left, so it never outlasts
// that. Nor does the answer that no load would do.
pub fn forget_plans() {
  card.choose(none)
  hints.forget_answers()
}
