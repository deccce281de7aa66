// The game that's being played, which is kept in the browser after every move.
import locale
import storage
import ./game { Deal, Game }

var first_game = Game { deal: todays_deal() }
live saved = storage.slot("game", @first_game)

pub live day = @saved.value.replay()

pub fn todays_deal() -> Deal {
  :daily(locale.local_date(Clock.now()) else panic("the clock is past the end of the calendar"))
}
