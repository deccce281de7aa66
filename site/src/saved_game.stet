// The game as the browser keeps it. It's saved after every move, and shared with the other tabs.
import locale
import storage
import widgets/toasts
import ./card
import ./day { Move }
import ./game { Deal, Game }
import ./hour
import ./rules
import ./state

var first_game = Game { deal: todays_deal() }
live saved = storage.slot("game", @first_game, on.outside_change: follow_other_tab())

pub live deal = @saved.value.deal
pub live latest = @saved.value.replay()
pub live has_moves = not @saved.value.moves.is_empty()
pub live is_under_way = @has_moves and not @latest.is_over()

pub fn todays_deal() -> Deal {
  :daily(locale.local_date(Clock.now()) else panic("the clock is past the end of the calendar"))
}

fn follow_other_tab() {
  state.forget_plans()
  if not @has_moves { card.unshuffle() }
}

type FallenBehind {}

// Every change to the saved game goes through here. A tab that was frozen may have missed another's
// saves, and the player chose this change by looking at an older game. So that tab only catches up,
// and this returns false.
fn change_game(change: pure fn(edit Game)) -> ignorable Bool {
  known = copy @saved.value
  state.forget_plans()
  @saved.change(game => {
    if game != known { fail FallenBehind {} }
    change(edit game)
  }) catch _ {
    @saved.read_again()
    follow_other_tab()
    toasts.show("The game had moved on in another tab. This is how it stands now.")
    return false
  }

  true
}

// Returns false if this tab had fallen behind, in which case the move isn't made.
pub fn play(move: Move) -> Bool {
  // An hour can't be taken back, so it never ends with a trip that could have gone still unsent.
  proved require if move == :next_hour and card.chosen is some(unsent) {
    not rules.allows(state.day, unsent.move())
  }

  claim if result { Game.play(_, move) returned _ }

  change_game((edit game) => {
    game.play(move) catch _ { panic("a control offered a move that the rules refuse") }
  })
}

pub fn start(deal: Deal) {
  hour.stop_rolling()
  change_game((edit game) => game = Game { deal })
  card.unshuffle()
}

// While the last hour is being played out, any trip that there is to undo hasn't been shown yet.
pub live can_undo = not hour.is_rolling and @saved.value.can_undo()

pub fn undo() {
  if @can_undo { change_game((edit game) => game.undo()) }
}
