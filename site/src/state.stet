// The game that's being played, which is kept in the browser after every move.
import locale
import storage
import widgets/toasts
import ./card
import ./day { Day, Move }
import ./game { Deal, Game }
import ./hints
import ./notices
import ./obstacles
import ./outlook
import ./rules
import ./score { Score }

const rolling_ms = 2600.0

var first_game = Game { deal: todays_deal() }
live saved = storage.slot("game", @first_game, on.outside_change: follow_other_tab())

pub live deal = @saved.value.deal
live latest = @saved.value.replay()

// While an hour's trips are being played out, the page goes on showing that hour.
var ending: Day? = none
pub var progress = 0.0
pub live is_rolling = @ending is not none

pub live day: Day = @ending else @latest

pub live score = Score.of(@day)
pub live has_moves = not @saved.value.moves.is_empty()
pub live is_under_way = @has_moves and not @latest.is_over()

// The outlook by the trips that have been sent.
pub live sent_outlook = outlook.of(@day)

pub fn todays_deal() -> Deal {
  :daily(locale.local_date(Clock.now()) else panic("the clock is past the end of the calendar"))
}

// A draft's bikes may have left, so it never outlasts a change to the game. Nor does the answer
// that no load would do.
fn forget_draft() {
  card.choose(none)
  hints.forget_answers()
}

fn follow_other_tab() {
  forget_draft()
  if @saved.value.moves.is_empty() { card.unshuffle() }
}

type FallenBehind {}

// Every change to the saved game goes through here. A tab that was frozen may have missed another's
// saves, and the player chose this change by looking at an older game. So that tab only catches up,
// and this returns false.
fn change_game(change: pure fn(edit Game)) -> ignorable Bool {
  known = copy @saved.value
  forget_draft()
  @saved.change(game => {
    if game != known { fail FallenBehind {} }
    change(edit game)
  }) catch _ {
    @saved.read_again()
    follow_other_tab()
    toasts.show("The game had moved on in another tab. This is how it stands now.")
    return false
  }

  true
}

// Returns false if this tab had fallen behind, in which case the move isn't made.
pub fn play(move: Move) -> Bool {
  // An hour can't be taken back, so it never ends with a trip that could have gone still unsent.
  proved require if move == :next_hour and card.chosen is some(unsent) {
    not rules.allows(@day, unsent.move())
  }

  claim if result { Game.play(_, move) returned _ }

  change_game((edit game) => {
    game.play(move) catch _ { panic("a control offered a move that the rules refuse") }
  })
}

pub fn start(deal: Deal) {
  end_hour.stop()
  (@ending, @progress) = (none, 0.0)
  change_game((edit game) => game = Game { deal })
  card.unshuffle()
}

// While the last hour is being played out, any trip that there is to undo hasn't been shown yet.
pub live can_undo = not @is_rolling and @saved.value.can_undo()

pub fn undo() {
  if @can_undo { change_game((edit game) => game.undo()) }
}

// Even an hour with nothing to watch takes a moment to end, so that a double click ends only one.
pub action end_hour() {
  skip if running

  if @day.is_over() { return }
  if card.chosen is some(unsent) and obstacles.first(@day, unsent) is none {
    card.complain("Before the hour ends, send these bikes off or put them back.")
    return
  }

  this_hour = copy @day
  if not play(:next_hour) { return }
  @ending = this_hour
  if @day.fleet.trips.is_empty() or Window.matches_media("(prefers-reduced-motion: reduce)") {
    await sleep(500ms)
  } else {
    await roll()
  }

  (@ending, @progress) = (none, 0.0)
  forget_draft()
  notices.announce()
}

fn roll() {
  began = await Window.next_frame()
  while @progress < 1.0 {
    now = await Window.next_frame()
    @progress = min((now - began) / rolling_ms, 1.0)
  }
}
