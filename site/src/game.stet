// The page's state.
import ./rules/ride { Move }
import ./rules/seats { Seat, you }
import ./rules/timetable { nights }
import ./story/playthrough { replay }

var moves: List<Move> = []
pub var chosen: Seat = you

pub live night = nights[0]
pub live played = replay(@night, @moves)
pub live ride = @played.ride

pub fn choose(seat: Seat) { @chosen = seat }

pub fn play(move: Move) {
  if @ride.refusal(move) is not none { return }
  @moves.push(move)
  if move.partner() is not none {
    // On a phone, the reply is above the buttons and may be off the screen.
    Window.scroll_into_view("dialogue")
  } else {
    look_around()
  }
}

pub fn start_over() {
  @moves = []
  look_around()
}

// A new scene starts at the top of the page, with nobody picked.
fn look_around() {
  @chosen = you
  Window.scroll_to("top")
}
