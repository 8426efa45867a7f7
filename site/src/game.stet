// The page's state.
import storage
import ./rules/progress { Progress, Route }
import ./rules/ride { Move }
import ./rules/seats { Seat, you }
import ./story/playthrough { replay }

live saved = storage.slot("night-bus", Progress {})
pub var chosen: Seat = you

pub live progress = @saved.value
pub live night = @progress.route.night()
pub live played = replay(@night, @progress.moves)
pub live ride = @played.ride

pub fn choose(seat: Seat) { @chosen = seat }

pub fn play(move: Move) {
  if @ride.refusal(move) is not none { return }
  @saved.change(it => it.play(move))
  if move.partner() is not none {
    // On a phone, the reply is above the buttons and may be off the screen.
    Window.scroll_into_view("dialogue")
  } else {
    look_around()
  }
}

pub fn undo() { @saved.change(it => it.undo()) }

pub fn rewind() {
  @saved.change(it => it.rewind())
  look_around()
}

pub fn board(route: Route) {
  @saved.change(it => it.board(route))
  look_around()
}

// A new scene starts at the top of the page, with nobody picked.
fn look_around() {
  @chosen = you
  Window.scroll_to("top")
}
