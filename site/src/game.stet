// The page's state.
import storage
import ./rules/mystery
import ./rules/progress { Progress, Route }
import ./rules/ride { Move }
import ./rules/seats { Seat, you }
import ./story/playthrough { replay }

live saved = storage.slot("night-bus", Progress {})
pub var chosen: Seat = you

pub live progress = @saved.value
pub live night = @progress.route.night()
pub live played = replay(@night, @progress.moves)
pub live ride = @played.ride

pub fn choose(seat: Seat) { @chosen = seat }

pub fn play(move: Move) {
  if @ride.refusal(move) is not none { return }
  @saved.change(it => it.play(move))
  if move.partner() is not none {
    // On a phone, the reply is above the buttons and may be off the screen.
    Window.scroll_into_view("dialogue")
  } else {
    look_around()
  }
}

pub fn undo() { @saved.change(it => it.undo()) }

pub fn rewind() {
  @saved.change(it => it.rewind())
  look_around()
}

pub fn board(route: Route) {
  board_mystery_bus.stop()
  change_bus(route)
}

fn change_bus(route: Route) {
  @saved.change(it => it.board(route))
  look_around()
}

// After the last night on the timetable, there's always the mystery bus.
pub fn board_next() {
  if @progress.route.next() is some(route) { board(route) } else { board_mystery_bus() }
}

// Deals nights until one is fair, and lets the page draw between them.
pub action board_mystery_bus() {
  skip if running

  loop {
    await sleep(20ms)
    seed = Random.below(1_000_000_000)
    if mystery.is_fair(mystery.deal(seed)) { return change_bus(:mystery(seed)) }
  }
}

// A new scene starts at the top of the page, with nobody picked.
fn look_around() {
  @chosen = you
  Window.scroll_to("top")
}
