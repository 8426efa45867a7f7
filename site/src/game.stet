// The page's state.
import storage
import ./landmarks
import ./rules/mystery { DealtBus }
import ./rules/progress { Damage, Progress, Route, dealt_route }
import ./rules/ride { Move }
import ./rules/save { read_save }
import ./rules/seats { Seat, you }
import ./story/advice { Advice, advise }
import ./story/playthrough { replay }

live saved =
  storage.slot("night-bus", Progress(), from_text: read_save, on.outside_change: forget_advice())

pub var chosen: Seat = you
var advice: Advice? = none
var is_hint_showing = false
pub var awaited_bus = DealtBus.mystery

pub live progress = @saved.value
pub live night = @progress.route.night()
pub live played = replay(@night, @progress.moves)
pub live ride = @played.ride
pub live hint = if @is_hint_showing { @advice } else { none }

// A save that's wholly unreadable gives no Progress, so the slot is what knows of it. A move ends
// that even if storage is full, and the unreadable text is still there.
pub live damage: Damage? = if @saved.is_unreadable and not @saved.has_failed {
  :total
} else {
  @progress.damage
}

// On a phone, a passenger's card is below the bus, and its first buttons may be off the screen.
pub fn choose(seat: Seat) {
  @chosen = seat
  if seat != you { Window.scroll_into_view(landmarks.overtures) }
}

pub fn play(move: Move) {
  // A refused button can still be pressed, which mustn't rewrite the save or scroll the page.
  if @ride.refusal(move) is not none { return }
  @saved.change(it => it.play(move))
  @advice = @advice?.after(move)
  @is_hint_showing = false
  if move.partner() is not none { show_what_came_of_it() } else { look_around() }
}

pub fn ask_for_hint() {
  if @ride.phase is not :rolling { return }
  if @advice is none { @advice = advise(@night, @progress.moves) }
  @is_hint_showing = true
  @chosen = @advice?.next_move()?.partner() else you
  show_dialogue()
}

pub fn undo() {
  if @progress.moves.is_empty() { return }
  @saved.change(it => it.undo())
  forget_advice()

  // If this brings back a comic, its heading would take the focus, and the next key press with it.
  Window.focus(landmarks.undo)
}

pub fn rewind() {
  @saved.change(it => it.rewind())
  forget_advice()
  look_around()
}

pub fn board(route: Route) {
  board_dealt_bus.stop()
  change_bus(route)
}

pub fn board_next() {
  if @progress.route.next() is some(route) {
    board(route)
  } else {
    board_dealt_bus(@progress.route.next_dealt())
  }
}

// Deals nights until one can be offered, and lets the page draw between them. You may pick the
// other dealt bus while you wait.
pub action board_dealt_bus(bus: DealtBus) {
  restart if running

  @awaited_bus = bus
  loop {
    await sleep(20ms)
    seed = Random.below(1_000_000_000)
    if mystery.is_offered(seed, bus) { return change_bus(dealt_route(bus, seed)) }
  }
}

fn change_bus(route: Route) {
  @saved.change(it => it.board(route))
  forget_advice()
  look_around()
}

fn forget_advice() {
  @advice = none
  @is_hint_showing = false
}

// On a phone, the dialogue is above the buttons and may be off the screen.
fn show_dialogue() { Window.scroll_into_view(landmarks.dialogue) }

// Each scroll goes only as far as it must, so all of these show if they fit. If they don't, the
// later ones win.
fn show_what_came_of_it() {
  for id in [landmarks.dialogue, landmarks.forecast, landmarks.first_line, landmarks.outcome] {
    Window.scroll_into_view(id)
  }
}

// A new scene starts at the top of the page, with nobody picked.
fn look_around() {
  @chosen = you
  Window.scroll_to(landmarks.top)
}
