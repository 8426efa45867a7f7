// Hints, which come from the durian. It has had a lot of time to think.
import ../rules/lookout { Way, undos_needed, way_home }
import ../rules/night { Night }
import ../rules/ride { Move, Ride }
import ./offers { label }

// The plan is kept for as long as you follow it, since a fresh search might not find it again.
pub type Advice = follow(Way) | give_up(undos: Int?)

pub fn advise(night: Night, made: [Move]) -> Advice {
  if way_home(night, made) is some(way) {
    :follow(way)
  } else {
    :give_up(undos_needed(night, made))
  }
}

pub fn Advice.next_move(self) -> Move? {
  if self is :follow(way) { way.moves.first() } else { none }
}

// What's left of the advice after a move, which is nothing if you went your own way.
pub fn Advice.after(self, move: Move) -> Advice? {
  :follow(way) = self else return none
  if way.moves.first() != move { return none }
  :follow(Way { ..way, moves: way.moves[1..] })
}

pub fn Advice.words(self, ride: Ride) -> Text {
  match self {
    :follow(way) => directions(ride, way)
    :give_up(undos) => "I can't see a way home from here, though I may have missed one. {way_out(undos)}, or start planning the picnic."
  }
}

// Every night that's offered can be won from its start, but a save could name one that can't.
fn way_out(undos: Int?) -> Text {
  if undos is some(count) {
    "Press Undo {count.with_noun("time", "times")}"
  } else {
    "Take another bus"
  }
}

fn directions(ride: Ride, way: Way) -> Text {
  step = if way.moves.first() is some(move) and move.partner() is some(seat) {
    "Go to {ride.seating[seat].called}, and try “{label(ride, move)}”."
  } else {
    "You've done enough for now. Face the conductor."
  }

  if way.is_silent { step } else { "I can get us home, but not in silence. {step}" }
}
