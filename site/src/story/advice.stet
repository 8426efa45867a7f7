// Hints, which come from the durian. It has had a lot of time to think.
import ../rules/planner { plan }
import ../rules/ride { Move, Ride }
import ./offers { label }

// The plan is kept for as long as you follow it, since a fresh search might not find it again.
pub data Advice { moves: List<Move>, is_silent: Bool }

pub fn advise(ride: Ride) -> Advice {
  moves = plan(ride) else []
  Advice { is_silent: (copy ride).after(moves)?.ending() == :silent_arrival, moves }
}

// What's left of the advice after a move, which is nothing if you went your own way.
pub fn Advice.after(self, move: Move) -> Advice? {
  if @moves.first() != move { return none }
  Advice { ..self, moves: @moves[1..] }
}

pub fn Advice.words(self, ride: Ride) -> Text {
  move = @moves.first()
    else return "I can't see a way home from here. Undo a few moves, or start planning the picnic."
  step = if move.partner() is some(seat) {
    "Go to {ride.seating[seat].called}, and try “{label(ride, move)}”."
  } else {
    "You've done enough for now. Face the conductor."
  }

  if @is_silent { step } else { "I can get us home, but not in silence. {step}" }
}
