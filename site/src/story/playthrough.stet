// A ride is kept as its list of moves, and played again from the start whenever that changes.
import ../rules/night { Night }
import ../rules/ride { Move, Ride }
import ./dialogue { Line, lines_for, opening }

// The ride as it stands, and the lines that were spoken at its last move.
pub data Playthrough { ride: Ride, lines: List<Line> }

pub fn replay(night: Night, moves: [Move]) -> Playthrough {
  var ride = Ride(night), lines = opening()
  for move in moves {
    events = ride.play(move) catch _ { panic("a move that was made isn't allowed") }
    lines = lines_for(ride, move, events)
  }

  Playthrough { ride, lines }
}
