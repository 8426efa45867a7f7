// A ride is kept as its list of moves, and played again from the start whenever that changes.
import ../rules/night { Night }
import ../rules/ride { Move, Ride }
import ./dialogue { Line, lines_for, opening }

// The moves that led to the ride, and the lines that were spoken at the last of them.
pub data Playthrough { ride: Ride, moves: List<Move>, lines: List<Line> }

// This stops short at any move that isn't allowed.
pub fn replay(night: Night, moves: [Move]) -> Playthrough {
  var so_far = Playthrough { ride: Ride(night), moves: [], lines: opening() }
  for move in moves {
    events = so_far.ride.play(move) catch _ { break }
    so_far.moves.push(move)
    so_far.lines = lines_for(so_far.ride, move, events)
  }

  so_far
}
