// Random rides that get a long way, for the tests that have to see every leg of every night.
import random
import ../rules/mystery { deal }
import ../rules/night { Night }
import ../rules/planner { plan }
import ../rules/progress { Route }
import ../rules/ride { Event, Move, Ride }
import ../rules/timetable { nights }
import ../story/dialogue { Line, lines_for }

// For the page tests, which take longer. The last three have talkers.
pub const assorted_routes: List<Route> = [
  :timetabled(0), :timetabled(1), :timetabled(2), :timetabled(3),
  :mystery(4), :mystery(5), :mystery(6), :mystery(7),
  :timetabled(4), :whispering(1), :whispering(4),
]

// This many nights without talkers, of which half are written ones, and then as many with
// talkers. A night's place in the list serves as the seed of its ride.
pub fn assorted_nights(count: Int) -> List<Night> {
  List.filled_by(count, seed => if seed % 8 < 4 { nights[seed % 8] } else { deal(seed) })
    + List.filled_by(count, seed => deal(seed, bus: :whispering))
}

// The moves of a whole ride, up to its ending. Random talk nearly always ends in an early picnic,
// so it follows the planner for a while first.
pub fn random_ride(night: Night, seed: Int) -> List<Move> {
  var rng = random.new(seed), moves = plan(Ride(night)) else []
  moves.truncate(rng.below(moves.size + 1))
  var ride = Ride(night).after(moves) else panic("the plan was refused")
  while ride.ending() is none {
    if ride.phase is :rolling { moves.append(talk_at_random(edit ride, edit rng)) }
    move: Move = if ride.phase is :rolling { :face_conductor } else { :drive_on }
    _ = ride.play(move)
    moves.push(move)
  }

  moves
}

// Makes the rest of a leg's moves, choosing each from those that are allowed.
pub fn talk_at_random(edit ride: Ride, edit rng: random.Rng) -> List<Move> {
  var made = List<Move>()
  while ride.moves_left > 0 {
    moves = ride.allowed_moves().filter(move => move.partner() is not none)
    move = moves[rng.below(moves.size)]
    _ = ride.play(move)
    made.push(move)
  }

  made
}

// A move that has been tried, with the ride and the dialogue that it led to.
pub data Trial { move: Move, events: List<Event>, ride: Ride, lines: List<Line> }

// One point of a ride, with every move that the rules allowed there and the one that was made.
pub data Fork { allowed: List<Trial>, made: Trial }

pub fn forks(night: Night, moves: [Move]) -> List<Fork> {
  var ride = Ride(night), passed = List<Fork>()
  for made in moves {
    allowed = ride.allowed_moves().map(move => trial(ride, move))
    passed.push(Fork { allowed, made: trial(ride, made) })
    _ = ride.play(made)
  }

  passed
}

fn trial(take ride: Ride, move: Move) -> Trial {
  events = ride.play(move)
  lines = lines_for(ride, move, events)
  Trial { move, events, ride, lines }
}
