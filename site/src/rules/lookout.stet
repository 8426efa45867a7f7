// The search behind the hints. It runs as Wasm, which can't be handed a Ride, so a point of a ride
// is given here as its night and the moves made so far.
import ./night { Night }
import ./planner { plan }
import ./ride { Move, Ride }

// How many rides the planner keeps on a second look.
const wide_search = 500

// The rest of the moves to an arrival.
pub data Way { moves: List<Move>, is_silent: Bool }

// A quick search nearly always does. The wide one is for when that finds nothing, or breaks a
// silence that has held so far.
export fn way_home(night: Night, made: [Move]) -> Way? {
  // No way is offered where Hint can't be pressed.
  claim result is none or Ride(night).after(made)?.phase == :rolling
  claim if result is some(way) { gets_home(Ride(night).after(made), way) }

  ride = Ride(night).after(made) else panic("a move that was made isn't allowed")
  if ride.phase is not :rolling { return none }
  quick = plan(ride).map(moves => checked(ride, moves))
  if quick is some(way) and (way.is_silent or not ride.web.accusations.is_empty()) { return quick }

  wide = plan(ride, rides_kept: wide_search).map(moves => checked(ride, moves))
  if wide is none { quick } else { wide }
}

spec fn gets_home(from: Ride?, way: Way) -> Bool {
  from?.after(way.moves)?.ending()
    == (if way.is_silent { :silent_arrival } else { :awkward_arrival })
}

// The planner only proposes a way, so it's played through before anyone is told to follow it.
fn checked(take ride: Ride, moves: [Move]) -> Way {
  match ride.after(moves)?.ending() {
    some(:silent_arrival) => Way { moves, is_silent: true }
    some(:awkward_arrival) => Way { moves, is_silent: false }
    else => panic("the plan doesn't get home")
  }
}

// The fewest presses of Undo that reach a point where there's a way home. It asks just what Hint
// will ask there, so the two can't disagree.
export fn undos_needed(night: Night, made: [Move]) -> Int? {
  claim if result is some(undos) { 1 <= undos <= made.size and has_a_way(night, made, undos) }
  claim every fewer in 1..(result else made.size + 1) { not has_a_way(night, made, fewer) }

  for undos in 1..=made.size {
    if way_home(night, made[..made.size - undos]) is not none { return undos }
  }

  none
}

spec fn has_a_way(night: Night, made: [Move], undos: Int) -> Bool {
  way_home(night, made[..made.size - undos]) is not none
}
