// Steps for the tests that play a ride with no page.
import ../rules/ride { Move, Ride }

// These pass a stop.
pub const onward: List<Move> = [:face_conductor, :drive_on]

pub fn after(take ride: Ride, moves: [Move]) -> Ride {
  ride.after(moves) else panic("a move was refused")
}
