// Anyone with a grudge ends their small talk by grumbling about it.
import ../rules/night { leg_count }
import ../rules/ride { Ride, moves_per_leg }
import ../rules/seats { Seat, passengers, you }
import ./sisters { spoken_name }
import ./voices { voice_of }

// Which of the night's moves a grumble comes at.
type Turn = Int where 0 <= it < leg_count * moves_per_leg

// Patience wears thinner with each move of the night. No two moves share their words, so a grumble
// isn't repeated, whoever makes it.
table complaint(turn: Turn, habit: Str) -> Text {
  0  | _ => "doesn't stop {habit}"
  1  | _ => "keeps on {habit} all night"
  2  | _ => "means to go on {habit} the whole way"
  3  | _ => "doesn't stop {habit} soon"
  4  | _ => "keeps on {habit} much longer"
  5  | _ => "is still {habit} at the next stop"
  6  | _ => "doesn't stop {habit} in the next five minutes"
  7  | _ => "keeps on {habit} for one more mile"
  8  | _ => "is still {habit} when I've counted to ten"
  9  | _ => "doesn't stop {habit} this instant"
  10 | _ => "keeps on {habit} for one more second"
  11 | _ => "so much as thinks of {habit} again"
}

// The ride is as it stands after the chat, so that move has been spent already.
pub fn grumble(ride: Ride, seat: Seat) -> Text? {
  other = try most_resented(ride, seat)
  turn = (ride.leg + 1) * moves_per_leg - ride.moves_left - 1
  habit = voice_of(ride.seating[other]).habit
  "And if {spoken_name(ride, seat, other)} {complaint(turn, habit)}…"
}

// The passenger whom someone grumbles about.
fn most_resented(ride: Ride, seat: Seat) -> Seat? {
  claim (result is none) == every other in passengers { ride.web.tie(seat, other).grudge == 0 }

  // Nobody else is resented more, or as much from a lower seat.
  claim if result is some(worst) {
    worst != you and every other in passengers {
      lead = ride.web.tie(seat, worst).grudge - ride.web.tie(seat, other).grudge
      lead > 0 or (lead == 0 and worst <= other)
    }
  }

  worst = try passengers.max_by(other => ride.web.tie(seat, other).grudge)
  if ride.web.tie(seat, worst).grudge > 0 { worst } else { none }
}
