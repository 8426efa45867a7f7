// When a passenger would tell on you after the coming stop, if you made no more moves and nobody
// else ended the ride first.
import ./night { Leg, leg_count }
import ./ride { Ride, telltale_smell }
import ./seats { Seat, you }
import ./web { bitterness }

// Each warning gives the leg at whose end they'd tell.
pub data Foresight { as_things_stand: Leg? = none, if_exposed: Leg? = none }

pub fn foresight(ride: Ride, seat: Seat) -> Foresight {
  if ride.web.would_tell_on(seat, you) { return Foresight {} }

  grudge = ride.web.tie(seat, you).grudge
  as_things_stand = first_telling(ride, seat, grudge, ride.web.scales(seat, you).fear)
  if ride.web.is_exposed(seat) or ride.web.would_drag_you_down(seat) {
    return Foresight { as_things_stand }
  }

  // Exposure leaves them bitter and unafraid, so it can only bring the stop forward.
  if_exposed = first_telling(ride, seat, grudge + bitterness, 0)
  Foresight { as_things_stand, if_exposed: if if_exposed == as_things_stand { none } else { if_exposed } }
}

// For someone who leaves the coming stop with this grudge against you, and this fear of you.
fn first_telling(ride: Ride, seat: Seat, grudge: Int, fear: Int) -> Leg? {
  var knows = ride.web.knows(seat, you)
  for leg in ride.leg + 1..leg_count {
    smell = ride.smell_on(leg, seat)
    if smell >= telltale_smell { knows = true }
    grown = if grudge > 0 { grudge + leg - ride.leg } else { 0 }
    if knows and grown + smell > ride.web.tie(seat, you).loyalty + fear { return leg }
  }

  none
}
