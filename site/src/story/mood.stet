// The faces that people pull.
import ../rules/insight { is_fuming }
import ../rules/ride { Ride }
import ../rules/seats { Seat, passengers, you }

pub type Mood = calm | happy | queasy | nervous | cross | shouting | shocked | glum

// How someone looks while the bus is rolling.
pub fn mood_of(ride: Ride, seat: Seat) -> Mood {
  if seat == you {
    return if passengers.any(other => is_fuming(ride, other)) { :nervous } else { :calm }
  }

  scales = ride.web.scales(seat, you)
  if is_fuming(ride, seat) { return :cross }
  if ride.web.is_exposed(seat) { return :glum }
  if scales.loyalty > scales.annoyance { return :happy }
  if scales.loyalty < scales.annoyance and scales.fear > 0 { return :nervous }
  if scales.loyalty < ride.web.smell(seat) { :queasy } else { :calm }
}
