// The page needs a Secret to name or draw what someone is carrying, and only this file can make
// one.
import ./cast { Person }
import ./ride { Ride }
import ./seats { Seat, you }

pub type Secret { pub readonly owner: Person }

pub const durian = Secret { owner: :you }

// You know what someone is carrying if you've learned it, or if everybody heard.
pub spec fn is_revealed(ride: Ride, seat: Seat) -> Bool {
  seat == you
    or ride.web.tie(you, seat).knows
    or any said in ride.web.accusations { said.owner == seat }
}

pub fn secret_of(ride: Ride, seat: Seat) -> Secret? {
  claim (result is not none) == is_revealed(ride, seat)
  claim if result is some(secret) { secret.owner == ride.seating[seat] }

  if not ride.web.knows(you, seat) and not ride.web.is_exposed(seat) { return none }
  Secret { owner: ride.seating[seat] }
}

// For a caller that can prove that the secret has been revealed.
pub fn revealed_secret(ride: Ride, seat: Seat) -> Secret {
  proved require is_revealed(ride, seat)
  claim result.owner == ride.seating[seat]

  Secret { owner: ride.seating[seat] }
}
