// How a secret will get around, if you make no more moves and nobody exposes it. No secret's way
// depends on another's, so each is followed by itself.
import ./night { Leg, leg_count }
import ./promises { smell_at, would_pass_on }
import ./ride { Ride, telltale_smell }
import ./seats { Seat, is_in_earshot, seat_count, you }

// For each seat, whether they know one secret.
pub type Circle = [Bool; seat_count]

// Who will know the owner's secret on each leg. The legs that are past have those who know it now.
pub fn circles(ride: Ride, owner: Seat) -> [Circle; leg_count] {
  claim every leg: Leg {
    every who: Seat { result[leg][who] == will_know(ride, who, owner, leg) }
  }

  var now: Circle = [false; seat_count]
  for who in 0..seat_count { now[who] = ride.web.knows(who, owner) }

  var by_leg = [now; leg_count]
  for leg in ride.leg + 1..leg_count {
    invariant every past in 0..leg {
      every who: Seat { by_leg[past][who] == will_know(ride, who, owner, past) }
    }

    by_leg[leg] = widened(ride, owner, by_leg[leg - 1], leg)
  }

  by_leg
}

// Who knows once this leg has begun, given who knew at the stop before it.
fn widened(ride: Ride, owner: Seat, knew: Circle, leg: Leg) -> Circle {
  proved require leg > ride.leg
  proved require every who: Seat { knew[who] == will_know(ride, who, owner, leg - 1) }
  claim every who: Seat { result[who] == will_know(ride, who, owner, leg) }

  var knows = knew
  for who in 0..seat_count {
    knows[who] = knew[who]
      or ride.talkers.any(
        teller => knew[teller] and is_in_earshot(teller, who) and ride.would_spread(teller, owner)
      )
      or (owner == you and ride.smell_on(leg, who) >= telltale_smell)
  }

  knows
}

// A passenger's fear of you on some leg, which grows as their secret reaches your backers.
pub fn fear_on(ride: Ride, seat: Seat, leg: Leg) -> Int {
  claim result == fear_of_you(ride, seat, leg)

  if ride.web.is_exposed(seat) { return 0 }
  circle = circles(ride, seat)[leg]
  var threats = 0
  for holder in 0..seat_count {
    is_on_your_side = holder == you or ride.web.tie(holder, you).backs
    if holder != seat and circle[holder] and is_on_your_side { threats += 1 }
  }

  ride.web.shame(seat) * threats
}

pub spec fn will_know(ride: Ride, who: Seat, owner: Seat, leg: Leg) -> Bool {
  if leg <= ride.leg { return ride.web.knows(who, owner) }
  will_know(ride, who, owner, leg - 1)
    or (any teller: Seat {
      will_know(ride, teller, owner, leg - 1) and would_pass_on(ride, teller, who, owner)
    })
    or (owner == you and smell_at(ride, leg, who) >= telltale_smell)
}

// A passenger's fear of you on some leg, if they aren't newly exposed.
pub spec fn fear_of_you(ride: Ride, seat: Seat, leg: Leg) -> Int {
  holders = range_list(0, seat_count).count(other => is_feared(ride, other, seat, leg))
  if ride.web.is_exposed(seat) { 0 } else { ride.web.shame(seat) * holders }
}

spec fn is_feared(ride: Ride, holder: Seat, seat: Seat, leg: Leg) -> Bool {
  holder != seat
    and will_know(ride, holder, seat, leg)
    and (holder == you or ride.web.tie(holder, you).backs)
}
