// How a secret will get around, if you make no more moves and nobody exposes it. No secret's way
// depends on another's, so each is followed by itself.
import ./night { Leg, leg_count }
import ./promises { smell_at, would_pass_on }
import ./ride { Ride, telltale_smell }
import ./seats { Seat, everyone, is_in_earshot, seat_count, you }

// For each seat, whether they know one secret.
pub type Circle = [Bool; seat_count]

// Who will know the owner's secret on each leg. The legs that are past have those who know it now.
pub fn circles(ride: Ride, owner: Seat) -> [Circle; leg_count] {
  claim every leg: Leg {
    every who: Seat { result[leg][who] == will_know(ride, who, owner, leg) }
  }

  var now: Circle = [false; seat_count]
  for who in 0..seat_count { now[who] = ride.web.knows(who, owner) }
  var by_leg = [now; leg_count]
  for leg in ride.leg + 1..leg_count { by_leg[leg] = widened(ride, owner, by_leg[leg - 1], leg) }
  by_leg
}

// Who knows once this leg has begun, given who knew at the stop before it.
fn widened(ride: Ride, owner: Seat, knew: Circle, leg: Leg) -> Circle {
  var knows = knew
  for teller in ride.talkers {
    if not knew[teller] or not ride.would_spread(teller, owner) { continue }
    for who in 0..seat_count {
      if is_in_earshot(teller, who) { knows[who] = true }
    }
  }

  if owner == you {
    for who in 0..seat_count {
      if ride.smell_on(leg, who) >= telltale_smell { knows[who] = true }
    }
  }

  knows
}

// The fear that would keep the speaker quiet about the owner, if these people knew the speaker's
// secret.
pub fn fear_among(ride: Ride, circle: Circle, speaker: Seat, owner: Seat) -> Int {
  if ride.web.is_exposed(speaker) { return 0 }
  ride.web.shame(speaker) * everyone.count(
    holder => holder != speaker
      and circle[holder]
      and (holder == owner or ride.web.tie(holder, owner).backs)
  )
}

pub spec fn will_know(ride: Ride, who: Seat, owner: Seat, leg: Leg) -> Bool {
  if leg <= ride.leg { return ride.web.knows(who, owner) }
  will_know(ride, who, owner, leg - 1)
    or (any teller: Seat {
      will_know(ride, teller, owner, leg - 1) and would_pass_on(ride, teller, who, owner)
    })
    or (owner == you and smell_at(ride, leg, who) >= telltale_smell)
}

// A passenger's fear of you on some leg, if they aren't newly exposed.
pub spec fn fear_of_you(ride: Ride, seat: Seat, leg: Leg) -> Int {
  holders = range_list(0, seat_count).count(
    other => other != seat
      and will_know(ride, other, seat, leg)
      and (other == you or ride.web.tie(other, you).backs)
  )

  if ride.web.is_exposed(seat) { 0 } else { ride.web.shame(seat) * holders }
}
