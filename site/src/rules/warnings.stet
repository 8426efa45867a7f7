// A card's warnings: when a passenger would tell on you after the coming stop, and what they'd
// whisper, if you made no more moves and nobody else ended the ride first. The warning about the
// coming stop itself is `Web.would_drag_you_down`, and ../story/warnings.stet words them all.
import ./grapevine { circles, fear_of_you, fear_on, will_know }
import ./insight { is_in_view }
import ./night { Leg, leg_count }
import ./promises { hears_a_whisper, is_due, smell_at, smells_right, would_pass_on }
import ./ride { Ride, Whisper, telltale_smell }
import ./seats { Seat, passengers, you }
import ./web { bitterness }

part proofs/warnings

// Each warning gives the leg at whose end they'd tell.
pub data Warnings { as_things_stand: Leg? = none, if_exposed: Leg? = none }

pub fn warnings(ride: Ride, seat: Seat) -> Warnings {
  claim result == foreseen(ride, seat)

  if ride.web.would_tell_on(seat, you) { return Warnings {} }

  grudge = ride.web.tie(seat, you).grudge
  as_things_stand = first_telling(ride, seat, grudge, can_fear: true)
  if ride.web.is_exposed(seat) or ride.web.would_drag_you_down(seat) {
    return Warnings { as_things_stand }
  }

  // Exposure leaves them bitter and unafraid, so it can only bring the stop forward.
  if_exposed = first_telling(ride, seat, grudge + bitterness, can_fear: false)
  Warnings {
    as_things_stand,
    if_exposed: if if_exposed == as_things_stand { none } else { if_exposed },
  }
}

// For someone who leaves the coming stop with this grudge against you. Whispers may bring them the
// durian, and may take their own secret to your backers.
fn first_telling(ride: Ride, seat: Seat, grudge: Int, can_fear: Bool) -> Leg? {
  claim result == first_leg(ride, seat, grudge, can_fear)

  knows = circles(ride, you)
  for leg in ride.leg + 1..leg_count {
    grown = if grudge > 0 { grudge + leg - ride.leg } else { 0 }
    fear = if can_fear { fear_on(ride, seat, leg) } else { 0 }
    is_annoyed_enough = grown + ride.smell_on(leg, seat) > ride.web.tie(seat, you).loyalty + fear
    if knows[leg][seat] and is_annoyed_enough { return leg }
  }

  none
}

// The same warnings, in numbers that can't overflow.
spec fn foreseen(ride: Ride, seat: Seat) -> Warnings {
  if ride.web.speaks(seat, you) { return Warnings {} }

  grudge = ride.web.tie(seat, you).grudge
  as_things_stand = first_leg(ride, seat, grudge, can_fear: true)
  if_exposed = first_leg(ride, seat, grudge + bitterness, can_fear: false)
  is_news = not ride.web.is_exposed(seat)
    and not ride.web.earns_a_warning(seat)
    and (if_exposed else leg_count) < (as_things_stand else leg_count)
  Warnings { as_things_stand, if_exposed: if is_news { if_exposed } else { none } }
}

// The leg at whose end someone's card says that they'll tell on you, if they aren't newly exposed.
spec fn warned_leg(ride: Ride, seat: Seat) -> Leg? {
  if ride.web.speaks(seat, you) { ride.leg } else { foreseen(ride, seat).as_things_stand }
}

// Sitting through a stop never changes the date, except to the one that was given for an exposure.
// So a warning counts down to the very leg on which they speak, and whoever speaks has had that
// warning ever since your last move.
pub proof fn warnings_come_true(ride: Ride, seat: Seat) {
  require seat != you and smells_right(ride)
  claim if past_the_stop(ride) is some(next) {
    sooner = if is_newly_exposed(ride, next, seat) { foreseen(ride, seat).if_exposed } else { none }
    warned_leg(next, seat) == (if sooner is none { warned_leg(ride, seat) } else { sooner })
  }

  if past_the_stop(ride) is some(next) { keeps_the_date(ride, next, seat) }
}

// Those to whom a talker's card says that they'll whisper a secret after the coming stop.
pub fn listeners(ride: Ride, teller: Seat, owner: Seat) -> List<Seat> {
  claim every listener: Seat {
    result.has(listener)
      == ((owner == you or ride.acquaintances[teller].has_met)
        and is_due(ride, Whisper { after_leg: ride.leg, teller, listener, owner }))
  }

  if not is_in_view(ride, teller, owner) { return [] }
  due = ride.next_whispers()
  passengers.filter(listener => due.has(Whisper { after_leg: ride.leg, teller, listener, owner }))
}

// A talker's card lists a whisper exactly when it's then made, unless that secret is exposed at the
// stop, or it isn't yours and you haven't met them.
pub proof fn whispers_come_true(ride: Ride, teller: Seat, listener: Seat, owner: Seat) {
  claim if past_the_stop(ride) is some(next) and is_in_view(ride, teller, owner) {
    next.latest_whispers().has(Whisper { after_leg: ride.leg, teller, listener, owner })
      == (listeners(ride, teller, owner).has(listener) and not next.web.is_exposed(owner))
  }
}
