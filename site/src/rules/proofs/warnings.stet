// Why the later warnings come true, one stop at a time.
part of warnings

// The ride after you face the conductor and drive on, or none if it ends there.
fn past_the_stop(ride: Ride) -> Ride? {
  claim if result is some(next) and smells_right(ride) { has_only_ripened(ride, next) }
  claim if result is some(next) {
    every seat: Seat { seat == you or has_sat_through(ride, next, seat) }
  }

  claim if result is some(next) { has_only_whispered(ride, next) }
  claim if result is some(next) {
    every whisper: Whisper {
      next.latest_whispers().has(whisper)
        == (is_due(ride, whisper) and not next.web.is_exposed(whisper.owner))
    }
  }

  var later = copy ride
  _ = later.play(:face_conductor) catch _ { return none }
  prove has_the_same_talkers(ride, later)
  prove every seat: Seat { later.web.is_exposed(you) or not ride.web.speaks(seat, you) }
  _ = later.play(:drive_on) catch _ { return none }
  later
}

spec fn has_only_ripened(ride: Ride, next: Ride) -> Bool {
  next.leg == ride.leg + 1
    and not ride.web.is_exposed(you)
    and not next.web.is_exposed(you)
    and smells_right(next)
    and every seat: Seat {
      every leg: Leg { smell_at(next, leg, seat) == smell_at(ride, leg, seat) }
    }
}

// All that a stop does to how a passenger stands toward you, given that the ride went on.
spec fn has_sat_through(ride: Ride, next: Ride, seat: Seat) -> Bool {
  (was, now) = (ride.web, next.web)
  grudge = grudge_on_leaving(ride, next, seat)
  not was.speaks(seat, you)
    and not (was.earns_a_warning(seat) and now.is_exposed(seat))
    and (now.is_exposed(seat) or not was.is_exposed(seat))
    and now.tie(seat, you).grudge == (if grudge > 0 { grudge + 1 } else { 0 })
    and now.tie(seat, you).loyalty == was.tie(seat, you).loyalty
    and now.tie(seat, you).backs == was.tie(seat, you).backs
    and now.shame(seat) == was.shame(seat)
}

// The talkers would pass on what they would before, apart from any secret that has been exposed.
spec fn has_the_same_talkers(ride: Ride, next: Ride) -> Bool {
  every teller: Seat {
    every who: Seat {
      every owner: Seat {
        would_pass_on(next, teller, who, owner)
          == (would_pass_on(ride, teller, who, owner) and not next.web.is_exposed(owner))
      }
    }
  }
}

// All that a stop does to who knows a secret that's still unexposed, given that the ride went on.
spec fn has_only_whispered(ride: Ride, next: Ride) -> Bool {
  has_the_same_talkers(ride, next) and every who: Seat {
    every owner: Seat {
      next.web.is_exposed(owner)
        or next.web.knows(who, owner)
          == (ride.web.knows(who, owner)
            or hears_a_whisper(ride, who, owner)
            or (owner == you and next.web.smell(who) >= telltale_smell))
    }
  }
}

// A secret that survives the stop goes on to reach just the people that it was going to.
proof fn keeps_its_course(ride: Ride, next: Ride, owner: Seat, leg: Leg) {
  require has_only_ripened(ride, next) and has_only_whispered(ride, next)
  require leg >= next.leg and not next.web.is_exposed(owner)
  claim every who: Seat {
    will_know(next, who, owner, leg) == will_know(ride, who, owner, leg)
  }

  if leg > next.leg { keeps_its_course(ride, next, owner, leg - 1) }
}

spec fn grudge_on_leaving(ride: Ride, next: Ride, seat: Seat) -> Int {
  ride.web.tie(seat, you).grudge + (if is_newly_exposed(ride, next, seat) { bitterness } else { 0 })
}

spec fn is_newly_exposed(ride: Ride, next: Ride, seat: Seat) -> Bool {
  next.web.is_exposed(seat) and not ride.web.is_exposed(seat)
}

spec fn tells_on_leg(ride: Ride, seat: Seat, grudge: Int, can_fear: Bool, leg: Leg) -> Bool {
  fear = if can_fear { fear_of_you(ride, seat, leg) } else { 0 }
  grown = if grudge > 0 { grudge + leg - ride.leg } else { 0 }
  leg > ride.leg
    and will_know(ride, seat, you, leg)
    and grown + smell_at(ride, leg, seat) > ride.web.tie(seat, you).loyalty + fear
}

spec fn first_leg(ride: Ride, seat: Seat, grudge: Int, can_fear: Bool) -> Leg? {
  if tells_on_leg(ride, seat, grudge, can_fear, 1) { return 1 }
  if tells_on_leg(ride, seat, grudge, can_fear, 2) { return 2 }
  if tells_on_leg(ride, seat, grudge, can_fear, 3) { 3 } else { none }
}

// Whether someone would tell on you on a later leg doesn't change as a stop goes by.
proof fn keeps_the_verdict(ride: Ride, next: Ride, seat: Seat, leg: Leg) {
  require seat != you and has_only_ripened(ride, next) and has_only_whispered(ride, next)
  require every other: Seat { other == you or has_sat_through(ride, next, other) }
  claim tells_on_leg(
    ride,
    seat,
    grudge_on_leaving(ride, next, seat),
    not is_newly_exposed(ride, next, seat),
    leg,
  )
    == (if leg == next.leg {
      next.web.speaks(seat, you)
    } else {
      tells_on_leg(next, seat, next.web.tie(seat, you).grudge, true, leg)
    })

  if leg >= next.leg {
    keeps_its_course(ride, next, you, leg)
    if not next.web.is_exposed(seat) {
      keeps_its_course(ride, next, seat, leg)
      prove fear_of_you(next, seat, leg) == fear_of_you(ride, seat, leg)
    }

    prove fear_of_you(next, seat, next.leg) == next.web.fear_in(seat, you)
  }
}

proof fn keeps_the_date(ride: Ride, next: Ride, seat: Seat) {
  require seat != you and has_only_ripened(ride, next) and has_only_whispered(ride, next)
  require every other: Seat { other == you or has_sat_through(ride, next, other) }
  claim warned_leg(next, seat) == first_leg(
    ride,
    seat,
    grudge_on_leaving(ride, next, seat),
    not is_newly_exposed(ride, next, seat),
  )

  keeps_the_verdict(ride, next, seat, 1)
  keeps_the_verdict(ride, next, seat, 2)
  keeps_the_verdict(ride, next, seat, 3)
}
