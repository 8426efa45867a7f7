// Why the later warnings come true, one stop at a time.
part of foresight

// The ride after you face the conductor and drive on, or none if it ends there.
fn past_the_stop(ride: Ride) -> Ride? {
  claim if result is some(next) and smells_right(ride) { has_only_ripened(ride, next) }
  claim if result is some(next) {
    every seat: Seat { seat == you or has_sat_through(ride, next, seat) }
  }

  var later = copy ride
  _ = later.play(:face_conductor) catch _ { return none }
  prove every seat: Seat {
    later.web.fear_in(seat, you)
      == (if later.web.is_exposed(seat) { 0 } else { ride.web.fear_in(seat, you) })
  }

  prove every seat: Seat { later.web.is_exposed(you) or not ride.web.speaks(seat, you) }
  _ = later.play(:drive_on) catch _ { return none }
  later
}

spec fn has_only_ripened(ride: Ride, next: Ride) -> Bool {
  next.leg == ride.leg + 1
    and not ride.web.is_exposed(you)
    and not next.web.is_exposed(you)
    and smells_right(next)
    and every seat: Seat {
      every leg: Leg { smell_at(next, leg, seat) == smell_at(ride, leg, seat) }
    }
}

// All that a stop does to how a passenger stands toward you, given that the ride went on.
spec fn has_sat_through(ride: Ride, next: Ride, seat: Seat) -> Bool {
  (was, now) = (ride.web, next.web)
  grudge = grudge_on_leaving(ride, next, seat)
  not was.speaks(seat, you)
    and not (was.earns_a_warning(seat) and now.is_exposed(seat))
    and (now.is_exposed(seat) or not was.is_exposed(seat))
    and now.knows(seat, you) == (was.knows(seat, you) or now.smell(seat) >= telltale_smell)
    and now.tie(seat, you).grudge == (if grudge > 0 { grudge + 1 } else { 0 })
    and now.tie(seat, you).loyalty == was.tie(seat, you).loyalty
    and now.fear_in(seat, you) == (if now.is_exposed(seat) { 0 } else { was.fear_in(seat, you) })
}

spec fn grudge_on_leaving(ride: Ride, next: Ride, seat: Seat) -> Int {
  is_newly_exposed = next.web.is_exposed(seat) and not ride.web.is_exposed(seat)
  ride.web.tie(seat, you).grudge + (if is_newly_exposed { bitterness } else { 0 })
}

spec fn tells_on_leg(ride: Ride, seat: Seat, grudge: Int, can_fear: Bool, leg: Leg) -> Bool {
  fear = if can_fear { fear_of_you(ride, seat, leg) } else { 0 }
  grown = if grudge > 0 { grudge + leg - ride.leg } else { 0 }
  leg > ride.leg
    and will_know(ride, seat, you, leg)
    and grown + smell_at(ride, leg, seat) > ride.web.tie(seat, you).loyalty + fear
}

spec fn first_leg(ride: Ride, seat: Seat, grudge: Int, can_fear: Bool) -> Leg? {
  if tells_on_leg(ride, seat, grudge, can_fear, 1) { return 1 }
  if tells_on_leg(ride, seat, grudge, can_fear, 2) { return 2 }
  if tells_on_leg(ride, seat, grudge, can_fear, 3) { 3 } else { none }
}

proof fn keeps_the_date(ride: Ride, next: Ride, seat: Seat) {
  require seat != you and has_only_ripened(ride, next) and has_sat_through(ride, next, seat)
  claim due(next, seat)
    == first_leg(ride, seat, grudge_on_leaving(ride, next, seat), not next.web.is_exposed(seat))
}
