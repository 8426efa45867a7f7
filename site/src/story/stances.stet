// Where a passenger stands toward everyone else, in words.
import ../rules/insight { is_in_view, reason_for }
import ../rules/ride { Ride, telltale_smell }
import ../rules/seats { Seat, passengers, you }
import ../rules/web { Scales }
import ./phrases { name_of }

pub data Stance {
  key toward: Seat,
  words: Text,
  scales: Scales,
  has_grudge: Bool,
  is_alarming: Bool,
}

pub fn stance(ride: Ride, seat: Seat, toward: Seat) -> Stance {
  claim result.is_alarming == ride.web.speaks(seat, toward)

  Stance {
    toward,
    words: if toward == you { about_you(ride, seat) } else { about_passenger(ride, seat, toward) },
    scales: ride.web.scales(seat, toward),
    has_grudge: ride.web.tie(seat, toward).grudge > 0,
    is_alarming: ride.web.would_tell_on(seat, toward),
  }
}

// The passengers whom this one has any feelings about or hold over, as far as you can tell, apart
// from those who share the row of idle grudges.
pub fn stances_to_others(ride: Ride, seat: Seat) -> List<Stance> {
  gathered = gathered_grudges(ride, seat)
  others = passengers.filter(other => {
    tie = ride.web.tie(seat, other)
    is_in_view(ride, seat, other)
      and not gathered.has(other)
      and (ride.web.could_tell_on(seat, other) or tie.grudge > 0 or tie.loyalty > 0)
  })

  others.map(other => stance(ride, seat, other))
}

pub data IdleGrudges { words: Text, figures: List<Text> }

// One row for all those whom a passenger resents but can't tell on, with the worst first.
pub fn idle_grudges(ride: Ride, seat: Seat) -> IdleGrudges? {
  others = gathered_grudges(ride, seat).sorted_by(other => -ride.web.tie(seat, other).grudge)
  if others.is_empty() { return none }
  IdleGrudges {
    words: "Resents {others.size} passengers, but has nothing to tell.",
    figures: others.map(other => grudge_figures(ride, seat, other)),
  }
}

// A single grudge has nothing to be gathered with, and keeps its own row.
fn gathered_grudges(ride: Ride, seat: Seat) -> List<Seat> {
  others = passengers.filter(
    other => is_in_view(ride, seat, other)
      and ride.web.tie(seat, other).grudge > 0
      and not ride.web.could_tell_on(seat, other)
  )

  if others.size > 1 { others } else { [] }
}

// "Otto 7", or "Otto 7 (loyalty 1 + fear 3)".
fn grudge_figures(ride: Ride, seat: Seat, other: Seat) -> Text {
  scales = ride.web.scales(seat, other)
  var restraints = List<Text>()
  if scales.loyalty > 0 { restraints.push("loyalty {scales.loyalty}") }
  if scales.fear > 0 { restraints.push("fear {scales.fear}") }
  grudge = "{ride.seating[other].called} {scales.annoyance}"
  if restraints.is_empty() { grudge } else { "{grudge} ({restraints.join(" + ")})" }
}

// What a passenger's mark on the bus means, if they have one.
pub fn talk_of(ride: Ride, seat: Seat) -> Str? {
  if not ride.talkers.has(seat) { return none }
  if ride.acquaintances[seat].is_hushed {
    "A talker, who has promised to whisper no more."
  } else {
    "A talker, who whispers to the next seats."
  }
}

fn about_you(ride: Ride, seat: Seat) -> Text {
  if ride.web.knows(seat, you) { return "Knows about the durian, {outlook(ride, seat, you)}." }
  "Doesn't know about the durian, so can't tell. A smell of {telltale_smell} gives it away."
}

fn about_passenger(ride: Ride, seat: Seat, other: Seat) -> Text {
  name = name_of(ride.seating[other])
  if ride.web.could_tell_on(seat, other) {
    return "Knows {name}'s secret, {outlook(ride, seat, other)}."
  }

  if ride.web.tie(seat, other).grudge > 0 { return "Resents {name}, but has nothing to tell." }
  "Is fond of {name}."
}

fn outlook(ride: Ride, seat: Seat, owner: Seat) -> Str {
  match reason_for(ride.web.scales(seat, owner)) {
    :about_to_tell => "and will tell"
    :afraid => "but is afraid to tell"
    :loyal => "but is too loyal to tell"
    :unbothered => "but has no reason to tell"
  }
}
