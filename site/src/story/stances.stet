// Where a passenger stands toward everyone else, in words.
import ../rules/foresight { foresight }
import ../rules/insight { is_in_view, reason_for }
import ../rules/ride { Ride, telltale_smell }
import ../rules/seats { Seat, passengers, you }
import ../rules/web { Scales }
import ./dialogue { name_of, stops }

pub data Stance {
  key toward: Seat,
  words: Text,
  scales: Scales,
  has_grudge: Bool,
  is_alarming: Bool,
}

pub fn stance(ride: Ride, seat: Seat, toward: Seat) -> Stance {
  claim result.is_alarming == ride.web.speaks(seat, toward)

  Stance {
    toward,
    words: if toward == you { about_you(ride, seat) } else { about_passenger(ride, seat, toward) },
    scales: ride.web.scales(seat, toward),
    has_grudge: ride.web.tie(seat, toward).grudge > 0,
    is_alarming: ride.web.would_tell_on(seat, toward),
  }
}

// The passengers whom this one has any feelings about or hold over, as far as you can tell.
pub fn stances_to_others(ride: Ride, seat: Seat) -> List<Stance> {
  others = passengers.filter(other => {
    tie = ride.web.tie(seat, other)
    is_in_view(ride, seat, other)
      and (ride.web.could_tell_on(seat, other) or tie.grudge > 0 or tie.loyalty > 0)
  })

  others.map(other => stance(ride, seat, other))
}

// What might yet make a passenger tell on you, if they aren't about to.
pub fn cautions(ride: Ride, seat: Seat) -> List<Text> {
  later = foresight(ride, seat)
  var sentences = List<Text>()
  if later.as_things_stand is some(leg) {
    sentences.push("As things stand, will tell on you at {stops[leg]}.")
  }

  if ride.web.would_drag_you_down(seat) { sentences.push("If exposed, will take you down too.") }
  if later.if_exposed is some(leg) {
    sentences.push("If exposed, will turn on you at {stops[leg]}.")
  }

  sentences
}

fn about_you(ride: Ride, seat: Seat) -> Text {
  if ride.web.knows(seat, you) { return "Knows about the durian, {outlook(ride, seat, you)}." }
  "Doesn't know about the durian, so can't tell. A smell of {telltale_smell} gives it away."
}

fn about_passenger(ride: Ride, seat: Seat, other: Seat) -> Text {
  name = name_of(ride.seating[other])
  if ride.web.could_tell_on(seat, other) {
    return "Knows {name}'s secret, {outlook(ride, seat, other)}."
  }

  if ride.web.tie(seat, other).grudge > 0 { return "Resents {name}, but has nothing to tell." }
  "Is fond of {name}."
}

fn outlook(ride: Ride, seat: Seat, owner: Seat) -> Str {
  match reason_for(ride.web.scales(seat, owner)) {
    :about_to_tell => "and will tell"
    :afraid => "but is afraid to tell"
    :loyal => "but is too loyal to tell"
    :unbothered => "but has no reason to tell"
  }
}
