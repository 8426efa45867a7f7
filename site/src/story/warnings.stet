// A card's warnings, in words.
import ../rules/ride { Ride }
import ../rules/seats { Seat, passengers, you }
import ../rules/warnings { listeners, warnings }
import ./phrases { listed, stops }

// What might yet make a passenger tell on you, if they aren't about to.
pub fn warning_sentences(ride: Ride, seat: Seat) -> List<Text> {
  later = warnings(ride, seat)
  var sentences = List<Text>()
  if later.as_things_stand is some(leg) {
    sentences.push("As things stand, will tell on you at {stops[leg]}.")
  }

  if ride.web.would_drag_you_down(seat) { sentences.push("If exposed, will take you down too.") }
  if later.if_exposed is some(leg) {
    sentences.push("If exposed, will turn on you at {stops[leg]}.")
  }

  sentences
}

// What a talker will whisper after the coming stop, with the durian first. It names a secret only
// by its owner.
pub fn whispers_to_come(ride: Ride, seat: Seat) -> List<Text> {
  ([you] + passengers).filter_map(owner => {
    names = listeners(ride, seat, owner).map(listener => ride.seating[listener].called)
    if names.is_empty() { return none }
    subject = if owner == you { "the durian" } else { "{ride.seating[owner].called}'s secret" }
    "After {stops[ride.leg]}, will whisper {subject} to {listed(names)}."
  })
}
