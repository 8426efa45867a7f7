// Anjali is the sister whom Priya is hiding from, so she has words of her own for her. Each
// function here gives those where they apply, and otherwise what anyone would say.
import ../rules/cast { Person }
import ../rules/night { Leg }
import ../rules/ride { Ride }
import ../rules/seats { Seat, everyone }
import ../rules/secret { Secret }
import ./phrases { name_of }
import ./voices { Retelling, usual_retelling, voice_of }

fn is_her_sister(speaker: Person, other: Person) -> Bool { speaker == :anjali and other == :priya }

// Whether the speaker is Anjali, and has learned or heard who's behind the sunglasses.
fn has_found_her_sister(ride: Ride, speaker: Seat) -> Bool {
  everyone.any(
    other => is_her_sister(ride.seating[speaker], ride.seating[other])
      and (ride.web.knows(speaker, other) or ride.web.is_exposed(other))
  )
}

// What one passenger calls another, in the middle of a sentence.
pub fn spoken_name(ride: Ride, speaker: Seat, other: Seat) -> Str {
  is_fooled = is_her_sister(ride.seating[speaker], ride.seating[other])
    and not has_found_her_sister(ride, speaker)
  if is_fooled { "that woman in the sunglasses" } else { name_of(ride.seating[other]) }
}

// On this leg, Anjali's small talk is of a sister who lives abroad.
const portugal_leg: Leg = 0

expect voice_of(:anjali).small_talk[portugal_leg].contains("Portugal")

// Someone's small talk while you don't know their secret. Anjali drops Portugal once she knows
// better. You may not, so she only hints.
pub fn pretense(ride: Ride, speaker: Seat) -> Str {
  if ride.leg == portugal_leg and has_found_her_sister(ride, speaker) {
    return "I have given up waiting for postcards. I have my reasons."
  }

  voice_of(ride.seating[speaker]).small_talk[ride.leg]
}

// What the speaker says about somebody else's secret.
pub fn retelling_of(secret: Secret, speaker: Person) -> Retelling {
  if is_her_sister(speaker, secret.owner) { about_her_sister } else { usual_retelling(secret) }
}

const about_her_sister = Retelling {
  quiet_reply: "My own sister? On this bus? Well. I shall let her think that I haven't noticed.",
  angry_reply: "My own sister? On this bus? I'll give her Portugal. Where's that conductor?",
  gossip: "That's Priya behind those sunglasses. My own sister, hiding from me!",
  accusation: "That's my own SISTER, and she's hiding from ME!",
}
