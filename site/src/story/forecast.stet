// What you can tell about the next inspection. It covers who would speak first, and not the chain.
import ../rules/insight { is_fuming, threads }
import ../rules/ride { Ride }
import ../rules/seats { everyone, passengers }
import ./dialogue { listed, name_of }

// This is empty exactly when nobody would speak.
pub fn warnings(ride: Ride) -> List<Text> {
  alarms = threads(ride).filter(thread => thread.reason == :about_to_tell)
  var sentences = List<Text>()
  for owner in everyone {
    speakers =
      alarms.filter(alarm => alarm.owner == owner).map(alarm => ride.seating[alarm.speaker].called)
    if not speakers.is_empty() {
      sentences.push("{listed(speakers)} will tell on {name_of(ride.seating[owner])}.")
    }
  }

  for seat in passengers {
    if is_fuming(ride, seat) and not alarms.any(alarm => alarm.speaker == seat) {
      sentences.push("{ride.seating[seat].called} will tell on somebody.")
    }
  }

  sentences
}
