// What you can tell about the next inspection. It covers who would speak first, and not the chain.
import ../rules/insight { is_fuming, threads }
import ../rules/ride { Ride }
import ../rules/seats { Seat, everyone, passengers, you }
import ./dialogue { listed, name_of }

pub fn warnings(ride: Ride) -> List<Text> {
  // The forecast is for silence exactly when nobody would speak.
  claim ride.web.is_exposed(you) or result.is_empty() == ride.web.is_quiet()

  alarms = threads(ride).filter(thread => thread.reason == :about_to_tell)
  var sentences = List<Text>()
  for at, owner in everyone {
    invariant sentences.is_empty() == every alarm in alarms { alarm.owner >= at }

    speakers =
      alarms.filter(alarm => alarm.owner == owner).map(alarm => ride.seating[alarm.speaker].called)
    if not speakers.is_empty() {
      sentences.push("{listed(speakers)} will tell on {name_of(ride.seating[owner])}.")
    }
  }

  for at, seat in passengers {
    invariant sentences.is_empty()
      == (alarms.is_empty() and every done in passengers[..at] {
        every owner: Seat { not ride.web.speaks(done, owner) }
      })

    if is_fuming(ride, seat) and not alarms.any(alarm => alarm.speaker == seat) {
      sentences.push("{ride.seating[seat].called} will tell on somebody.")
    }
  }

  sentences
}
