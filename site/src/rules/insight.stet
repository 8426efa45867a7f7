// What you can see of the web from your seat. You can read everyone's feelings about you, but their
// feelings about each other only once you've talked to them.
import ./ride { Ride }
import ./seats { Seat, everyone, passengers, you }
import ./web { Scales }

// Why someone who could tell a secret keeps it, or that they won't.
pub type Reason = about_to_tell | afraid | loyal | unbothered

pub data Thread { speaker: Seat, owner: Seat, reason: Reason }

pub fn reason_for(scales: Scales) -> Reason {
  claim (result == :about_to_tell) == (scales.annoyance > scales.loyalty + scales.fear)
  claim (result == :afraid) == (scales.loyalty < scales.annoyance <= scales.loyalty + scales.fear)

  if scales.excess() > 0 { return :about_to_tell }
  if scales.annoyance > scales.loyalty { return :afraid }
  if scales.loyalty > 0 { :loyal } else { :unbothered }
}

pub fn is_in_view(ride: Ride, speaker: Seat, owner: Seat) -> Bool {
  owner == you or ride.acquaintances[speaker].has_met
}

pub fn thread(ride: Ride, speaker: Seat, owner: Seat) -> Thread? {
  // A thread never raises a false alarm, and a threat to the durian is never hidden from you.
  claim if result?.reason == :about_to_tell { ride.web.would_tell_on(speaker, owner) }
  claim if owner == you and ride.web.would_tell_on(speaker, you) {
    result?.reason == :about_to_tell
  }

  // There's a thread for each secret that could still be told, if it's yours or you've met its
  // holder.
  claim (result is not none)
    == (speaker != owner
      and ride.web.tie(speaker, owner).knows
      and not ride.web.is_exposed(owner)
      and (owner == you or ride.acquaintances[speaker].has_met))

  if not is_in_view(ride, speaker, owner) or not ride.web.could_tell_on(speaker, owner) {
    return none
  }

  Thread { speaker, owner, reason: reason_for(ride.web.scales(speaker, owner)) }
}

pub fn threads(ride: Ride) -> List<Thread> {
  claim every found in result {
    found.reason != :about_to_tell or ride.web.speaks(found.speaker, found.owner)
  }

  passengers.flat_map(speaker => everyone.filter_map(owner => thread(ride, speaker, owner)))
}

// Anyone can see that a passenger is about to speak, even without knowing about whom.
pub fn is_fuming(ride: Ride, seat: Seat) -> Bool {
  claim result == any owner in everyone { ride.web.speaks(seat, owner) }

  everyone.any(owner => ride.web.would_tell_on(seat, owner))
}

expect reason_for(Scales { annoyance: 4, loyalty: 1, fear: 2 }) == :about_to_tell
expect reason_for(Scales { annoyance: 3, loyalty: 1, fear: 2 }) == :afraid
expect reason_for(Scales { annoyance: 1, loyalty: 1, fear: 2 }) == :loyal
expect reason_for(Scales { annoyance: 0, loyalty: 0, fear: 2 }) == :unbothered
