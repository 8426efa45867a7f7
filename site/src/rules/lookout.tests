import ../helpers/outings { assorted_nights, random_ride }
import ../helpers/rides { after }
import ./mystery { deal }
import ./timetable { nights }

fn gives_up(night: Night, made: [Move]) -> Bool {
  ride = after(Ride(night), made)
  ride.phase is :rolling and way_home(night, made) is none
}

// This search is far too slow for the page.
fn can_be_won(night: Night, made: [Move]) -> Bool {
  ride = after(Ride(night), made)
  plan(ride, rides_kept: 2000) is not none
}

test "however you open a written night, the hint gives up only where a far wider search does" {
  set_time_limit(240s)
  night = nights[each(0..nights.size)]
  hopeless = Ride(night).allowed_moves().filter(move => gives_up(night, [move]))
  expect hopeless.filter(move => can_be_won(night, [move])) == []
}

// It needn't always be right.
test "on random rides, no more than one give-up in fifty is wrong" {
  set_time_limit(240s)
  var give_ups = 0, mistakes = 0
  has_talkers = each(false, true)
  for seed, night in assorted_nights(60) {
    if night.talkers.is_empty() == has_talkers { continue }
    moves = random_ride(night, seed)
    for made in 0..moves.size {
      if not gives_up(night, moves[..made]) { continue }
      give_ups += 1
      if can_be_won(night, moves[..made]) { mistakes += 1 }
    }
  }

  expect give_ups >= 100 and 50 * mistakes <= give_ups
}

test "the hint looks harder before it gives up on silence" {
  start = Ride(deal(175))
  expect (copy start).after(plan(start) else [])?.ending() == :awkward_arrival
  expect way_home(deal(175), [])?.is_silent == true
}
