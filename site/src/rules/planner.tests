import ../helpers/rides { after }
import ./night { Night }
import ./ride { moves_per_leg }
import ./timetable { nights }

test "every night on the timetable can end in a silent arrival" {
  start = Ride(nights[each(0..nights.size)])
  moves = plan(start) else panic("no plan was found")
  expect start.after(moves)?.ending() == :silent_arrival
}

test "sitting still ends every night in a picnic" {
  var ride = Ride(nights[each(0..nights.size)])
  while ride.ending() is none {
    _ = ride.play(if ride.phase is :rolling { :face_conductor } else { :drive_on })
  }

  expect ride.ending() == :picnic
  expect plan(ride) is none
}

test "once somebody has been exposed, the plan settles for an awkward arrival" {
  opening: List<Move> = [
    :confide(2, you),
    :ask(2, :open_window),
    :chat(2),
    :face_conductor,
    :drive_on,
    :confide(7, you),
    :chat(2),
    :face_conductor,
  ]
  ride = after(Ride(nights[0]), opening)
  expect ride.web.is_exposed(2)
  expect ride.after(plan(ride) else [])?.ending() == :awkward_arrival
}

test "there's no plan once a bitter neighbor is past winning over" {
  opening: List<Move> = [
    :face_conductor,
    :drive_on,
    :confide(5, you),
    :confide(7, you),
    :confide(1, you),
    :face_conductor,
  ]
  ride = after(Ride(nights[0]), opening)
  expect ride.web.is_exposed(2) and ride.ending() is none and plan(ride) is none
}

test "the plan hushes a talker in time, when nothing else is amiss" {
  // Lena would whisper Edith's secret to two passengers who are past appeasing.
  night = Night {
    ..nights[4],
    ripeness: [0; 4],
    history: [:knows(:lena, :edith), :resents(:anjali, :edith, 9), :resents(:otto, :edith, 9)],
  }

  moves = plan(Ride(night)) else panic("no plan was found")
  expect moves[..moves_per_leg].has(:ask(2, :hush))
  expect Ride(night).after(moves)?.ending() == :silent_arrival
}
