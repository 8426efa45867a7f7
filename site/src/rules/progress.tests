import ../helpers/rides { onward }
import ./planner { plan }
import ./save { read_save }
import ./seats

fn played(moves: [Move], take progress: Progress = Progress {}) -> Progress {
  for move in moves { progress.play(move) }
  progress
}

const sitting_still: List<Move> = onward + onward + [:face_conductor]

test "a night's honors outlast worse rides, and belong to that night alone" {
  var progress = played(sitting_still)
  expect progress.honors_for(nights[0].title) == Honors { biggest_picnic: 2 }
  progress.board(first_night)
  progress = played(plan(Ride(nights[0])) else [], progress)
  progress.board(first_night)
  progress = played(sitting_still, progress)
  expect progress.honors_for(nights[0].title)
    == Honors { has_arrived: true, was_silent: true, biggest_picnic: 2 }
  expect progress.honors_for(nights[1].title) == Honors {}
}

test "an awkward arrival isn't honored as a silent one" {
  var progress = played([
    :confide(2, seats.you), :ask(2, :open_window), :chat(2), :face_conductor,
    :drive_on, :confide(7, seats.you), :chat(2), :face_conductor,
  ])
  progress = played(plan(progress.ride()) else [], progress)
  expect progress.honors_for(nights[0].title) == Honors { has_arrived: true }
}

test "rewinding goes back to the latest departure, and undoing takes back one move" {
  var progress = played([:chat(0), :face_conductor, :drive_on, :chat(1), :face_conductor])
  progress.rewind()
  expect progress.moves == [:chat(0), :face_conductor, :drive_on]
  progress.undo()
  expect progress.moves == [:chat(0), :face_conductor]
  progress.rewind()
  progress.undo()
  expect progress.moves.is_empty()
}

test "a refused move leaves salvaged progress as it was" {
  salvaged = Progress.salvaged(first_night, [:chat(0)], [])
  expect played([:chat(0), :drive_on], salvaged) == salvaged
}

test "whatever was saved, the moves that are kept make a lawful ride" (
  saved: Progress,
  move: Move,
) {
  progress = played([move], read_save(json.encode(saved)) else Progress())
  expect Ride(progress.route.night()).after(progress.moves) is not none
  expect json.try_decode<Progress>(json.encode(progress)) == Progress { ..progress, damage: none }
}
