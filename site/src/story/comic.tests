import ../helpers/made_up_night { made_up }
import ../helpers/rides { after, onward }
import ../rules/night { History }
import ../rules/ride { Move }

fn outbursts_at(take ride: Ride, moves: [Move]) -> List<Panel> {
  panels(after(ride, moves + [Move.face_conductor])).filter(panel => panel.tone == :outburst)
}

// What the accusers shout at the first stop.
fn outbursts(history: [History], moves: [Move] = []) -> List<Text> {
  outbursts_at(made_up(history), moves).map(panel => panel.line)
}

const feud: List<History> = [:knows(:otto, :mina), :resents(:otto, :mina, 4)]

test "someone who hits back, and someone who lashes out, begin differently" {
  grievances: List<History> = [:knows(:mina, :otto), :knows(:mina, :bruno)]
  expect outbursts(feud + grievances) == [
    "Conductor! There's a KITTEN in that hoodie!",
    "Two can play at that! That man's ticket is for a FERRY!",
    "If Biscuit's in trouble, everyone is! HE ate your sandwich!",
  ]
}

test "a friend names the one whom they're sticking up for" {
  friendship: List<History> = [:friends(:edith, :mina, 2), :knows(:edith, :otto)]
  expect outbursts(feud + friendship)[1] == "Leave Mina alone! That man's ticket is for a FERRY!"
}

test "you hit back at your accuser, and keep the other secrets that you know" {
  hostility: List<History> = [:resents(:otto, :you, 9)]
  expect outbursts(hostility, [:chat(2), :confide(5, you)]) == [
    "Conductor! There's a DURIAN under that seat!",
    "Two can play at that! That man's ticket is for a FERRY!",
  ]
}

// Who each accuser is said to have heard it from, at the second stop.
fn sources(talkers: [Person], history: [History]) -> List<Text?> {
  outbursts_at(made_up(history, talkers: talkers), onward).map(panel => panel.source)
}

test "of two talkers who whisper a secret at once, the caption names the lower seat" {
  history: List<History> = [
    :knows(:otto, :bruno), :knows(:mina, :bruno), :resents(:anjali, :bruno, 1),
  ]
  expect sources([:otto, :mina], history) == [some("Anjali heard it from Mina.")]
  expect sources([:otto], history) == [some("Anjali heard it from Otto.")]
}
