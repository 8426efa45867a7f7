import random
import ../helpers/first_night { heard, mina, odorless, otto }
import ../helpers/outings { Trial, assorted_nights, forks, random_ride }
import ../helpers/rides { onward }
import ../rules/night { History, Night }
import ../rules/ride { Move }
import ../rules/timetable { nights }

test "Mina grumbles about Otto, who told on her" {
  expect heard(onward + onward + [Move.chat(mina)])[0].contains(" And if Otto doesn't stop ")
}

test "a grumble goes to the lower seat in a tie, and is never made twice in the same words" {
  night =
    odorless([:resents(:otto, :priya, 2), :resents(:otto, :mina, 2), :resents(:otto, :yusuf, 1)])
  var moves: List<Move> = [:chat(otto)], grumbles = Set<Text>()
  for _ in 0..leg_count {
    words = heard(moves, night: night)[0].cut_text(" And if ").1 else ""
    expect words.starts_with("Mina doesn't stop squeaking") and grumbles.add(words)
    moves += onward + [Move.chat(otto)]
  }
}

fn grumble_in(trial: Trial) -> Text? {
  Text(try (try trial.lines.first()).text.cut_text(" And if ").1)
}

// The grumbles of a ride, none of which anybody could repeat at a later move.
fn grumbles_of(night: Night, moves: [Move]) -> List<Text> {
  var grumbles = List<Text>()
  for fork in forks(night, moves) {
    expect fork.allowed.filter_map(grumble_in).filter(words => grumbles.has(words)) == []
    if grumble_in(fork.made) is some(words) { grumbles.push(words) }
  }

  grumbles
}

test "no grumble is repeated, even if every move is a chat with someone who resents Otto" (
  seed: Int,
) {
  others = passengers.filter(seat => seat != otto)
  night = odorless(others.map(seat => History.resents(nights[0].seating[seat], :otto, 1)))
  var rng = random.new(seed), moves = List<Move>()
  for leg in 0..leg_count {
    if leg > 0 { moves += onward }
    moves += rng.sample(others, moves_per_leg).map(seat => Move.chat(seat))
  }

  expect grumbles_of(night, moves).count(words => words.starts_with("Otto ")) == 12
}

test "no grumble is repeated on random rides, on written and dealt nights" {
  set_time_limit(120s)
  var count = 0
  for seed, night in assorted_nights(40) {
    count += grumbles_of(night, random_ride(night, seed)).size
  }

  expect count > 40
}
