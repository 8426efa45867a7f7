import random
import ../helpers/outings { Trial, assorted_nights, forks, random_ride }
import ../helpers/rides { onward }
import ../rules/night { History, Night }
import ../rules/timetable { nights }

const anjali: Seat = 1
const mina: Seat = 2
const otto: Seat = 5
const priya: Seat = 7

// The first night's passengers, with no smell and another history.
fn odorless(history: [History]) -> Night { Night { ..nights[0], ripeness: [0; 4], history } }

// The lines for the last of these moves.
fn heard(moves: [Move], night: Night = nights[0]) -> List<Text> {
  var ride = Ride(night), lines = List<Line>()
  for move in moves {
    events = ride.play(move)
    lines = lines_for(ride, move, events)
  }

  lines.map(line => "{line.speaker?.called else "-"}: {line.text}")
}

test "a chat gives away a grudge, and then any gossip" {
  expect heard([:chat(otto)]) == [
    "Otto: Forty years a proofreader. Nothing gets past me. And if Mina doesn't stop squeaking…",
  ]
  expect heard([:chat(4)])[1] == "Edith: Between us? Otto is traveling on a ferry ticket."
}

test "a confidence is answered, and may be returned" {
  expect heard([:confide(anjali, you)]).size == 2
  expect heard([:confide(otto, you)])[2].starts_with("Otto: It's a ticket for the ferry.")
  expect heard([:confide(otto, you), :confide(mina, otto)])[0]
    == "You: You didn't hear it from me. Otto is traveling on a ferry ticket."
}

test "everyone who traces the smell on a leg is named, unless you'd told them" {
  calm: List<Move> = [:confide(otto, you), :ask(otto, :forgive(mina))]
  expect heard(calm + onward).size == 1
  expect heard(calm + onward + onward)[1]
    == "-: Anjali, Mina and Priya have traced the smell to your seat."
}

test "someone who drops a grudge against you doesn't take You for your name" {
  wooing: List<Move> = [:confide(mina, you), :chat(mina)]
  expect heard(wooing + onward + [Move.chat(mina)] + onward + [Move.ask(mina, :forgive(you))])
    == ["Mina: Oh, all right. I suppose you can't help it."]
}

test "Mina stops pretending once the kitten is out" {
  expect heard(onward + onward + [Move.chat(mina)])[0]
    .starts_with("Mina: Livestock! He weighs less than my phone.")
}

test "Mina grumbles about Otto, who told on her" {
  expect heard(onward + onward + [Move.chat(mina)])[0].contains(" And if Otto doesn't stop ")
}

test "a grumble goes to the lower seat in a tie, and is never made twice in the same words" {
  night =
    odorless([:resents(:otto, :priya, 2), :resents(:otto, :mina, 2), :resents(:otto, :yusuf, 1)])
  var moves: List<Move> = [:chat(otto)], grumbles = Set<Text>()
  for _ in 0..leg_count {
    grumble = heard(moves, night: night)[0].cut_text(" And if ").1 else ""
    expect grumble.starts_with("Mina doesn't stop squeaking") and grumbles.add(grumble)
    moves += onward + [Move.chat(otto)]
  }
}

fn grumble_in(trial: Trial) -> Text? {
  Text(try (try trial.lines.first()).text.cut_text(" And if ").1)
}

// The grumbles of a ride, none of which anybody could repeat at a later move.
fn grumbles_of(night: Night, moves: [Move]) -> List<Text> {
  var grumbles = List<Text>()
  for fork in forks(night, moves) {
    expect fork.allowed.filter_map(grumble_in).filter(grumble => grumbles.has(grumble)) == []
    if grumble_in(fork.made) is some(grumble) { grumbles.push(grumble) }
  }

  grumbles
}

test "no grumble is repeated, even if every move is a chat with someone who resents Otto" (
  seed: Int,
) {
  others = passengers.filter(seat => seat != otto)
  night = odorless(others.map(seat => History.resents(nights[0].seating[seat], :otto, 1)))
  var rng = random.new(seed), moves = List<Move>()
  for leg in 0..leg_count {
    if leg > 0 { moves += onward }
    moves += rng.sample(others, moves_per_leg).map(seat => Move.chat(seat))
  }

  expect grumbles_of(night, moves).count(grumble => grumble.starts_with("Otto ")) == 12
}

test "no grumble is repeated on random rides, on written and dealt nights" {
  set_time_limit(120s)
  var count = 0
  for seed, night in assorted_nights(40) {
    count += grumbles_of(night, random_ride(night, seed)).size
  }

  expect count > 40
}

test "Priya isn't an only child once she has confessed" {
  expect heard(onward + [Move.chat(priya)])[0] == "Priya: I'm an only child. Why do you ask?"
  expect heard([Move.confide(priya, you)] + onward + [Move.chat(priya)])
    == ["Priya: I do love Anjali. I just love her more from a thousand miles away."]
}

test "Anjali answers as Priya's sister, and then stops believing in Portugal" {
  told: List<Move> = [:confide(priya, you), :confide(anjali, priya)]
  expect heard(told)[1].starts_with("Anjali: My own sister")
  expect not heard(told + [Move.chat(anjali)])[0].contains("Portugal")
}

test "Anjali believes in Portugal for as long as only you know better" {
  expect heard([:confide(priya, you), :chat(anjali)])[0].contains("My sister is in Portugal.")
}

test "Anjali calls Priya that woman in the sunglasses, until she sees through her" {
  grudge: List<History> = [:resents(:anjali, :priya, 1), :friends(:anjali, :priya, 1)]
  pardon: List<Move> = [:confide(anjali, you), :ask(anjali, :forgive(priya))]
  expect heard([:chat(anjali)], night: odorless(grudge))[0]
    .ends_with("And if that woman in the sunglasses doesn't stop ducking and bobbing…")
  expect heard(pardon, night: odorless(grudge))
    == ["Anjali: Oh, all right. I suppose that woman in the sunglasses can't help it."]

  // A whisper opens her eyes as well as anything does.
  told = Night { ..odorless(grudge + [History.knows(:mina, :priya)]), talkers: [:mina] }
  expect heard(onward + [Move.chat(anjali)], night: told)[0].contains("And if Priya doesn't stop")
  expect heard(onward + pardon, night: told)[0].contains("I suppose Priya can't help it.")
}

test "Anjali gossips about Priya as her own sister" {
  expect heard([:chat(anjali)], night: odorless([:knows(:anjali, :priya)]))[1]
    .contains("My own sister")
}

test "a whisper names the secrets that you know, and doesn't count the others" {
  history: List<History> = [
    :knows(:priya, :you),
    :knows(:priya, :mina),
    :knows(:priya, :otto),
    :knows(:priya, :edith),
    :knows(:you, :otto),
  ]
  expect heard(onward, night: Night { ..odorless(history), talkers: [:priya] })[1..]
    == ["-: Priya whispers to Lena about the ferry ticket, the durian and something else."]
}

test "every passenger has all of their everyday lines" {
  for person in Person.all.filter(person => person != :you) {
    voice = voice_of(person)
    lines = [voice.habit, voice.on_the_durian]
    expect not lines.has("") and not voice.small_talk.has("")
  }
}
