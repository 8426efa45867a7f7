import codec
import sha256
import ./seats { row_of }
import ./timetable { nights }

test "a deal seats eight different people, with the sister in row two" (seed: Int) {
  night = deal(seed)
  expect Set.of(night.seating).size == seat_count and night.seat_of(:you) == you
  expect row_of(night.seat_of(:anjali)) == 2 and night.seating.has(:priya)
  expect Ride(night).ending() is none and deal(seed) == night
}

// The page deals until it finds a fair night, so they mustn't be rare.
test "at least a third of deals are fair, and some aren't" {
  set_time_limit(120s)
  var fair = 0
  for seed in 0..18 {
    if is_fair(deal(seed)) { fair += 1 }
  }

  expect 6 <= fair < 18
}

// A save holds only a seed, so a change to the deals would spoil it. The planner decides which are
// offered. These figures were taken before there were any talkers.
test "the mystery bus deals and offers the same nights as it always has" {
  set_time_limit(120s)
  var unfair = List<Int>(), record = ""
  for seed in 0..40 {
    night = deal(seed)
    if not is_offered(seed, :mystery) { unfair.push(seed) }
    record.add("{night.seating.map(person => person.name).join(" ")} {night.ripeness.sum()}")
    record.add(night.history.map(fact => spelled(fact)).join(" "))
  }

  expect unfair == [0, 2, 3, 7, 11, 15, 16, 17, 18, 24, 31, 32, 39]
  expect codec.hex(sha256.sha256(record))[..16] == "61c73746e7f6fcf1"
}

fn spelled(fact: History) -> Text {
  match fact {
    :knows(a, b) => "{a.name} knows {b.name}"
    :resents(a, b, amount) => "{a.name} resents {b.name} {amount}"
    :friends(a, b, amount) => "{a.name} likes {b.name} {amount}"
  }
}

test "a whispering deal is a mystery one with two or three talkers among the passengers" (
  seed: Int,
) {
  night = deal(seed, bus: :whispering)
  expect Night { ..night, title: deal(seed).title, premise: deal(seed).premise, talkers: [] }
    == deal(seed)
  expect 2 <= night.talkers.size <= 3 and Ride(night).talkers.size == night.talkers.size
  expect deal(seed, bus: :whispering) == night
}

test "deals with two talkers and with three are both common" {
  pairs = List
    .filled_by(100, seed => deal(seed, bus: :whispering))
    .count(night => night.talkers.size == 2)
  expect 30 <= pairs <= 70
}

test "a night doesn't open with a whisper if the secret, or the durian, comes out at Gasworks" {
  calm = Night { ..nights[0], history: [:knows(:mina, :otto)], talkers: [:mina] }
  expect opens_with_a_whisper(calm)
  expect not opens_with_a_whisper(Night { ..calm, history: [] })
  for victim in [Person.otto, Person.you] {
    feud: List<History> = [:knows(:priya, victim), :resents(:priya, victim, 1)]
    expect not opens_with_a_whisper(Night { ..calm, history: calm.history + feud })
  }
}

test "a whispering deal is offered only if it's fair and opens with a whisper, and a quarter are" {
  set_time_limit(120s)
  kinds = List.filled_by(60, seed => {
    night = deal(seed, bus: :whispering)
    kind = (is_fair(night), opens_with_a_whisper(night))
    expect is_offered(seed, :whispering) == (kind == (true, true))
    kind
  })

  expect kinds.count(kind => kind == (true, true)) >= 15
  expect kinds.has((true, false)) and kinds.has((false, true))
}
