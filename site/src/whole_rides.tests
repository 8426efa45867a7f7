// Plays whole nights with random moves, and holds each inspection to a slow, plain model.
import random
import ./rules/mystery { deal }
import ./rules/ride { Ride }
import ./rules/seats { everyone, you }
import ./story/forecast { warnings }

// A person as the model sees them. Each list has an entry for every seat.
data Rider {
  shame: Int,
  is_exposed: Bool,
  knows: List<Bool>,
  backs: List<Bool>,
  annoyance: List<Int>,
  loyalty: List<Int>,
}

fn riders_of(ride: Ride) -> List<Rider> {
  everyone.map(seat => {
    ties = everyone.map(other => ride.web.tie(seat, other))
    var annoyance: List<Int> = ties.map(tie => Int(tie.grudge))
    annoyance[you] += ride.web.smell(seat)
    Rider {
      shame: ride.seating[seat].shame,
      is_exposed: ride.web.accusations.any(said => said.owner == seat),
      knows: ties.map(tie => tie.knows),
      backs: ties.map(tie => tie.backs),
      annoyance,
      loyalty: ties.map(tie => Int(tie.loyalty)),
    }
  })
}

// How badly a wants to tell on b, which is above 0 only if they will.
fn urge(riders: [Rider], a: Int, b: Int) -> Int {
  if a == b or not riders[a].knows[b] or riders[b].is_exposed { return 0 }
  var fear = 0
  for c, rider in riders {
    if c != a and rider.knows[a] and (c == b or rider.backs[b]) { fear += riders[a].shame }
  }

  riders[a].annoyance[b] - riders[a].loyalty[b] - (if riders[a].is_exposed { 0 } else { fear })
}

fn model_chain(take riders: List<Rider>) -> List<(Int, Int)> {
  pairs = everyone.flat_map(a => everyone.map(b => (Int(a), Int(b))))
  var chain = List<(Int, Int)>()
  loop {
    (a, b) = pairs.sorted_by(((x, y)) => -urge(riders, x, y))[0]
    if urge(riders, a, b) <= 0 { return chain }
    chain.push((a, b))
    riders[b].is_exposed = true
    for c in 0..8 {
      if c != b {
        riders[b].annoyance[c] += if c == a { 6 } else { 2 }
      }

      if c != a and c != b and c != you {
        riders[c].annoyance[a] += if riders[c].backs[b] { 6 } else { riders[c].loyalty[b] }
      }
    }
  }
}

// Makes all three of a leg's moves, choosing each from those that are allowed.
fn talk_at_random(edit ride: Ride, edit rng: random.Rng) {
  while ride.moves_left > 0 {
    moves = ride.allowed_moves().filter(move => move.partner() is not none)
    _ = ride.play(moves[rng.below(moves.size)])
  }
}

test "every chain matches the model and the forecast, and you never speak before you're exposed" {
  set_time_limit(120s)
  var longest = 0, inspections = 0
  for seed in 0..300 {
    var ride = Ride(deal(seed)), rng = random.new(seed)
    while ride.ending() is none {
      if ride.phase is :stopped(_) { _ = ride.play(:drive_on) }
      talk_at_random(edit ride, edit rng)
      expected = model_chain(riders_of(ride))
      expect warnings(ride).is_empty() == expected.is_empty()

      _ = ride.play(:face_conductor)
      :stopped(chain) = ride.phase else panic("the bus didn't stop")
      expect chain.map(said => (Int(said.speaker), Int(said.owner))) == expected
      for at, said in chain {
        expect said.speaker != you or chain[..at].any(earlier => earlier.owner == you)
      }

      longest = max(longest, chain.size)
      inspections += 1
    }
  }

  // The rides reached later stops, and chains that took in most of the bus.
  expect longest >= 7 and inspections > 500
}
