// Plays whole nights with random moves, and holds them to a slow, plain model. The model's numbers
// are written out, so that a change to one of the game's constants is noticed.
import random
import ./helpers/outings { random_ride, talk_at_random }
import ./rules/cast { Person }
import ./rules/insight { Reason, Thread, threads }
import ./rules/mystery { deal }
import ./rules/night { Leg, Night }
import ./rules/planner { plan }
import ./rules/ride { Event, Move, Ride }
import ./rules/seats { Seat, everyone, passengers, you }
import ./rules/timetable { nights }
import ./rules/warnings { Warnings, warnings, listeners }
import ./story/comic { panels }
import ./story/forecast { forecast }
import ./story/stances { stance }

// A person as the model sees them. Each list has an entry for every seat.
data Rider {
  shame: Int,
  smell: Int,
  is_exposed: Bool,
  is_talking: Bool,
  knows: List<Bool>,
  backs: List<Bool>,
  grudge: List<Int>,
  loyalty: List<Int>,
}

fn riders_of(ride: Ride) -> List<Rider> {
  everyone.map(seat => {
    ties = everyone.map(other => ride.web.tie(seat, other))
    Rider {
      shame: ride.seating[seat].shame,
      smell: ride.web.smell(seat),
      is_exposed: ride.web.accusations.any(said => said.owner == seat),
      is_talking: ride.talkers.has(seat) and not ride.acquaintances[seat].is_hushed,
      knows: everyone.map(other => other == seat or ties[other].knows),
      backs: ties.map(tie => tie.backs),
      grudge: ties.map(tie => Int(tie.grudge)),
      loyalty: ties.map(tie => Int(tie.loyalty)),
    }
  })
}

// How badly a wants to tell on b, which is above 0 only if they will.
fn urge(riders: [Rider], a: Int, b: Int) -> Int {
  if a == b or not riders[a].knows[b] or riders[b].is_exposed { return 0 }
  var fear = 0
  for c, rider in riders {
    if c != a and rider.knows[a] and (c == b or rider.backs[b]) { fear += riders[a].shame }
  }

  annoyance = riders[a].grudge[b] + (if b == you { riders[a].smell } else { 0 })
  annoyance - riders[a].loyalty[b] - (if riders[a].is_exposed { 0 } else { fear })
}

fn model_chain(edit riders: List<Rider>) -> List<(Int, Int)> {
  pairs = everyone.flat_map(a => everyone.map(b => (Int(a), Int(b))))
  var chain = List<(Int, Int)>()
  loop {
    (a, b) = pairs.sorted_by(((x, y)) => -urge(riders, x, y))[0]
    if urge(riders, a, b) <= 0 { return chain }
    chain.push((a, b))
    riders[b].is_exposed = true
    for c in 0..8 {
      if c != b {
        riders[b].grudge[c] += if c == a { 6 } else { 2 }
      }

      if c != a and c != b and c != you {
        riders[c].grudge[a] += if riders[c].backs[b] { 6 } else { riders[c].loyalty[b] }
      }
    }
  }
}

fn model_boarding(night: Night) -> List<Rider> {
  var riders = everyone.map(seat => Rider {
    shame: night.seating[seat].shame,
    smell: 0,
    is_exposed: false,
    is_talking: night.talkers.has(night.seating[seat]),
    knows: everyone.map(other => other == seat),
    backs: List.filled(8, false),
    grudge: List.filled(8, 0),
    loyalty: everyone.map(other => if seat == you and other != you { 2 } else { 0 }),
  })

  for a, first in night.seating {
    for b, second in night.seating {
      for fact in night.history {
        match fact {
          :knows(x, y) if (x, y) == (first, second) => riders[a].knows[b] = true
          :resents(x, y, amount) if (x, y) == (first, second) => riders[a].grudge[b] += amount
          :friends(x, y, amount) if (x, y) == (first, second) or (y, x) == (first, second) =>
            riders[a].loyalty[b] += amount
          else => {}
        }
      }
    }
  }

  _ = model_smell(edit riders, night, [])
  riders
}

const steps_from_you = [3, 2, 1, 2, 2, 1, 0, 1]

// The smell depends only on the moves so far.
fn model_smell(edit riders: List<Rider>, night: Night, moves: [Move]) -> List<Event> {
  ripeness = night.ripeness[moves.count(move => move is :drive_on)]
  var events = List<Event>()
  for seat in passengers {
    is_aired = moves.any(move => move is :ask(other, :open_window) and other / 4 == seat / 4)
    reach = ripeness - steps_from_you[seat] + night.seating[seat].nose
    riders[seat].smell = max(0, if is_aired { reach - 2 } else { reach })
    if riders[seat].smell >= 3 and not riders[seat].knows[you] {
      riders[seat].knows[you] = true
      events.push(:sniffed(seat))
    }
  }

  events
}

// The passengers in front of, behind, above and below each seat.
const next_to: List<List<Seat>> = [[1, 4], [0, 2, 5], [1, 3], [2, 7], [0, 5], [1, 4], [], [3]]

// The teller, listener and owner of each whisper, if the bus drove on now.
fn model_whispers(riders: [Rider]) -> List<(Seat, Seat, Seat)> {
  var whispers = List<(Seat, Seat, Seat)>()
  for teller in passengers.filter(seat => riders[seat].is_talking) {
    secrets = everyone.filter(
      owner => riders[teller].knows[owner]
        and owner != teller
        and not riders[owner].is_exposed
        and riders[teller].loyalty[owner] < 2
    )
    for listener in next_to[teller] {
      for owner in secrets {
        if not riders[listener].knows[owner] { whispers.push((teller, listener, owner)) }
      }
    }
  }

  whispers
}

// Makes the last of these moves.
fn model_move(edit riders: List<Rider>, night: Night, moves: [Move]) -> List<Event> {
  move = moves[moves.size - 1]
  var events = List<Event>()
  match move {
    :chat(seat) => {
      riders[seat].loyalty[you] += 1
      news = everyone.first_where(
        owner => owner != seat
          and riders[seat].knows[owner]
          and riders[seat].loyalty[owner] == 0
          and is_news(riders, owner)
      )
      if news is some(owner) {
        riders[you].knows[owner] = true
        events.push(:gossiped(seat, owner))
      }
    }
    :confide(seat, owner) => {
      riders[seat].knows[owner] = true
      riders[seat].loyalty[you] += if owner == you { 2 } else { 1 }
    }
    :cover(seat) => {
      riders[seat].loyalty[you] += 2
      for edit rider in riders { rider.grudge[seat] = max(0, rider.grudge[seat] - 2) }
    }
    :ask(seat, favor) => {
      riders[seat].loyalty[you] -= 1
      match favor {
        :back_me => riders[seat].backs[you] = true
        :hush => riders[seat].is_talking = false
        :forgive(other) => riders[seat].grudge[other] = 0
        :open_window => if seat is 0 | 1 | 2 | 4 { riders[seat + 1].grudge[seat] += 2 }
      }
    }
    :face_conductor => _ = model_chain(edit riders)
    :drive_on => {
      for (_, listener, owner) in model_whispers(riders) { riders[listener].knows[owner] = true }
      for edit rider in riders {
        rider.grudge = rider.grudge.map(grudge => if grudge > 0 { grudge + 1 } else { 0 })
      }
    }
  }

  if move.partner() is some(seat)
      and is_news(riders, seat)
      and riders[seat].loyalty[you] >= night.seating[seat].reserve {
    riders[you].knows[seat] = true
    events.push(:confessed(seat))
  }

  events + model_smell(edit riders, night, moves)
}

fn is_news(riders: [Rider], owner: Int) -> Bool {
  not riders[you].knows[owner] and not riders[owner].is_exposed
}

fn model_reason(riders: [Rider], a: Int, b: Int) -> Reason {
  annoyance = riders[a].grudge[b] + (if b == you { riders[a].smell } else { 0 })
  if urge(riders, a, b) > 0 { return :about_to_tell }
  if annoyance > riders[a].loyalty[b] { return :afraid }
  if riders[a].loyalty[b] > 0 { :loyal } else { :unbothered }
}

table wording(reason: Reason) -> Str {
  :about_to_tell => "and will tell."
  :afraid        => "but is afraid to tell."
  :loyal         => "but is too loyal to tell."
  :unbothered    => "but has no reason to tell."
}

// The threads on the bus, and the words on the cards, give each person's real reason.
fn expect_true_threads(ride: Ride, riders: [Rider], met: [Seat] = []) {
  var expected = List<Thread>()
  for speaker in passengers {
    for owner in everyone {
      if speaker == owner or not riders[speaker].knows[owner] or riders[owner].is_exposed {
        continue
      }

      reason = model_reason(riders, speaker, owner)
      expect stance(ride, speaker, owner).words.ends_with(wording(reason))
      if owner == you or met.has(speaker) { expected.push(Thread { speaker, owner, reason }) }
    }
  }

  expect threads(ride) == expected
}

// Drives on with no moves and no inspections, up to the first leg on which someone would tell on
// you.
fn model_telling(
  take riders: List<Rider>,
  night: Night,
  take moves: List<Move>,
  seat: Seat,
) -> Leg? {
  loop {
    leg = try Leg.of(moves.count(move => move is :drive_on))
    if urge(riders, seat, you) > 0 { return leg }
    if leg == 3 { return none }
    moves.push(:drive_on)
    _ = model_move(edit riders, night, moves)
  }
}

fn model_warnings(riders: [Rider], night: Night, moves: [Move], seat: Seat) -> Warnings {
  coming = moves.count(move => move is :drive_on)
  as_things_stand = model_telling(riders, night, moves, seat)
  if as_things_stand == coming { return Warnings {} }
  if riders[seat].is_exposed { return Warnings { as_things_stand } }

  var bitter: List<Rider> = riders
  bitter[seat].is_exposed = true
  bitter[seat].grudge[you] += 2
  if_exposed = model_telling(bitter, night, moves, seat)
  is_worth_showing = coming < (if_exposed else 4) < (as_things_stand else 4)
  Warnings { as_things_stand, if_exposed: if is_worth_showing { if_exposed } else { none } }
}

// The talkers' cards list every whisper to come that's about the durian, or from someone you've
// met.
fn expect_true_whispers(ride: Ride, riders: [Rider], met: [Seat]) {
  coming = model_whispers(riders)
    .filter(((teller, _, owner)) => ride.leg < 3 and (owner == you or met.has(teller)))
  for teller in passengers {
    for owner in everyone {
      expect listeners(ride, teller, owner)
        == coming.filter(it => it.0 == teller and it.2 == owner).map(it => it.1)
    }
  }
}

table item(person: Person) -> Str {
  :you    => "the durian"
  :mina   => "the kitten"
  :otto   => "the ferry ticket"
  :priya  => "the disguise"
  :anjali => "the teapot"
  :bruno  => "the sandwich"
  :edith  => "the railway badge"
  :tall   => "the other child"
  :lena   => "the wedding cake"
  :yusuf  => "the bell"
}

fn forecast_sentences(ride: Ride) -> List<Text> {
  prospect = forecast(ride)
  prospect.accusations() + [prospect.outcome.words]
}

fn model_forecast(take riders: List<Rider>, seating: [Person]) -> List<Text> {
  chain = model_chain(edit riders)
  if chain.is_empty() { return ["As things stand, nobody will say a word."] }
  names = seating.map(person => Text(if person == :you { "you" } else { person.called }))
  var sentences = List<Text>()
  for at, (a, b) in chain {
    subject = if riders[you].knows[b] { item(seating[b]) } else { "something" }
    sentences.push(
      "{if at > 0 { "Then " } else { "" }}{names[a]} will tell on {names[b]} about {subject}."
    )
  }

  reaches_you = chain.any(((_, b)) => b == you)
  sentences
    + [if reaches_you { "You'll be put off for a picnic." } else { "The durian stays hidden." }]
}

// Returns the ride as it ends.
fn follow_the_model(night: Night, moves: [Move]) -> Ride {
  var ride = Ride(night), riders = model_boarding(night)
  expect riders_of(ride) == riders
  var whispers = List<(Seat, Seat, Seat)>(), first_tellers = Map<(Seat, Seat), Seat>()
  for at, move in moves {
    if move is :drive_on {
      whispers = model_whispers(riders)
      for (teller, listener, owner) in reverse whispers {
        first_tellers[(listener, owner)] = teller
      }
    }

    expect ride.play(move) == model_move(edit riders, night, moves[..at + 1])
    expect riders_of(ride) == riders
    expect ride.latest_whispers().map(it => (it.teller, it.listener, it.owner)) == whispers
    met = moves[..at + 1].filter_map(made => made.partner())
    expect_true_threads(ride, riders, met: met)
    if ride.phase is :rolling {
      expect forecast_sentences(ride) == model_forecast(riders, night.seating)
      expect_true_whispers(ride, riders, met)
      expect passengers.map(seat => warnings(ride, seat))
        == passengers.map(seat => model_warnings(riders, night, moves[..at + 1], seat))
    }

    if ride.phase is :stopped(chain) {
      sources = chain.map(
        said => first_tellers.get((said.speaker, said.owner)).map(
          teller => "{night.seating[said.speaker].called} heard it from {night.seating[teller].called}."
        )
      )
      expect panels(ride).filter(panel => panel.tone == :outburst).map(it => it.source) == sources
    }
  }

  // The planner takes this short cut.
  expect Ride(night).after(moves) == ride
  ride
}

test "every move on every leg of a written night does what the model says" {
  set_time_limit(120s)
  night = nights[each(0..nights.size)]
  expect follow_the_model(night, plan(Ride(night)) else []).ending() == :silent_arrival
  ends = List.filled_by(30, seed => follow_the_model(night, random_ride(night, seed)))
  expect ends.count(ride => ride.leg == 3) >= 3 and ends.any(ride => ride.ending() == :picnic)
}

test "every move on every leg of a mystery night does what the model says" {
  set_time_limit(120s)
  var last_legs = 0, awkward_arrivals = 0
  for seed in 0..100 {
    end = follow_the_model(deal(seed), random_ride(deal(seed), seed))
    if end.leg == 3 { last_legs += 1 }
    if end.ending() == :awkward_arrival { awkward_arrivals += 1 }
  }

  expect last_legs >= 10 and awkward_arrivals >= 1
}

test "every move on every leg of a whispering night does what the model says" {
  set_time_limit(120s)
  ends = List.filled_by(100, seed => {
    night = deal(seed, bus: :whispering)
    follow_the_model(night, random_ride(night, seed))
  })

  // The rides reached the last leg, a hushed talker and a whisper about the durian.
  expect ends.count(ride => ride.leg == 3) >= 10
  expect ends.count(ride => ride.acquaintances.any(it => it.is_hushed)) >= 5
  expect ends.count(ride => ride.whispers.any(it => it.owner == you)) >= 10
}

test "every chain matches the model, the forecast and the comic, and you never speak first" {
  set_time_limit(120s)
  var longest = 0, inspections = 0
  for seed in 0..300 {
    var ride = Ride(deal(seed)), rng = random.new(seed)
    while ride.ending() is none {
      if ride.phase is :stopped(_) { _ = ride.play(:drive_on) }
      _ = talk_at_random(edit ride, edit rng)
      var riders = riders_of(ride)
      expected = model_chain(edit riders)
      expect forecast_sentences(ride) == model_forecast(riders_of(ride), ride.seating)

      _ = ride.play(:face_conductor)
      :stopped(chain) = ride.phase else panic("the bus didn't stop")
      expect chain.map(said => (Int(said.speaker), Int(said.owner))) == expected
      outbursts = panels(ride).filter(panel => panel.tone == :outburst)
      expect outbursts.map(panel => panel.lead)
        == chain.map(said => comic.Actor.rider(ride.seating[said.speaker], :shouting))
      expect outbursts.filter_map(panel => panel.prop?.owner)
        == chain.map(said => ride.seating[said.owner])
      for at, said in chain {
        expect said.speaker != you or chain[..at].any(earlier => earlier.owner == you)
      }

      longest = max(longest, chain.size)
      inspections += 1
    }
  }

  // The rides reached later stops, and chains that took in most of the bus.
  expect longest >= 7 and inspections > 500
}
