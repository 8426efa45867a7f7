import ../helpers/made_up_night { anjali, bruno, edith, made_up, mina, otto, priya, yusuf }
import ../helpers/rides { after, onward }
import ./night { History }

const history: List<History> = [
  :knows(:otto, :mina),
  :resents(:otto, :mina, 3),
  :knows(:edith, :priya),
  :friends(:edith, :priya, 2),
]

fn start(ripeness: [Int; leg_count] = [2, 4, 5, 6]) -> Ride { made_up(history, ripeness: ripeness) }

fn loyalty(ride: Ride, seat: Seat) -> Int { ride.web.tie(seat, you).loyalty }

test "the smell fades with distance, depends on the nose, and gives you away at 3" {
  var ride = start()
  expect passengers.map(seat => ride.web.smell(seat)) == [0, 1, 1, 0, 0, 1, 2]
  _ = ride.play(:face_conductor)
  expect ride.play(:drive_on) == [:sniffed(anjali), :sniffed(mina), :sniffed(otto), :sniffed(bruno)]
  expect passengers.map(seat => ride.web.smell(seat)) == [1, 3, 3, 2, 0, 3, 4]
}

test "a chat earns loyalty and gossip, once a leg, but not gossip about a friend" {
  var ride = start()
  expect ride.play(:chat(otto)) == [:gossiped(otto, mina)]
  expect loyalty(ride, otto) == 1 and ride.web.knows(you, mina)
  expect ride.play(:chat(otto)) fails Refusal.already_chatted
  expect ride.play(:chat(edith)).is_empty()
  ride = after(ride, onward)
  expect ride.play(:chat(otto)) == [:confessed(otto)]
}

test "confiding in someone gives them your secret, and gets theirs if they're open enough" {
  var ride = start()
  expect ride.play(:confide(otto, you)) == [:confessed(otto)]
  expect ride.web.scales(otto, you) == web.Scales { annoyance: 1, loyalty: 2, fear: 3 }
  expect ride.play(:confide(edith, you)).is_empty() and ride.web.knows(edith, you)
  expect ride.play(:confide(otto, you)) fails Refusal.already_knows
  expect ride.play(:confide(otto, edith)) fails Refusal.secret_unknown
}

test "telling Mina about Otto's ticket keeps Otto quiet about her kitten" {
  expect after(start(), [:face_conductor]).web.is_exposed(mina)
  ride = after(start(), [:confide(otto, you), :confide(mina, otto), :face_conductor])
  expect ride.web.accusations.is_empty() and loyalty(ride, mina) == 1
}

test "covering for someone needs their secret, and eases grudges against them once" {
  expect start().refusal(:cover(mina)) == :secret_unknown
  ride = after(start(), [:chat(mina), :cover(mina)])
  expect loyalty(ride, mina) == 3 and ride.web.tie(otto, mina).grudge == 1
  expect ride.refusal(:cover(mina)) == :already_covered
  expect after(start(), [:chat(mina)] + onward).refusal(:cover(mina)) == :secret_is_out
}

test "a grudge grows at each stop, unless it has been forgiven" {
  calmed = after(start(), [:confide(otto, you), :confide(mina, otto)] + onward)
  expect calmed.web.tie(otto, mina).grudge == 4
  forgiven = after(start(), [:confide(otto, you), :ask(otto, :forgive(mina))] + onward)
  expect forgiven.web.tie(otto, mina).grudge == 0 and loyalty(forgiven, otto) == 1
}

test "an open window airs its own deck, and annoys the passenger behind" {
  expect start().refusal(:ask(anjali, :open_window)) == :not_loyal_enough
  ride = after(start([4, 4, 4, 4]), [:confide(priya, you), :ask(priya, :open_window)])
  expect passengers.map(seat => ride.web.smell(seat)) == [0, 1, 1, 0, 0, 3, 4]
  expect ride.web.tie(anjali, priya).grudge == 2
  expect ride.refusal(:ask(mina, :open_window)) == :window_is_open
}

test "a favor needs a loyalty of 2, though it costs only 1" {
  expect after(start(), [:chat(otto)]).refusal(:ask(otto, :back_me)) == :not_loyal_enough
  expect loyalty(after(start(), [:confide(otto, you), :ask(otto, :back_me)]), otto) == 1
}

test "a backer frightens those whose secrets they know" {
  ride = after(start(), [:confide(otto, you), :ask(otto, :back_me)])
  expect ride.web.scales(mina, you).fear == 3 and ride.web.scales(bruno, you).fear == 0
}

test "there are three moves to a leg, and none while the bus is stopped" {
  ride = after(start(), [:chat(mina), :chat(otto), :chat(bruno)])
  expect ride.refusal(:chat(yusuf)) == :no_moves_left and ride.refusal(:drive_on) == :not_now
  stopped = after(start(), [:face_conductor])
  expect stopped.refusal(:chat(yusuf)) == :not_now and stopped.refusal(:face_conductor) == :not_now
  expect after(ride, onward).moves_left == 3
}

test "a ride ends in a picnic, or in an arrival that's silent only if nobody spoke" {
  to_the_end = onward + onward + onward + [Move.face_conductor]
  expect after(start(), to_the_end[..3]).ending() == :picnic
  expect after(start(), to_the_end[..3]).refusal(:drive_on) == :not_now
  expect after(start([0; 4]), to_the_end[..6]).ending() is none
  expect after(start([0; 4]), to_the_end).ending() == :awkward_arrival
  peace: List<Move> = [:confide(otto, you), :ask(otto, :forgive(mina))]
  expect after(start([0; 4]), peace + to_the_end).ending() == :silent_arrival
}

// The claims say that a speaker knew the secret. This checks that they had some way to learn it.
test "secrets are learned only in ways that the story shows" (moves: List<Move>) {
  var ride = start()
  var learned: List<(Seat, Seat)> =
    [(otto, mina), (edith, priya)] + everyone.map(seat => (seat, seat))
  for move in moves {
    events = ride.play(move) catch _ { continue }
    if move is :confide(seat, owner) {
      expect learned.has((you, owner))
      learned.push((seat, owner))
    }

    for event in events {
      if event is :gossiped(teller, owner) { expect learned.has((teller, owner)) }
      learned.push(match event {
        :gossiped(_, owner) | :confessed(owner) => (you, owner)
        :sniffed(seat) => (seat, you)
      })
    }

    for who in everyone {
      for owner in everyone {
        expect ride.web.knows(who, owner) == learned.has((who, owner))
      }
    }
  }
}
