import ../helpers/made_up_night { anjali, bruno, edith, made_up, mina, otto, priya, yusuf }
import ../helpers/rides { after, onward }
import ./night { History }

// The teller, listener and owner of each whisper that began this leg.
fn heard(ride: Ride) -> List<(Seat, Seat, Seat)> {
  ride.latest_whispers().map(it => (it.teller, it.listener, it.owner))
}

test "a talker whispers to the passengers in front, behind and below, but never to you" {
  ride = after(made_up([:knows(:mina, :bruno)], talkers: [:mina]), onward)
  expect heard(ride) == [(mina, anjali, bruno), (mina, edith, bruno)]
  expect everyone.filter(seat => ride.web.knows(seat, bruno)) == [anjali, mina, edith, bruno]
  expect heard(after(ride, onward)) == []

  // The back of the top deck isn't next to the front of the bottom one.
  expect heard(after(made_up([:knows(:yusuf, :mina)], talkers: [:yusuf]), onward))
    == [(yusuf, priya, mina), (yusuf, otto, mina)]
}

test "a secret moves one seat on each leg, even along a row of talkers" {
  ride = after(made_up([:knows(:priya, :bruno)], talkers: [:priya, :anjali]), onward)
  expect heard(ride) == [(priya, anjali, bruno), (priya, yusuf, bruno)]
  expect heard(after(ride, onward)) == [(anjali, mina, bruno), (anjali, otto, bruno)]
}

test "a talker keeps back a secret at a loyalty of 2, but not of 1" {
  history: List<History> = [
    :knows(:bruno, :mina),
    :friends(:bruno, :mina, 2),
    :knows(:bruno, :otto),
    :friends(:bruno, :otto, 1),
  ]
  expect heard(after(made_up(history, talkers: [:bruno]), onward)) == [(bruno, edith, otto)]
}

test "an exposed secret isn't whispered, though an exposed or frightened talker still whispers" {
  history: List<History> = [
    :knows(:bruno, :mina),
    :knows(:bruno, :otto),
    :knows(:otto, :bruno),
    :knows(:yusuf, :mina),
    :resents(:yusuf, :mina, 1),
  ]
  afraid = after(made_up(history, talkers: [:bruno]), onward)
  expect afraid.web.is_exposed(mina) and afraid.web.scales(bruno, otto).fear > 0
  expect heard(afraid) == [(bruno, edith, otto)]

  // Otto is exposed at the first stop, and hears Bruno's secret from Yusuf as the bus leaves it.
  feud: List<History> = [:knows(:mina, :otto), :resents(:mina, :otto, 1), :knows(:yusuf, :bruno)]
  exposed = after(made_up(feud, talkers: [:yusuf, :otto]), onward)
  expect exposed.web.is_exposed(otto)
  expect exposed.next_whispers().map(it => (it.teller, it.listener, it.owner))
    == [(otto, anjali, bruno)]
}

test "whispers come before the new leg's smell" {
  // Bruno's nose finds the durian as the second leg begins, and he doesn't pass it on just yet.
  ride = after(made_up([], talkers: [:bruno], ripeness: [0, 3, 3, 3]), onward)
  expect ride.web.knows(bruno, you) and heard(ride) == []

  // Anjali would have smelled it on this leg, but she has heard it by then.
  var told = made_up([:knows(:priya, :you)], talkers: [:priya], ripeness: [0, 4, 4, 4])
  _ = told.play(:face_conductor)
  expect told.play(:drive_on) == [:sniffed(mina), :sniffed(otto), :sniffed(bruno)]
  expect heard(told) == [(priya, anjali, you), (priya, yusuf, you)]
}

test "a whisper changes no feeling, and frightens the secret's owner through your backers too" {
  backed: List<Move> = [:confide(edith, you), :ask(edith, :back_me)]
  history: List<History> = [:knows(:bruno, :otto)]
  ride = after(made_up(history, talkers: [:bruno]), backed + onward)
  unheard = after(made_up(history), backed + onward)
  expect ride.web.scales(otto, edith).fear == 3 and ride.web.scales(otto, you).fear == 3
  expect unheard.web.scales(otto, you).fear == 0
  for who in everyone {
    for other in everyone {
      expect ride.web.tie(who, other)
        == web.Tie { ..unheard.web.tie(who, other), knows: ride.web.tie(who, other).knows }
    }
  }
}

const hushing: List<Move> = [:confide(edith, you), :ask(edith, :hush)]

test "a hushed talker whispers nothing for the rest of the night, but still gossips and tells" {
  history: List<History> = [:knows(:edith, :otto), :knows(:priya, :mina)]
  var ride = after(made_up(history, talkers: [:priya, :edith]), hushing + onward)
  expect ride.web.tie(edith, you).loyalty == 1
  expect heard(ride) == [(priya, anjali, mina), (priya, yusuf, mina)]
  expect heard(after(ride, onward)) == [] and heard(after(ride, onward + onward)) == []
  expect ride.play(:chat(edith)) == [:gossiped(edith, otto)]

  resentful = made_up(history + [History.resents(:edith, :otto, 1)], talkers: [:edith])
  expect after(resentful, hushing + [Move.face_conductor]).web.is_exposed(otto)
}

test "only a loyal talker can be hushed, only once, and not on the last leg" {
  ride = made_up([], talkers: [:edith])
  expect ride.refusal(:ask(edith, :hush)) == :not_loyal_enough
  expect after(ride, [:confide(otto, you)]).refusal(:ask(otto, :hush)) == :not_a_talker
  expect after(ride, hushing).refusal(:ask(edith, :hush)) == :already_hushed

  third_leg = after(ride, hushing[..1] + onward + onward)
  expect third_leg.refusal(:ask(edith, :hush)) is none
  expect after(third_leg, onward).refusal(:ask(edith, :hush)) == :no_whispers_left
}
