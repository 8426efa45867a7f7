import ../helpers/first_night { mina, otto }
import ../helpers/rides { after, onward }
import ../rules/planner { plan }
import ../rules/timetable { nights }

test "each button promises the amounts that its move is proved to have" {
  ride = after(Ride(nights[0]), [:confide(otto, you), :chat(mina)])
  offered = overtures(ride, mina) + gossip(ride, mina) + overtures(ride, 4) + favors(ride, otto)
  expect offered.map(it => "{it.label}: {it.detail}") == [
    "Chat: Wait for the next stop",
    "Confide the durian: Loyalty +2, but then they know",
    "Cover for them: Loyalty +2, grudges at them −2",
    "Mention the ferry ticket: Loyalty +1, and a hold over Otto",
    "Chat: Loyalty +1, and perhaps gossip",
    "Confide the durian: Loyalty +2, but then they know",
    "Cover for them: Learn their secret first",
    "Open your window: Smell −2 downstairs.",
    "Back me up: Whoever they have a hold over will fear crossing you",
    "Forgive Mina: They drop that grudge",
  ]
}

test "you aren't sent to learn a secret that everyone has already heard" {
  ride = after(Ride(nights[0]), onward + onward)
  expect ride.web.is_exposed(mina) and not ride.web.knows(you, mina)
  expect offer(ride, :cover(mina)).detail == "Too late: the secret is out"
}

test "you aren't told to wait for another chat when the next stop is the terminus" {
  moves = plan(Ride(nights[0])) else panic("no plan was found")
  ride = after(Ride(nights[0]), moves[..moves.size - 1] + [Move.chat(mina)])
  expect ride.leg == 3
  expect offer(ride, :chat(mina)).detail == "That was your last chat"
}
