import ../rules/timetable { nights }

test "each button promises the amounts that its move is proved to have" {
  otto: Seat = 5
  mina: Seat = 2
  ride = Ride(nights[0]).after([:confide(otto, you), :chat(mina)]) else panic("a move was refused")
  offered = overtures(ride, mina) + gossip(ride, mina) + overtures(ride, 4) + favors(ride, otto)
  expect offered.map(it => "{it.label}: {it.detail}") == [
    "Chat: Wait for the next stop",
    "Confide the durian: Loyalty +2, but then they know",
    "Cover for them: Loyalty +2, grudges at them −2",
    "Mention the ferry ticket: Loyalty +1, and a hold over Otto",
    "Chat: Loyalty +1, and perhaps gossip",
    "Confide the durian: Loyalty +2, but then they know",
    "Cover for them: Learn their secret first",
    "Open your window: Smell −2 downstairs.",
    "Back me up: Whoever they have a hold over will fear crossing you",
    "Forgive Mina: They drop that grudge",
  ]
}
