// The talkers, who whisper secrets to the next seats as the bus drives on.
part of ride

// A talker who's this loyal to a secret's owner doesn't whisper it.
pub const discreet_loyalty = 2

// A talker passes on the owner's secret, as the bus leaves the stop at the end of this leg.
pub data Whisper { after_leg: Leg, teller: Seat, listener: Seat, owner: Seat }

// Whether someone would whisper a secret if they knew it.
pub fn Ride.would_spread(self, teller: Seat, owner: Seat) -> Bool {
  @talkers.has(teller)
    and not @acquaintances[teller].is_hushed
    and teller != owner
    and not @web.is_exposed(owner)
    and @web.tie(teller, owner).loyalty < discreet_loyalty
}

// What would be whispered if the bus drove on with things as they stand.
pub fn Ride.next_whispers(self) -> List<Whisper> {
  claim every whisper: Whisper { result.has(whisper) == promises.is_due(self, whisper) }

  var due = List<Whisper>()
  if @leg == leg_count - 1 { return due }
  for teller in 0..seat_count {
    // At each depth, the list has just the due whispers that come earlier in seat order.
    invariant are_due_up_to(self, due, teller, 0, 0)

    if not @talkers.has(teller) { continue }
    for listener in 0..seat_count {
      invariant are_due_up_to(self, due, teller, listener, 0)

      if not is_in_earshot(teller, listener) { continue }
      for owner in 0..seat_count {
        invariant are_due_up_to(self, due, teller, listener, owner)

        is_news = @web.knows(teller, owner) and not @web.knows(listener, owner)
        if is_news and @would_spread(teller, owner) {
          due.push(Whisper { after_leg: @leg, teller, listener, owner })
        }
      }
    }
  }

  due
}

fn hear(edit web: Web, whispers: [Whisper]) {
  proved require every whisper in whispers { web.knows(whisper.teller, whisper.owner) }
  claim has_heard(old web, web, whispers)

  for whisper in whispers { web.share(whisper.teller, whisper.listener, whisper.owner) }
}

// What was whispered as this leg began.
pub fn Ride.latest_whispers(self) -> List<Whisper> {
  @whispers.filter(whisper => whisper.after_leg == @leg - 1)
}

// Who whispered a secret to someone. If two talkers did at once, it's the one in the lower seat.
pub fn Ride.heard_from(self, listener: Seat, owner: Seat) -> Seat? {
  @whispers.filter(it => it.listener == listener and it.owner == owner).map(it => it.teller).min()
}
