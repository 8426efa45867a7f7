// What each move promises, for the claims in ride.stet. None of this runs. It's written apart from
// the code that makes the moves, so that one slip can't change both.
import ./ride { Event, Move, Ride, telltale_smell }
import ./seats { Seat, you }
import ./web { Web }

// The only ways to learn a secret on the road: you pass it on, you're told it in the dialogue, or
// the smell gives yours away.
pub spec fn teaches(now: Ride, move: Move, events: [Event], who: Seat, owner: Seat) -> Bool {
  move == :confide(who, owner)
    or (who == you and events.has(:confessed(owner)))
    or (who == you and move is :chat(teller) and events.has(:gossiped(teller, owner)))
    or (owner == you and now.web.smell(who) >= telltale_smell)
}

// Nobody has learned anything, unless it's the durian by its smell.
pub spec fn only_smell_teaches(before: Web, now: Web) -> Bool {
  every who: Seat {
    every owner: Seat {
      now.knows(who, owner)
        == (before.knows(who, owner) or (owner == you and now.smell(who) >= telltale_smell))
    }
  }
}

pub spec fn are_sniffs(before: Web, now: Web, events: [Event]) -> Bool {
  every event in events {
    event is :sniffed(seat) and not before.knows(seat, you) and now.smell(seat) >= telltale_smell
  }
}

// Whether there were grounds for something that came of a move.
pub spec fn has_grounds(before: Ride, now: Ride, move: Move, event: Event) -> Bool {
  match event {
    :gossiped(teller, owner) => move == :chat(teller) and has_gossip(before, teller, owner)
    :confessed(seat) => move.partner() == seat
      and not before.web.knows(you, seat)
      and not before.web.is_exposed(seat)
      and now.web.tie(seat, you).loyalty >= before.seating[seat].reserve
    :sniffed(seat) => not before.web.knows(seat, you) and now.web.smell(seat) >= telltale_smell
  }
}

// The teller has learned a secret that would be news to you, and isn't fond of its owner.
pub spec fn has_gossip(ride: Ride, teller: Seat, owner: Seat) -> Bool {
  teller != owner
    and ride.web.tie(teller, owner).knows
    and ride.web.tie(teller, owner).loyalty == 0
    and not ride.web.is_exposed(owner)
    and not ride.web.knows(you, owner)
}
