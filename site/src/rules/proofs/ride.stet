// The steps by which driving on is proved to keep its promises.
part of ride

// Partway through listing the whispers: just those that come before this teller, listener and
// owner.
spec fn are_due_up_to(ride: Ride, due: [Whisper], teller: Int, listener: Int, owner: Int) -> Bool {
  every whisper: Whisper {
    is_earlier = whisper.teller < teller
      or (whisper.teller == teller
        and (whisper.listener < listener
          or (whisper.listener == listener and whisper.owner < owner)))
    due.has(whisper) == (is_earlier and promises.is_due(ride, whisper))
  }
}

// The listeners have learned what was whispered, and nothing else has changed.
spec fn has_heard(before: Web, now: Web, whispers: [Whisper]) -> Bool {
  now.accusations == before.accusations and every who: Seat {
    now.shame(who) == before.shame(who)
      and now.smell(who) == before.smell(who)
      and every owner: Seat {
        was = before.tie(who, owner)
        is_told = any whisper in whispers { whisper.listener == who and whisper.owner == owner }
        now.tie(who, owner) == web.Tie { ..was, knows: was.knows or is_told }
      }
  }
}

// Hearing the whispers that are due teaches just what driving on promises.
proof fn what_is_due_is_heard(ride: Ride, now: Web, due: [Whisper]) {
  require ride.leg < leg_count - 1 and has_heard(ride.web, now, due)
  require every whisper: Whisper { due.has(whisper) == promises.is_due(ride, whisper) }
  claim every who: Seat {
    every owner: Seat {
      now.knows(who, owner)
        == (ride.web.knows(who, owner) or promises.hears_a_whisper(ride, who, owner))
    }
  }

  prove every teller: Seat {
    every listener: Seat {
      every owner: Seat {
        not (ride.web.knows(teller, owner)
            and promises.would_pass_on(ride, teller, listener, owner))
          or ride.web.knows(listener, owner)
          or due.has(Whisper { after_leg: ride.leg, teller, listener, owner })
      }
    }
  }
}

// Partway through driving on: the grudges before this one, in seat order, have grown.
spec fn has_festered_up_to(before: Web, now: Web, seat: Int, target: Int) -> Bool {
  every who: Seat {
    now.smell(who) == before.smell(who) and every other: Seat {
      was = before.tie(who, other)
      has_grown = was.grudge > 0 and (who < seat or (who == seat and other < target))
      now.tie(who, other).grudge == was.grudge + (if has_grown { 1 } else { 0 })
        and now.tie(who, other) == web.Tie { ..was, grudge: now.tie(who, other).grudge }
    }
  }
}
