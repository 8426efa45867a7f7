// What each move promises, for the claims in ride.stet and whispers.stet. None of this runs. It's
// written apart from the code that makes the moves, so that one slip can't change both.
import ./night { leg_count }
import ./ride {
  Acquaintance, Event, Move, Refusal, Ride, Whisper, chat_warmth, confiding_warmth, cover_relief,
  cover_warmth, discreet_loyalty, favor_costs, favor_needs, fresh_air, gossip_warmth, moves_per_leg,
  telltale_smell,
}
import ./seats { Seat, rows_per_deck, steps_between, you }
import ./web { Web }

pub spec fn is_allowed(ride: Ride, move: Move) -> Bool {
  is_rolling = ride.phase is :rolling
  if ride.web.is_exposed(you) { return false }
  match move {
    :face_conductor => is_rolling
    :drive_on => not is_rolling and ride.leg < leg_count - 1
    :chat(seat) => can_talk(ride, seat) and not ride.acquaintances[seat].has_chatted
    :confide(seat, owner) =>
      can_talk(ride, seat) and holds(ride, owner) and not ride.web.knows(seat, owner)
    :cover(seat) =>
      can_talk(ride, seat) and holds(ride, seat) and not ride.acquaintances[seat].is_covered
    :ask(seat, favor) => can_talk(ride, seat)
      and ride.web.tie(seat, you).loyalty >= favor_needs
      and match favor {
        :open_window => not has_a_draft(ride, seat)
        :back_me => not ride.web.tie(seat, you).backs
        :forgive(other) => ride.web.tie(seat, other).grudge > 0
        :hush => ride.talkers.has(seat)
          and not ride.acquaintances[seat].is_hushed
          and ride.leg < leg_count - 1
      }
  }
}

// The reason for a refusal is true, and one that says to wait, or to learn a secret first, is given
// only while that could still help.
pub spec fn is_the_reason(ride: Ride, move: Move, reason: Refusal) -> Bool {
  match reason {
    :not_now => ride.ending() is not none or (ride.phase is :rolling) == (move is :drive_on)
    :no_moves_left => ride.moves_left == 0
    :not_a_passenger => move.partner() == you
    :already_chatted =>
      move is :chat(seat) and ride.acquaintances[seat].has_chatted and ride.leg < leg_count - 1
    :had_last_chat =>
      move is :chat(seat) and ride.acquaintances[seat].has_chatted and ride.leg == leg_count - 1
    :secret_unknown => move is :confide(_, owner) | :cover(owner)
      and not ride.web.knows(you, owner)
      and not ride.web.is_exposed(owner)
    :secret_is_out => move is :confide(_, owner) | :cover(owner) and ride.web.is_exposed(owner)
    :already_knows => move is :confide(seat, owner) and ride.web.knows(seat, owner)
    :already_covered => move is :cover(seat) and ride.acquaintances[seat].is_covered
    :not_loyal_enough => move is :ask(seat, _) and ride.web.tie(seat, you).loyalty < favor_needs
    :window_is_open => move is :ask(seat, :open_window) and has_a_draft(ride, seat)
    :already_backing => move is :ask(seat, :back_me) and ride.web.tie(seat, you).backs
    :no_grudge => move is :ask(seat, :forgive(other)) and ride.web.tie(seat, other).grudge == 0
    :not_a_talker => move is :ask(seat, :hush) and not ride.talkers.has(seat)
    :already_hushed => move is :ask(seat, :hush) and ride.acquaintances[seat].is_hushed
    :no_whispers_left => move is :ask(_, :hush) and ride.leg == leg_count - 1
  }
}

spec fn can_talk(ride: Ride, seat: Seat) -> Bool {
  ride.phase is :rolling and ride.moves_left > 0 and seat != you
}

// You've learned this secret, and it's still a secret.
spec fn holds(ride: Ride, owner: Seat) -> Bool {
  ride.web.knows(you, owner) and not ride.web.is_exposed(owner)
}

spec fn has_a_draft(ride: Ride, seat: Seat) -> Bool {
  any window in ride.open_windows { share_a_deck(window, seat) }
}

// Talk takes one of the leg's moves, and only driving on gives them back.
pub spec fn keeps_the_books(before: Ride, now: Ride, move: Move) -> Bool {
  is_talk = move is not :face_conductor and move is not :drive_on
  now.leg == before.leg + (if move is :drive_on { 1 } else { 0 })
    and now.moves_left
      == (if move is :drive_on {
        moves_per_leg
      } else {
        before.moves_left - (if is_talk { 1 } else { 0 })
      })
    and (now.phase is :rolling) == (move is not :face_conductor)
    and now.open_windows
      == (if move is :ask(seat, :open_window) {
        before.open_windows + [seat]
      } else {
        before.open_windows
      })
    and every seat: Seat {
      seat == you or is_remembered(before.acquaintances[seat], now.acquaintances[seat], move, seat)
    }
}

spec fn is_remembered(was: Acquaintance, now: Acquaintance, move: Move, seat: Seat) -> Bool {
  now.has_met == (was.has_met or move.partner() == seat)
    and now.has_chatted == (move == :chat(seat) or (was.has_chatted and move is not :drive_on))
    and now.is_covered == (was.is_covered or move == :cover(seat))
    and now.is_hushed == (was.is_hushed or move == :ask(seat, :hush))
}

// Each passenger smells just what reaches their seat on this leg, with the windows as they are.
pub spec fn smells_right(ride: Ride) -> Bool {
  every seat: Seat {
    ride.web.smell(seat) == (if seat == you { 0 } else { smell_at(ride, ride.leg, seat) })
  }
}

pub spec fn smell_at(ride: Ride, leg: night.Leg, seat: Seat) -> Int {
  reach = ride.ripeness[leg] - steps_between(seat, you) + ride.seating[seat].nose
  max(0, if has_a_draft(ride, seat) { reach - fresh_air } else { reach })
}

// Directly in front, behind, above or below.
pub spec fn are_neighbors(a: Seat, b: Seat) -> Bool {
  (share_a_deck(a, b) and (a == b + 1 or b == a + 1))
    or a == b + rows_per_deck
    or b == a + rows_per_deck
}

// A talker keeps back their own secret, an exposed one and a friend's, and whispers to no one but
// the passengers next to them.
pub spec fn would_pass_on(ride: Ride, teller: Seat, listener: Seat, owner: Seat) -> Bool {
  is_kept_back = owner == teller
    or ride.web.is_exposed(owner)
    or ride.web.tie(teller, owner).loyalty >= discreet_loyalty
  is_talking = ride.talkers.has(teller) and not ride.acquaintances[teller].is_hushed
  is_talking and are_neighbors(teller, listener) and listener != you and not is_kept_back
}

pub spec fn is_due(ride: Ride, whisper: Whisper) -> Bool {
  whisper.after_leg == ride.leg
    and ride.leg < leg_count - 1
    and ride.web.knows(whisper.teller, whisper.owner)
    and not ride.web.knows(whisper.listener, whisper.owner)
    and would_pass_on(ride, whisper.teller, whisper.listener, whisper.owner)
}

pub spec fn hears_a_whisper(ride: Ride, who: Seat, owner: Seat) -> Bool {
  any teller: Seat {
    ride.web.knows(teller, owner) and would_pass_on(ride, teller, who, owner)
  }
}

pub spec fn sits_by_a_talker_who_knows(ride: Ride, who: Seat, owner: Seat) -> Bool {
  any teller in ride.talkers { are_neighbors(teller, who) and ride.web.knows(teller, owner) }
}

// The only ways to learn a secret on the road: you pass it on, a talker whispers it, you're told it
// in the dialogue, or the smell gives yours away.
pub spec fn teaches(
  before: Ride,
  now: Ride,
  move: Move,
  events: [Event],
  who: Seat,
  owner: Seat,
) -> Bool {
  move == :confide(who, owner)
    or (move is :drive_on and hears_a_whisper(before, who, owner))
    or (who == you and events.has(:confessed(owner)))
    or (who == you and move is :chat(teller) and events.has(:gossiped(teller, owner)))
    or (owner == you and now.web.smell(who) >= telltale_smell)
}

// Nobody has learned anything, unless it's the durian by its smell.
pub spec fn only_smell_teaches(before: Web, now: Web) -> Bool {
  every who: Seat {
    every owner: Seat {
      now.knows(who, owner)
        == (before.knows(who, owner) or (owner == you and now.smell(who) >= telltale_smell))
    }
  }
}

pub spec fn only_whispers_and_smell_teach(before: Ride, now: Web) -> Bool {
  every who: Seat {
    every owner: Seat {
      now.knows(who, owner)
        == (before.web.knows(who, owner)
          or hears_a_whisper(before, who, owner)
          or (owner == you and now.smell(who) >= telltale_smell))
    }
  }
}

pub spec fn are_sniffs(before: Web, now: Web, events: [Event]) -> Bool {
  every event in events {
    event is :sniffed(seat) and not before.knows(seat, you) and now.smell(seat) >= telltale_smell
  }
}

// Whether there were grounds for something that came of a move.
pub spec fn has_grounds(before: Ride, now: Ride, move: Move, event: Event) -> Bool {
  match event {
    :gossiped(teller, owner) => move == :chat(teller) and has_gossip(before, teller, owner)
    :confessed(seat) => move.partner() == seat
      and not before.web.knows(you, seat)
      and not before.web.is_exposed(seat)
      and now.web.tie(seat, you).loyalty >= before.seating[seat].reserve
    :sniffed(seat) => not before.web.knows(seat, you) and now.web.smell(seat) >= telltale_smell
  }
}

// The teller has learned a secret that would be news to you, and isn't fond of its owner.
pub spec fn has_gossip(ride: Ride, teller: Seat, owner: Seat) -> Bool {
  teller != owner
    and ride.web.tie(teller, owner).knows
    and ride.web.tie(teller, owner).loyalty == 0
    and not ride.web.is_exposed(owner)
    and not ride.web.knows(you, owner)
}

// Everyone's feelings and promises are as the move's button says, and the rest are as they were.
pub spec fn feels_as_promised(before: Web, now: Web, move: Move) -> Bool {
  every who: Seat {
    every other: Seat {
      was = before.tie(who, other)
      tie = now.tie(who, other)
      tie.grudge == grudge_after(was.grudge, move, who, other)
        and tie.loyalty == was.loyalty + (if other == you { warmth(move, who) } else { 0 })
        and tie.backs == (was.backs or (other == you and move == :ask(who, :back_me)))
    }
  }
}

spec fn grudge_after(grudge: Int, move: Move, who: Seat, other: Seat) -> Int {
  match move {
    :cover(seat) if other == seat => max(0, grudge - cover_relief)
    :ask(seat, :forgive(forgiven)) if who == seat and other == forgiven => 0
    :ask(seat, :open_window)
      if other == seat and who == seat + 1 and who != you and share_a_deck(who, seat) =>
        grudge + fresh_air
    :drive_on if grudge > 0 => grudge + 1
    else => grudge
  }
}

spec fn warmth(move: Move, who: Seat) -> Int {
  match move {
    :chat(seat) if who == seat => chat_warmth
    :confide(seat, owner) if who == seat => if owner == you {
      confiding_warmth
    } else {
      gossip_warmth
    }
    :cover(seat) if who == seat => cover_warmth
    :ask(seat, _) if who == seat => -favor_costs
    else => 0
  }
}

spec fn share_a_deck(a: Seat, b: Seat) -> Bool { a / rows_per_deck == b / rows_per_deck }
