// The moves that you're offered with a passenger, in words.
import ../rules/ride {
  Move, Refusal, Ride, chat_warmth, confiding_warmth, cover_relief, cover_warmth, favor_needs,
  fresh_air, gossip_warmth,
}
import ../rules/seats { Seat, deck_of, passengers, seat_behind, you }
import ./phrases { item_of }

// The detail says what the move does, or else why it can't be made.
pub data Offer { key label: Text, move: Move, detail: Text, is_allowed: Bool }

pub fn overtures(ride: Ride, seat: Seat) -> List<Offer> {
  moves: List<Move> = [:chat(seat), :confide(seat, you), :cover(seat)]
  moves.map(move => offer(ride, move))
}

// Only secrets that you could pass on are listed, so the list gives none away.
pub fn gossip(ride: Ride, seat: Seat) -> List<Offer> {
  owners = passengers.filter(owner => owner != seat and ride.web.could_tell_on(you, owner))
  owners.map(owner => offer(ride, :confide(seat, owner)))
}

pub fn favors(ride: Ride, seat: Seat) -> List<Offer> {
  var moves: List<Move> = [:ask(seat, :open_window), :ask(seat, :back_me)]
  if ride.talkers.has(seat) { moves.push(:ask(seat, :hush)) }
  for other in seats.everyone {
    if ride.acquaintances[seat].has_met and ride.web.tie(seat, other).grudge > 0 {
      moves.push(:ask(seat, :forgive(other)))
    }
  }

  moves.map(move => offer(ride, move))
}

fn offer(ride: Ride, move: Move) -> Offer {
  refusal = ride.refusal(move)
  detail = if refusal is some(reason) and reason != :no_moves_left {
    excuse(reason)
  } else {
    effect(ride, move)
  }

  Offer { label: label(ride, move), move, detail, is_allowed: refusal is none }
}

pub fn label(ride: Ride, move: Move) -> Text {
  match move {
    :chat(_) => "Chat"
    :confide(_, owner) if owner == you => "Confide the durian"
    :confide(_, owner) => "Mention {item_of(ride, owner) else "their secret"}"
    :cover(_) => "Cover for them"
    :ask(_, :open_window) => "Open your window"
    :ask(_, :back_me) => "Back me up"
    :ask(_, :hush) => "Keep it to yourself"
    :ask(_, :forgive(other)) if other == you => "Forgive me"
    :ask(_, :forgive(other)) => "Forgive {ride.seating[other].called}"
    :face_conductor => "Face the conductor"
    :drive_on => "Drive on"
  }
}

fn effect(ride: Ride, move: Move) -> Text {
  match move {
    :chat(_) => "Loyalty +{chat_warmth}, and perhaps gossip"
    :confide(_, owner) if owner == you => "Loyalty +{confiding_warmth}, but then they know"
    :confide(_, owner) => "Loyalty +{gossip_warmth}, and a hold over {ride.seating[owner].called}"
    :cover(_) => "Loyalty +{cover_warmth}, grudges at them −{cover_relief}"
    :ask(seat, :open_window) => "Smell −{fresh_air} {deck_of(seat).name}.{draft(ride, seat)}"
    :ask(_, :back_me) => "Whoever they have a hold over will fear crossing you"
    :ask(_, :hush) => "No more whispers from them tonight"
    :ask(_, :forgive(_)) => "They drop that grudge"
    :face_conductor | :drive_on => ""
  }
}

fn draft(ride: Ride, seat: Seat) -> Text {
  behind = seat_behind(seat) else return ""
  if behind == you { "" } else { " {ride.seating[behind].called} will resent the draft" }
}

fn excuse(refusal: Refusal) -> Text {
  match refusal {
    :already_chatted => "Wait for the next stop"
    :had_last_chat => "That was your last chat"
    :secret_unknown => "Learn their secret first"
    :secret_is_out => "Too late: the secret is out"
    :already_knows => "They already know"
    :already_covered => "It only works once"
    :not_loyal_enough => "Needs loyalty {favor_needs}"
    :window_is_open => "One is open on this deck"
    :already_backing => "They already do"
    :already_hushed => "They've already promised"
    :no_whispers_left => "Nobody whispers after the last leg"
    :not_now | :no_moves_left | :not_a_passenger | :no_grudge | :not_a_talker => "Not just now"
  }
}
