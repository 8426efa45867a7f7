// One night's ride: the moves that you make between stops, and what happens as the bus drives on.
import ./cast { Person }
import ./night { Leg, Night, leg_count }
import ./promises
import ./seats {
  Deck, Seat, deck_of, everyone, is_in_earshot, passengers, seat_behind, seat_count, steps_between,
  you,
}
import json { Json }
import ./web { Accusation, Web, bitterness }

part whispers, proofs/ride

pub const moves_per_leg = 3

// The loyalty that each kind of move earns, and what a favor needs and uses up.
pub const chat_warmth = 1
pub const gossip_warmth = 1
pub const confiding_warmth = 2
pub const cover_warmth = 2
pub const favor_needs = 2
pub const favor_costs = 1

// How much covering for someone takes off each grudge against them.
pub const cover_relief = 2

// An open window takes this off the smell on its deck, and its draft is resented as much.
pub const fresh_air = 2

// Anyone who smells this much works out what it is.
pub const telltale_smell = 3

pub type Favor = open_window | back_me | forgive(Seat) | hush
pub Favor is Json

// To confide is to tell the first seat the secret of the second, which may be yours.
pub type Move =
  | chat(Seat)
  | confide(Seat, Seat)
  | cover(Seat)
  | ask(Seat, Favor)
  | face_conductor
  | drive_on

pub Move is Json

// Something that came of a move.
pub type Event = gossiped(teller: Seat, owner: Seat) | confessed(Seat) | sniffed(Seat)

// While the bus is stopped, it holds what was said to the conductor there.
pub type Phase = rolling | stopped(List<Accusation>)
pub type Ending = silent_arrival | awkward_arrival | picnic

pub type Refusal =
  | not_now
  | no_moves_left
  | not_a_passenger
  | already_chatted
  | had_last_chat
  | secret_unknown
  | secret_is_out
  | already_knows
  | already_covered
  | not_loyal_enough
  | window_is_open
  | already_backing
  | no_grudge
  | not_a_talker
  | already_hushed
  | no_whispers_left

// What has passed between you and one passenger.
pub data Acquaintance {
  has_met: Bool = false,
  has_chatted: Bool = false,
  is_covered: Bool = false,
  is_hushed: Bool = false,
}

pub type Ride {
  pub readonly seating: [Person; seat_count],
  pub readonly ripeness: [Int; leg_count],
  pub readonly talkers: List<Seat>,
  pub readonly web: Web,
  pub readonly leg: Leg = 0,
  pub readonly moves_left: Int = moves_per_leg,
  pub readonly phase: Phase = :rolling,
  pub readonly open_windows: List<Seat> = [],
  pub readonly acquaintances: [Acquaintance; seat_count] = [Acquaintance {}; seat_count],
  pub readonly whispers: List<Whisper> = [],
}
  claim 0 <= @moves_left <= moves_per_leg
  // A secret is worth what its owner's card says.
  claim every seat: Seat { @web.shame(seat) == @seating[seat].shame }
  // Until you're exposed, you meet the condition of the claims about you in `Web.inspect`.
  claim @web.is_exposed(you) or @web.are_you_polite()
  // What the stop shows was really said.
  claim if @phase is :stopped(chain) {
    every said in chain { @web.is_exposed(said.owner) }
  }
  // A strong enough smell always gives the durian away.
  claim every seat: Seat { @web.smell(seat) < telltale_smell or @web.knows(seat, you) }
  // Each whisper that's on record went from a talker to the next seat, and never to you.
  claim every whisper in @whispers {
    whisper.after_leg < @leg
      and @talkers.has(whisper.teller)
      and promises.are_neighbors(whisper.teller, whisper.listener)
      and whisper.listener != you
  }
  // Nobody changes seats, and the smell keeps up with the ripening and the windows.
  claim every pub method {
    @seating == old @seating
      and @ripeness == old @ripeness
      and @talkers == old @talkers
      and (promises.smells_right(self) or not promises.smells_right(old self))
  }
  // These hold for any way to edit a ride that's added later: nobody forgets a secret, a passenger
  // learns one only if you knew it or a talker in the next seat did, and you learn one only at the
  // cost of a move.
  claim every pub method {
    every who: Seat {
      every owner: Seat {
        if old @web.knows(who, owner) {
          @web.knows(who, owner)
        } else if @web.knows(who, owner) {
          if who == you {
            @moves_left < old @moves_left
          } else {
            old @web.knows(you, owner) or promises.sits_by_a_talker_who_knows(old self, who, owner)
          }
        }
      }
    }
  }

pub fn Ride.new(night: Night) -> Ride {
  claim result.seating == night.seating and result.ripeness == night.ripeness
  claim promises.smells_right(result)
  claim result.whispers.is_empty() and every seat: Seat {
    result.talkers.has(seat) == (seat != you and night.talkers.has(night.seating[seat]))
  }

  // At the start, people know what the night's history says, and what they can smell.
  claim every who: Seat {
    every owner: Seat {
      result.web.knows(who, owner)
        == (who == owner
          or night.is_told_in(night.history, who, owner)
          or (owner == you and result.web.smell(who) >= telltale_smell))
    }
  }

  var web = night.first_web()

  // You're too polite to tell on anyone out of mere bitterness.
  for seat in passengers { web.change_loyalty(you, seat, bitterness) }
  talkers = passengers.filter(seat => night.talkers.has(night.seating[seat]))
  var ride = Ride { seating: night.seating, ripeness: night.ripeness, talkers, web }
  _ = ride.spread_smell()
  ride
}

pub fn Ride.ending(self) -> Ending? {
  // The durian is found exactly when somebody tells on you, and a silent arrival is really silent.
  claim (result == :picnic) == @web.is_exposed(you)
  claim (result is none)
    == (not @web.is_exposed(you) and (@phase is :rolling or @leg < leg_count - 1))
  claim if result == :awkward_arrival { not @web.accusations.is_empty() }
  claim if result == :silent_arrival { @web.accusations.is_empty() and @leg == leg_count - 1 }

  if @web.is_exposed(you) { return :picnic }
  if @phase is :rolling or @leg < leg_count - 1 { return none }
  if @web.accusations.is_empty() { :silent_arrival } else { :awkward_arrival }
}

pub fn Ride.is_aired(self, deck: Deck) -> Bool { @open_windows.any(seat => deck_of(seat) == deck) }

// How much of the durian would reach a seat on some leg, with the windows as they are now.
pub fn Ride.smell_on(self, leg: Leg, seat: Seat) -> web.Points {
  claim result == promises.smell_at(self, leg, seat)

  draft = if @is_aired(deck_of(seat)) { fresh_air } else { 0 }
  max(0, @ripeness[leg] - steps_between(seat, you) + @seating[seat].nose - draft)
}

// Why a move can't be made now, or none if it can.
pub fn Ride.refusal(self, move: Move) -> Refusal? {
  claim (result is none) == promises.is_allowed(self, move)
  claim if result is some(reason) { promises.is_the_reason(self, move, reason) }

  if @ending() is not none or (move is :drive_on) == (@phase is :rolling) { return :not_now }
  seat = try move.partner()
  if seat == you { return :not_a_passenger }
  if @objection(move) is some(objection) { return objection }
  if @moves_left == 0 { :no_moves_left } else { none }
}

// The passenger that a move is made with.
pub fn Move.partner(self) -> Seat? {
  match self {
    :chat(seat) | :confide(seat, _) | :cover(seat) | :ask(seat, _) => seat
    :face_conductor | :drive_on => none
  }
}

fn Ride.objection(self, move: Move) -> Refusal? {
  match move {
    :chat(seat) if @acquaintances[seat].has_chatted => if @leg < leg_count - 1 {
      :already_chatted
    } else {
      :had_last_chat
    }
    :confide(_, owner) | :cover(owner) if @web.is_exposed(owner) => :secret_is_out
    :confide(_, owner) | :cover(owner) if not @web.knows(you, owner) => :secret_unknown
    :confide(seat, owner) if @web.knows(seat, owner) => :already_knows
    :cover(seat) if @acquaintances[seat].is_covered => :already_covered
    :ask(seat, :open_window) if @is_aired(deck_of(seat)) => :window_is_open
    :ask(seat, :back_me) if @web.tie(seat, you).backs => :already_backing
    :ask(seat, :forgive(other)) if @web.tie(seat, other).grudge == 0 => :no_grudge
    :ask(seat, :hush) if not @talkers.has(seat) => :not_a_talker
    :ask(seat, :hush) if @acquaintances[seat].is_hushed => :already_hushed
    :ask(_, :hush) if @leg == leg_count - 1 => :no_whispers_left
    :ask(seat, _) if @web.tie(seat, you).loyalty < favor_needs => :not_loyal_enough
    else => none
  }
}

// Makes a move, and returns what came of it.
pub fn Ride.play(edit self, move: Move) -> List<Event> {
  claim fails == (old @refusal(move) is not none)
  claim if fails { identical(self, old self) }
  claim if succeeds { promises.keeps_the_books(old self, self, move) }

  // Secrets come out only in front of the conductor, and no move hides one again.
  claim @web.accusations.starts_with(old @web.accusations)
  claim if move is not :face_conductor { @web.accusations == old @web.accusations }

  // Knowledge never comes from nowhere, and nobody passes on what they haven't learned.
  claim if succeeds {
    every who: Seat {
      every owner: Seat {
        @web.knows(who, owner)
          == (old @web.knows(who, owner)
            or promises.teaches(old self, self, move, result, who, owner))
      }
    }
  }

  claim if succeeds {
    every event in result { promises.has_grounds(old self, self, move, event) }
  }

  claim if succeeds and move is :confide(_, owner) { old @web.knows(you, owner) }

  // The record of whispers grows only as the bus drives on, and by just those that were due.
  claim @whispers
    == (if succeeds and move is :drive_on {
      old @whispers + old @next_whispers()
    } else {
      old @whispers
    })

  // You're told whatever there is to tell.
  claim if succeeds and move is :chat(seat) {
    (every owner: Seat { not promises.has_gossip(old self, seat, owner) })
      or result.first() is some(:gossiped(_, _))
  }

  claim if succeeds and move.partner() is some(seat) {
    @web.tie(seat, you).loyalty < @seating[seat].reserve
      or @web.knows(you, seat)
      or @web.is_exposed(seat)
  }

  // Facing the conductor is one whole inspection, and the stop shows just what was said in it.
  claim if succeeds and @phase is :stopped(chain) {
    @web.accusations == old @web.accusations + chain
      and @web.is_quiet()
      and @web.has_only_soured(old @web)
  }

  claim if succeeds and @phase is :stopped(chain) {
    @web.bears_the_grudges_of(old @web, chain) and old @web.weighs_each_link(chain)
  }

  claim if succeeds and @phase is :stopped(chain) {
    chain.is_empty() == old @web.is_quiet()
      and @web.bears_out_warnings(old @web, chain)
      and @web.has_minded_your_manners(chain)
      and (@web.is_exposed(you) or @web.has_embittered_only_the_exposed(old @web))
  }

  // A move does to everyone's feelings just what it promises.
  claim if succeeds and move is not :face_conductor {
    promises.feels_as_promised(old @web, @web, move)
  }

  if @refusal(move) is some(refusal) { fail refusal }
  var events = List<Event>()
  match move {
    :chat(seat) => events = @chat(seat)
    :confide(seat, owner) => @confide(seat, owner)
    :cover(seat) => @cover(seat)
    :ask(seat, favor) => @ask(seat, favor)
    :face_conductor => @phase = :stopped(@web.inspect())
    :drive_on => events = @drive_on()
  }

  seat = move.partner() else return events
  @moves_left -= 1
  @acquaintances[seat].has_met = true
  if @would_confess(seat) {
    @web.share(seat, you, seat)
    events.push(:confessed(seat))
  }

  events
}

fn Ride.would_confess(self, seat: Seat) -> Bool {
  not @web.knows(you, seat)
    and not @web.is_exposed(seat)
    and @web.tie(seat, you).loyalty >= @seating[seat].reserve
}

// In a chat, people let slip one secret that's new to you, but never a friend's.
fn Ride.chat(edit self, seat: Seat) -> List<Event> {
  proved require seat != you
  claim promises.feels_as_promised(old @web, @web, :chat(seat))
  claim identical(self, Ride { ..old self, web: @web, acquaintances: @acquaintances })
  claim every other: Seat {
    @web.smell(other) == old @web.smell(other)
      and @acquaintances[other] == Acquaintance {
        ..old @acquaintances[other],
        has_chatted: other == seat or old @acquaintances[other].has_chatted,
      }
  }

  @acquaintances[seat].has_chatted = true
  @web.change_loyalty(seat, you, chat_warmth)
  for owner in passengers {
    if @web.could_tell_on(seat, owner)
        and @web.tie(seat, owner).loyalty == 0
        and not @web.knows(you, owner) {
      @web.share(seat, you, owner)
      return [:gossiped(seat, owner)]
    }
  }

  []
}

fn Ride.confide(edit self, seat: Seat, owner: Seat) {
  proved require @web.knows(you, owner)

  @web.share(you, seat, owner)
  @web.change_loyalty(seat, you, if owner == you { confiding_warmth } else { gossip_warmth })
}

fn Ride.cover(edit self, seat: Seat) {
  proved require seat != you and not @web.is_exposed(you)
  claim promises.feels_as_promised(old @web, @web, :cover(seat))
  claim identical(self, Ride { ..old self, web: @web, acquaintances: @acquaintances })
  claim every other: Seat {
    @web.smell(other) == old @web.smell(other)
      and @acquaintances[other] == Acquaintance {
        ..old @acquaintances[other],
        is_covered: other == seat or old @acquaintances[other].is_covered,
      }
  }

  claim promises.only_smell_teaches(old @web, @web)

  @acquaintances[seat].is_covered = true
  @web.change_loyalty(seat, you, cover_warmth)
  for other in passengers { @web.change_grudge(other, seat, -cover_relief) }
}

fn Ride.ask(edit self, seat: Seat, favor: Favor) {
  proved require seat != you and @web.tie(seat, you).loyalty >= favor_costs
  claim promises.feels_as_promised(old @web, @web, :ask(seat, favor))
  claim identical(self, Ride {
    ..old self,
    web: @web,
    open_windows: @open_windows,
    acquaintances: @acquaintances,
  })

  claim every other: Seat {
    @acquaintances[other] == Acquaintance {
      ..old @acquaintances[other],
      is_hushed: (other == seat and favor is :hush) or old @acquaintances[other].is_hushed,
    }
  }

  claim if promises.smells_right(old self) { promises.smells_right(self) }
  claim promises.only_smell_teaches(old @web, @web)

  @web.change_loyalty(seat, you, -favor_costs)
  match favor {
    :back_me => @web.back(seat, you)
    :hush => @acquaintances[seat].is_hushed = true
    :forgive(other) => @web.change_grudge(seat, other, -@web.tie(seat, other).grudge)
    :open_window => {
      @open_windows.push(seat)
      if seat_behind(seat) is some(behind) and behind != you {
        @web.change_grudge(behind, seat, fresh_air)
      }

      _ = @spread_smell()
    }
  }
}

// The talkers whisper. Then the durian is riper, and every passenger's grudges are one worse.
fn Ride.drive_on(edit self) -> List<Event> {
  proved require not @web.is_exposed(you) and @leg < leg_count - 1
  claim promises.feels_as_promised(old @web, @web, :drive_on)
  claim promises.keeps_the_books(old self, self, :drive_on)
  claim if promises.smells_right(old self) { promises.smells_right(self) }
  claim promises.only_whispers_and_smell_teach(old self, @web)
  claim promises.are_sniffs(old @web, @web, result)
  claim @whispers == old @whispers + old @next_whispers()

  // The whispers are all settled before any is heard, so a secret moves only one seat on each leg.
  due = @next_whispers()
  hear(edit @web, due)
  spec whispered = @web
  proof what_is_due_is_heard(old self, whispered, due)
  @leg += 1
  @whispers.append(due)
  @phase = :rolling
  @moves_left = moves_per_leg
  for at, seat in passengers {
    // Your seat is skipped, which changes nothing since you have no grudges.
    invariant has_festered_up_to(whispered, @web, passengers.get(at) else seat_count, 0)

    @acquaintances[seat].has_chatted = false
    for done, other in everyone {
      invariant has_festered_up_to(whispered, @web, seat, done)

      if @web.tie(seat, other).grudge > 0 { @web.change_grudge(seat, other, 1) }
    }
  }

  @spread_smell()
}

fn Ride.spread_smell(edit self) -> List<Event> {
  claim identical(self, Ride { ..old self, web: @web })
  claim if old @web.smell(you) == 0 { promises.smells_right(self) }
  claim promises.only_smell_teaches(old @web, @web)
  claim promises.are_sniffs(old @web, @web, result)

  var events = List<Event>()
  for at, seat in passengers {
    invariant promises.only_smell_teaches(old @web, @web)
      and promises.are_sniffs(old @web, @web, events)
    invariant every later in passengers[at..] {
      @web.knows(later, you) == old @web.knows(later, you) and not events.has(:sniffed(later))
    }

    smell = @smell_on(@leg, seat)
    @web.set_smell(seat, smell)
    if smell >= telltale_smell and not @web.knows(seat, you) {
      @web.notice(seat, you)
      events.push(:sniffed(seat))
    }
  }

  events
}

// Every move that could be made with a passenger, whether or not it's allowed just now.
pub fn moves_with(seat: Seat) -> List<Move> {
  var moves: List<Move> = [
    :chat(seat),
    :cover(seat),
    :ask(seat, :open_window),
    :ask(seat, :back_me),
    :ask(seat, :hush),
  ]
  for other in everyone {
    moves.push(:confide(seat, other))
    moves.push(:ask(seat, :forgive(other)))
  }

  moves
}

pub fn Ride.allowed_moves(self) -> List<Move> {
  moves = passengers.flat_map(moves_with) + [Move.face_conductor, Move.drive_on]
  moves.filter(move => @refusal(move) is none)
}

// The ride as it stands after these moves, or none if one of them isn't allowed.
pub fn Ride.after(take self, moves: [Move]) -> Ride? {
  for move in moves {
    _ = @play(move) catch _ { return none }
  }

  self
}
