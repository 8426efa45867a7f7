// What's kept in the browser: the night that you're on, your moves so far, and how nights ended.
import json { Json }
import ./mystery { DealtBus }
import ./night { Night }
import ./ride { Move, Ride }
import ./timetable { nights }

pub type Route = timetabled(Int) | mystery(seed: Int) | whispering(seed: Int)
pub Route is Json

pub const first_night: Route = :timetabled(0)

// A saved route may name a night that this version of the page doesn't have.
pub fn Route.exists(self) -> Bool {
  if self is :timetabled(number) { 0 <= number < nights.size } else { true }
}

pub fn Route.night(self) -> Night {
  match self {
    :timetabled(number) => nights.get(number) else nights[0]
    :mystery(seed) => mystery.deal(seed)
    :whispering(seed) => mystery.deal(seed, bus: :whispering)
  }
}

// The next night on the timetable, if there is one.
pub fn Route.next(self) -> Route? {
  :timetabled(number) = self else return none
  if 0 <= number < nights.size - 1 { :timetabled(number + 1) } else { none }
}

// The bus to deal when there isn't. The timetable ends with talkers, and leads on to more.
pub fn Route.next_dealt(self) -> DealtBus {
  if self is :mystery(_) { :mystery } else { :whispering }
}

pub fn dealt_route(bus: DealtBus, seed: Int) -> Route {
  match bus {
    :mystery => :mystery(seed)
    :whispering => :whispering(seed)
  }
}

pub data Honors { has_arrived: Bool = false, was_silent: Bool = false, biggest_picnic: Int = 0 }
pub Honors is Json

// This is for the claims, and is written apart from `Progress.award`, which they check.
pub fn Honors.includes(self, other: Honors) -> Bool {
  (@has_arrived or not other.has_arrived)
    and (@was_silent or not other.was_silent)
    and @biggest_picnic >= other.biggest_picnic
}

// The honors for how a ride has ended, or none if it hasn't.
fn honors_earned(ride: Ride) -> Honors? {
  match try ride.ending() {
    :picnic => Honors { biggest_picnic: ride.web.accusations.size }
    :awkward_arrival => Honors { has_arrived: true }
    :silent_arrival => Honors { has_arrived: true, was_silent: true }
  }
}

// Whether some or all of a save couldn't be read.
pub type Damage = partial | total

// The rules allow every one of the moves, since `read_save` lets in no others. Honors are kept
// under each night's title. Any damage to the save is remembered until you change the ride.
pub type Progress {
  pub readonly route: Route = first_night,
  pub readonly moves: List<Move> = [],
  honors: Map<Text, Honors> = Map(),
  pub readonly damage: Damage? = none,
}
  // An honor is never lost, whether you move, undo, rewind or change buses.
  claim every pub method {
    every title, was in old @honors { @honors.get(title) is some(now) and now.includes(was) }
  }

pub Progress is Json { skip damage }

pub fn Progress.new() -> Progress { Progress {} }

// What was found in a damaged save, in which a night's honors may come more than once.
pub fn Progress.salvaged(route: Route, moves: [Move], found: [(Text, Honors)]) -> Progress {
  // No honor that was found is lost.
  claim every night in found { result.honors_for(night.0).includes(night.1) }

  var progress = Progress { route, moves: until_refused(route.night(), moves), damage: :partial }
  for (title, honors) in found { progress.award(title, honors) }
  progress
}

// The moves that come before the first one that the rules don't allow.
fn until_refused(night: Night, moves: [Move]) -> List<Move> {
  var ride = Ride(night)
  for at, move in moves {
    _ = ride.play(move) catch _ { return moves[..at] }
  }

  moves
}

fn Progress.ride(self) -> Ride {
  Ride(@route.night()).after(@moves) else panic("a saved move isn't allowed")
}

pub fn Progress.honors_for(self, title: Str) -> Honors { @honors.get(title) else Honors {} }

// A night keeps the best of each honor.
fn Progress.award(edit self, title: Str, earned: Honors) {
  edit kept = @honors.get_or_insert(title, earned)
  kept.has_arrived = kept.has_arrived or earned.has_arrived
  kept.was_silent = kept.was_silent or earned.was_silent
  kept.biggest_picnic = max(kept.biggest_picnic, earned.biggest_picnic)
}

pub fn Progress.board(edit self, route: Route) {
  @route = route
  @moves = []
  @damage = none
}

pub fn Progress.play(edit self, move: Move) {
  // A move that's allowed is added to the ride, and one that isn't changes nothing at all.
  spec is_allowed = (old self).ride().refusal(move) is none
  claim if is_allowed { @moves == old @moves + [move] } else { identical(self, old self) }

  var ride = @ride()
  _ = ride.play(move) catch _ { return }
  @moves.push(move)
  @damage = none
  if honors_earned(ride) is some(earned) { @award(@route.night().title, earned) }
}

pub fn Progress.undo(edit self) {
  _ = @moves.pop()
  @damage = none
}

// Goes back to the start of the latest leg, with all of its moves to make again.
pub fn Progress.rewind(edit self) {
  departure = @moves.find_last_where(move => move is :drive_on) else -1
  @moves.truncate(departure + 1)
  @damage = none
}
