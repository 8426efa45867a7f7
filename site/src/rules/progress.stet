// What's kept in the browser: the night that you're on, your moves so far, and how nights ended.
import json { Json }
import ./mystery { DealtBus }
import ./night { Night }
import ./ride { Move, Ride }
import ./timetable { nights }

pub type Route = timetabled(Int) | mystery(seed: Int) | whispering(seed: Int)
pub Route is Json

pub data Honors { has_arrived: Bool = false, was_silent: Bool = false, biggest_picnic: Int = 0 }
pub Honors is Json

pub fn Honors.includes(self, other: Honors) -> Bool {
  (@has_arrived or not other.has_arrived)
    and (@was_silent or not other.was_silent)
    and @biggest_picnic >= other.biggest_picnic
}

// Honors are kept under each night's title. What was read from a damaged save counts as salvaged
// until you change the ride.
pub type Progress {
  pub readonly route: Route = :timetabled(0),
  pub readonly moves: List<Move> = [],
  honors: Map<Text, Honors> = Map(),
  pub readonly is_salvaged: Bool = false,
}
  // An honor is never lost, whether you move, undo, rewind or change buses.
  claim every pub method {
    every title, was in old @honors { @honors.get(title) is some(now) and now.includes(was) }
  }

pub Progress is Json { skip is_salvaged }

pub fn Progress.new(route: Route = :timetabled(0), moves: [Move] = []) -> Progress {
  Progress { route, moves }
}

// A night's honors may have been found more than once.
pub fn Progress.salvaged(route: Route, moves: [Move], found: [(Text, Honors)]) -> Progress {
  // No honor that was found is lost.
  claim every night in found { result.honors_for(night.0).includes(night.1) }

  var progress = Progress(route: route, moves: moves)
  _ = progress.resume()
  for (title, honors) in found {
    edit kept = progress.honors.get_or_insert(title, honors)
    kept.has_arrived = kept.has_arrived or honors.has_arrived
    kept.was_silent = kept.was_silent or honors.was_silent
    kept.biggest_picnic = max(kept.biggest_picnic, honors.biggest_picnic)
  }

  progress.is_salvaged = true
  progress
}

// A saved route may name a night that this version of the page doesn't have.
pub fn Route.exists(self) -> Bool {
  if self is :timetabled(number) { 0 <= number < nights.size } else { true }
}

pub fn Route.night(self) -> Night {
  match self {
    :timetabled(number) => nights.get(number) else nights[0]
    :mystery(seed) => mystery.deal(seed)
    :whispering(seed) => mystery.deal(seed, bus: :whispering)
  }
}

// The next night on the timetable, if there is one.
pub fn Route.next(self) -> Route? {
  :timetabled(number) = self else return none
  if 0 <= number < nights.size - 1 { :timetabled(number + 1) } else { none }
}

// The bus to deal when there isn't. The timetable ends with talkers, and leads on to more.
pub fn Route.next_dealt(self) -> DealtBus {
  if self is :mystery(_) { :mystery } else { :whispering }
}

pub fn dealt_route(bus: DealtBus, seed: Int) -> Route {
  match bus {
    :mystery => :mystery(seed)
    :whispering => :whispering(seed)
  }
}

pub fn Progress.honors_for(self, title: Str) -> Honors { @honors.get(title) else Honors {} }

pub fn Progress.board(edit self, route: Route) {
  @route = route
  @moves = []
  @is_salvaged = false
}

// Plays the saved moves, and drops the rest at any that the rules don't allow. Each change to
// a ride begins with this.
fn Progress.resume(edit self) -> Ride {
  @is_salvaged = false
  var ride = Ride(@route.night())
  for at in 0..@moves.size {
    _ = ride.play(@moves[at]) catch _ {
      @moves.truncate(at)
      break
    }
  }

  ride
}

// A move that isn't allowed does nothing.
pub fn Progress.play(edit self, move: Move) {
  var ride = @resume()
  _ = ride.play(move) catch _ { return }
  @moves.push(move)
  ending = ride.ending() else return
  edit honors = @honors.get_or_insert(@route.night().title, Honors {})
  if ending == :picnic {
    honors.biggest_picnic = max(honors.biggest_picnic, ride.web.accusations.size)
  } else {
    honors.has_arrived = true
    if ending == :silent_arrival { honors.was_silent = true }
  }
}

pub fn Progress.undo(edit self) {
  _ = @resume()
  _ = @moves.pop()
}

// Goes back to the start of the latest leg, with all of its moves to make again.
pub fn Progress.rewind(edit self) {
  _ = @resume()
  departure = @moves.find_last_where(move => move is :drive_on) else -1
  @moves.truncate(departure + 1)
}
