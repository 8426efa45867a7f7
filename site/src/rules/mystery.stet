// Nights that are dealt at random. A seed always deals the same night.
import random { Rng }
import ./cast { Person }
import ./night { History, Night, leg_count }
import ./planner { plan }
import ./ride { Ride }
import ./seats { Seat, passengers, seat_count, you }

// Each kind of dealt bus keeps its honors under its title.
pub table DealtBus | title: Str           | premise: Str {
  mystery          | "The Mystery Bus"    | "New seats, new grudges, and a different night every time."
  whispering       | "The Whispering Bus" | "A different night every time, and word gets around."
}

// A night that the planner wins in fewer moves than this is too dull to offer.
const fewest_moves = 7

const regulars: List<Person> = [:mina, :otto, :priya]
const occasionals: List<Person> = [:bruno, :edith, :tall, :lena, :yusuf]
const ripenings: List<[Int; leg_count]> = [[2, 3, 4, 6], [2, 3, 5, 6], [2, 4, 5, 6], [3, 4, 5, 6]]

pub fn deal(seed: Int, bus: DealtBus = :mystery) -> Night {
  var rng = random.new(seed)
  seating = deal_seats(edit rng)
  people = passengers.map(seat => seating[seat])
  history = deal_history(people, edit rng)
  ripeness = ripenings[rng.below(ripenings.size)]
  talker_count = if bus == :whispering { rng.between(2, 3) } else { 0 }
  talkers = rng.sample(people, talker_count)
  Night { title: bus.title, premise: bus.premise, seating, ripeness, history, talkers }
}

pub fn is_offered(seed: Int, bus: DealtBus) -> Bool {
  night = deal(seed, bus: bus)
  (bus == :mystery or opens_with_a_whisper(night)) and is_fair(night)
}

// Whether a night takes some thought, and can end in a silent arrival.
fn is_fair(night: Night) -> Bool {
  moves = plan(Ride(night)) else return false
  Ride(night).after(moves)?.ending() == :silent_arrival
    and moves.count(move => move.partner() is not none) >= fewest_moves
}

// Whether somebody would whisper after the first stop, with no moves made. A secret may be exposed
// there, so the stop is played through.
fn opens_with_a_whisper(night: Night) -> Bool {
  ride = Ride(night).after([:face_conductor, :drive_on]) else return false
  not ride.whispers.is_empty()
}

// Priya's secret is about her sister in row two, so that's where Anjali sits.
fn deal_seats(edit rng: Rng) -> [Person; seat_count] {
  sister: Seat = if rng.chance(0.5) { 1 } else { 5 }
  var others = regulars + rng.sample(occasionals, 3)
  rng.shuffle(edit others)

  var seating = [Person.you; seat_count]
  seating[sister] = :anjali
  for at, seat in passengers.filter(seat => seat != sister) { seating[seat] = others[at] }
  seating
}

// Each deal has a feud that's about to boil over, a friendship that's wearing thin and a grudge
// with nothing behind it, among some idle knowledge and plain friendships.
fn deal_history(people: [Person], edit rng: Rng) -> List<History> {
  pairs = people.flat_map(a => people.filter(b => b != a).map(b => (a, b)))
  var history = List<History>()
  for at, (a, b) in rng.sample(pairs, 10) {
    grudge = History.resents(a, b, rng.between(1, 2))
    history.append(match at {
      0 => [:knows(a, b), grudge]
      1 => [:knows(a, b), grudge, :friends(a, b, 2)]
      2 => [grudge]
      3..=4 => [:friends(a, b, 2)]
      else => [:knows(a, b)]
    })
  }

  history
}
