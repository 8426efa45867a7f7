// The names of stops, people and things, for any sentence to use.
import ../rules/cast { Person }
import ../rules/night { leg_count }
import ../rules/ride { Ride }
import ../rules/seats { Seat }
import ../rules/secret { secret_of }
import ./voices { telling_of }

// Each leg ends at one of these.
pub const stops: [Str; leg_count] = ["Gasworks", "Owl Bridge", "Nether Wallop", "Terminus"]

// A person's name for the middle of a sentence.
pub fn name_of(person: Person) -> Str {
  if person == :you { "you" } else { person.called }
}

// What someone is carrying ("the kitten"), if you know.
pub fn item_of(ride: Ride, seat: Seat) -> Str? { telling_of(try secret_of(ride, seat)).item }

// "Ann", "Ann and Bob", or "Ann, Bob and Cat".
pub fn listed(names: [Str]) -> Text {
  last = names.last() else return ""
  if names.size == 1 { last } else { "{names[..names.size - 1].join(", ")} and {last}" }
}

expect listed([]) == "" and listed(["A"]) == "A" and listed(["A", "B"]) == "A and B"
