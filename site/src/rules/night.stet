// How a ride begins: who sits where, what there is between them, and how ripe the durian is.
import ./cast { Person }
import ./seats { Seat, everyone, seat_count }
import ./web { Web }

pub const leg_count = 4
pub type Leg = Int where 0 <= it < leg_count

// The first person knows the second's secret, resents them, or is their friend. Only friendship
// goes both ways.
pub type History =
  | knows(Person, Person)
  | resents(Person, Person, Int)
  | friends(Person, Person, Int)

pub data Night {
  title: Text,
  premise: Text,
  seating: [Person; seat_count],
  ripeness: [Int; leg_count],
  history: List<History>,
}

pub fn Night.seat_of(self, person: Person) -> Seat {
  everyone.first_where(seat => @seating[seat] == person) else panic("{person.name} isn't aboard")
}

pub fn Night.first_web(self) -> Web {
  claim result.accusations.is_empty()

  var shames: [web.Points; seat_count] = [0; seat_count]
  for seat in everyone { shames[seat] = @seating[seat].shame }

  var first = Web(shames)
  for fact in @history {
    match fact {
      :knows(who, owner) => first.notice(@seat_of(who), @seat_of(owner))
      :resents(who, other, amount) => first.change_grudge(@seat_of(who), @seat_of(other), amount)
      :friends(a, b, amount) => {
        first.change_loyalty(@seat_of(a), @seat_of(b), amount)
        first.change_loyalty(@seat_of(b), @seat_of(a), amount)
      }
    }
  }

  first
}
