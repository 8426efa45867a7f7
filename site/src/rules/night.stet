// How a ride begins: who sits where, what there is between them, and how ripe the durian is.
import ./cast { Person }
import ./seats { Seat, everyone, seat_count, you }
import ./web { Web }

pub const leg_count = 4
pub type Leg = Int where 0 <= it < leg_count

// The first person knows the second's secret, resents them, or is their friend. Only friendship
// goes both ways.
pub type History =
  | knows(Person, Person)
  | resents(Person, Person, Int)
  | friends(Person, Person, Int)

// You board with no feelings about anyone, which is why you never speak first.
table is_neutral(fact: History) -> Bool {
  :resents(:you, _, _) or :friends(:you, _, _) or :friends(_, :you, _) => false
  _ => true
}

pub data Night {
  title: Text,
  premise: Text,
  seating: [Person; seat_count],
  ripeness: [Int; leg_count],
  history: List<History>,
  talkers: List<Person> = [],
} where seating[you] == :you and has_no_twins(seating) and history.all(is_neutral)

fn has_no_twins(seating: [Person; seat_count]) -> Bool {
  everyone.all(a => everyone.all(b => a == b or seating[a] != seating[b]))
}

pub fn Night.seat_of(self, person: Person) -> Seat {
  claim @seating[result] == person

  everyone.first_where(seat => @seating[seat] == person) else panic("{person.name} isn't aboard")
}

pub fn Night.first_web(self) -> Web {
  claim result.accusations.is_empty()
  claim every seat: Seat {
    result.shame(seat) == @seating[seat].shame and result.smell(seat) == 0
  }

  claim every other: Seat {
    result.tie(you, other).grudge == 0 and result.tie(you, other).loyalty == 0
  }

  // People board knowing just what the night's history says that they do.
  claim every who: Seat {
    every owner: Seat {
      result.knows(who, owner) == (who == owner or @is_told_in(@history, who, owner))
    }
  }

  var shames: [web.Points; seat_count] = [0; seat_count]
  for seat in everyone { shames[seat] = @seating[seat].shame }

  var first = Web(shames)
  for at, fact in @history {
    invariant every who: Seat {
      every owner: Seat {
        first.knows(who, owner) == (who == owner or @is_told_in(@history[..at], who, owner))
      }
    }

    match fact {
      :knows(who, owner) => first.notice(@seat_of(who), @seat_of(owner))
      :resents(who, other, amount) => first.change_grudge(@seat_of(who), @seat_of(other), amount)
      :friends(a, b, amount) => {
        first.change_loyalty(@seat_of(a), @seat_of(b), amount)
        first.change_loyalty(@seat_of(b), @seat_of(a), amount)
      }
    }
  }

  first
}

pub spec fn Night.is_told_in(self, history: [History], who: Seat, owner: Seat) -> Bool {
  history.has(:knows(@seating[who], @seating[owner]))
}
