// For the tests that search words for a secret that you shouldn't know yet.
import ../rules/cast { Person }
import ../rules/ride { Ride }
import ../rules/seats { passengers, you }

// Small talk may hint at a secret, but these words name it.
pub table giveaways(person: Person) -> List<Str> {
  :you    => ["durian"]
  :mina   => ["kitten", "livestock", "meow"]
  :otto   => ["ferry", "boats"]
  :priya  => ["disguise", "hiding from", "sister in row two", "own sister"]
  :anjali => ["teapot", "crockery"]
  :bruno  => ["sandwich"]
  :edith  => ["railway", "spy"]
  :tall   => ["children", "other child", "kevin"]
  :lena   => ["wedding", "cake", "bride"]
  :yusuf  => ["the bell", "bus's bell"]
}

// The passengers whose secrets you've learned, or have heard told to the conductor.
pub fn secrets_heard(ride: Ride) -> List<Person> {
  heard = passengers.filter(
    seat => ride.web.tie(you, seat).knows or ride.web.accusations.any(said => said.owner == seat)
  )
  Person.all.filter(person => heard.any(seat => ride.seating[seat] == person))
}
