// One seating for the tests that make up a night of their own.
import ../rules/cast { Person }
import ../rules/night { History, Night, leg_count }
import ../rules/ride { Ride }
import ../rules/seats { Seat }

pub const priya: Seat = 0
pub const anjali: Seat = 1
pub const mina: Seat = 2
pub const edith: Seat = 3
pub const yusuf: Seat = 4
pub const otto: Seat = 5
pub const bruno: Seat = 7

// The durian has no smell, unless it's given a ripeness.
pub fn made_up(
  history: [History],
  talkers: [Person] = [],
  ripeness: [Int; leg_count] = [0; leg_count],
) -> Ride {
  seating: [Person; 8] = [:priya, :anjali, :mina, :edith, :yusuf, :otto, :you, :bruno]
  Ride(Night { title: "", premise: "", seating, ripeness, history, talkers })
}
