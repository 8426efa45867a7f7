// The Last Bus Home, for the tests of what's said on it.
import ../rules/night { History, Night }
import ../rules/ride { Move }
import ../rules/seats { Seat }
import ../rules/timetable { nights }
import ../story/playthrough { replay }

pub const anjali: Seat = 1
pub const mina: Seat = 2
pub const otto: Seat = 5
pub const priya: Seat = 7

// The first night's passengers, with no smell and another history.
pub fn odorless(history: [History]) -> Night { Night { ..nights[0], ripeness: [0; 4], history } }

// The lines for the last of these moves.
pub fn heard(moves: [Move], night: Night = nights[0]) -> List<Text> {
  replay(night, moves).lines.map(line => "{line.speaker?.called else "-"}: {line.text}")
}
