// The bus is a double-decker with four rows on each deck. Nobody changes places, so a seat also
// stands for whoever sits in it, and for that person's secret.

pub const seat_count = 8
pub const rows_per_deck = 4

// Seats 0 to 3 are upstairs and 4 to 7 are downstairs, each from the front to the back.
pub type Seat = Int where 0 <= it < seat_count
pub type Deck = upstairs | downstairs

pub const you: Seat = 6
pub const everyone: List<Seat> = [0, 1, 2, 3, 4, 5, 6, 7]
pub const passengers: List<Seat> = [0, 1, 2, 3, 4, 5, 7]

pub fn deck_of(seat: Seat) -> Deck {
  if seat < rows_per_deck { :upstairs } else { :downstairs }
}

// Rows are counted from 1, as they are on a ticket.
pub fn row_of(seat: Seat) -> Int { seat % rows_per_deck + 1 }

pub fn seat_behind(seat: Seat) -> Seat? {
  if row_of(seat) == rows_per_deck { return none }
  Seat.of(seat + 1)
}

// Each row is one step, and so is going from one deck to the other.
pub fn steps_between(a: Seat, b: Seat) -> Int {
  (row_of(a) - row_of(b)).abs() + (if deck_of(a) == deck_of(b) { 0 } else { 1 })
}

// A whisper reaches the passengers directly in front, behind, above and below, but never you.
pub fn is_in_earshot(teller: Seat, listener: Seat) -> Bool {
  listener != you and steps_between(teller, listener) == 1
}

expect everyone.filter(seat => is_in_earshot(1, seat)) == [0, 2, 5]
expect everyone.filter(seat => is_in_earshot(3, seat)) == [2, 7]
expect everyone.filter(seat => is_in_earshot(7, seat)) == [3]
expect everyone.map(seat => steps_between(seat, you)) == [3, 2, 1, 2, 2, 1, 0, 1]
expect seat_behind(2) == 3 and seat_behind(3) is none and seat_behind(7) is none
expect passengers == everyone.filter(seat => seat != you)
