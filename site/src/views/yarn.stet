// The threads of the web. Each runs from someone who knows a secret to its owner.
import math { tau }
import ../art/coach { window_left, window_top, window_width }
import ../rules/insight { Thread }
import ../rules/seats { Seat, deck_of, row_of }

data Point { x: Int, y: Int }

pub view Yarn(thread: Thread, is_faint: Bool) {
  live from = pin(thread.speaker, thread.owner)
  live to = pin(thread.owner, thread.speaker)
  live bend = bend_between(@from, @to, thread.speaker < thread.owner)
  live curve = "M{@from.x} {@from.y}Q{@bend.x} {@bend.y} {@to.x} {@to.y}"
  live heading = F64(@to.y - @bend.y).atan2(F64(@to.x - @bend.x)) * 360.0 / tau

  <g
    class="yarn {thread.reason.name}"
    class.faint={is_faint}
    data-ends="{thread.speaker}>{thread.owner}"
  >
    <path class="outline" d={@curve}/>
    <path class="wool" d={@curve}/>
    <circle class="knot" cx={@from.x} cy={@from.y} r="5"/>
    <path
      class="knot"
      transform="translate({@to.x} {@to.y}) rotate({@heading.to_fixed(0)})"
      d="M6 0l-15-7v14z"
    />
  </g>
}

// Two people may each know the other's secret, so the two directions hang differently.
fn bend_between(from: Point, to: Point, is_outward: Bool) -> Point {
  middle = Point { x: (from.x + to.x) / 2, y: (from.y + to.y) / 2 }
  if from.x == to.x {
    return Point { ..middle, x: middle.x + (if is_outward { -24 } else { 24 }) }
  }

  Point { ..middle, y: middle.y + (if is_outward { 14 } else { 48 }) }
}

// Where a thread is tied at one seat. That's on the side toward the other seat, clear of the face,
// and a little further along for each row between them, so that threads don't share a knot.
fn pin(seat: Seat, other: Seat) -> Point {
  rows = (row_of(other) - row_of(seat)).abs()
  side = if row_of(other) > row_of(seat) { 1 } else { -1 }
  (across, down) = if deck_of(seat) == deck_of(other) {
    if rows == 1 { (54, 74) } else { (44, 80 + 16 * rows) }
  } else if deck_of(seat) == :upstairs {
    (if rows == 0 { 46 } else { 82 - 10 * rows }, 146)
  } else {
    (46 + 8 * rows, 20 + 16 * rows)
  }

  Point { x: window_left(seat) + window_width / 2 + side * across, y: window_top(seat) + down }
}
