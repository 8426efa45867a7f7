// Someone's scales as two rows of beads. They speak when the top row is the longer.
import ../rules/web { Scales }

const least_columns = 8

pub view Balance(scales: Scales) {
  live columns = max(least_columns, max(scales.annoyance, scales.loyalty + scales.fear))

  <svg
    class="balance"
    viewBox="0 0 {10 * @columns} 20"
    preserveAspectRatio="xMinYMid meet"
    aria-hidden="true"
  >
    for column in 0..@columns {
      <Bead
        column={column}
        row={0}
        kind={if column < scales.annoyance { "annoyance" } else { "unfilled" }}
      />
      <Bead column={column} row={1} kind={restraint_at(scales, column)}/>
    }
  </svg>
}

fn restraint_at(scales: Scales, column: Int) -> Literal {
  if column < scales.loyalty { return "loyalty" }
  if column < scales.loyalty + scales.fear { "fear" } else { "unfilled" }
}

// Each kind has its own shape, so that they can be told apart without their colors.
view Bead(column: Int, row: Int, kind: Literal) {
  <path class={kind} transform="translate({10 * column + 5} {10 * row + 5})" d={shape(kind)}/>
}

table shape(kind: Str) -> Str {
  "annoyance" => "M-4-4h8v8h-8z"
  "loyalty"   => "M0-4.2a4.2 4.2 0 1 0 .01 0z"
  "fear"      => "M0-4.8l4.8 4.8l-4.8 4.8l-4.8-4.8z"
  else        => "M0-1.2a1.2 1.2 0 1 0 .01 0z"
}
