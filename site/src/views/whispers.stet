// A talker's mark, and the arrows that show who whispered to whom as the leg began.
import ../art/coach { window_left, window_top, window_width }
import ../rules/ride { Whisper }
import ../rules/seats { Seat, deck_of, passengers }

// A speech bubble, centered on the origin.
pub view TalkerMark(is_hushed: Bool) {
  <g class="talker-mark" class.hushed={is_hushed}>
    <path d="M-14-15h28q12 0 12 12v4q0 10-8 12l5 10l-16-10h-21q-12 0-12-12v-4q0-12 12-12z"/>
    <text y="5">"psst"</text>
    if is_hushed { <path class="strike" d="M-24 14L24-16"/> }
  </g>
}

pub view TalkerIcon(is_hushed: Bool) {
  <svg class="icon" viewBox="-30 -22 60 48" aria-hidden="true">
    <TalkerMark is_hushed={is_hushed}/>
  </svg>
}

// Several secrets share one arrow, so the arrows don't say how many there were.
pub view WhisperArrows(whispers: [Whisper]) {
  for teller in passengers {
    for listener in passengers {
      if whispers.any(it => it.teller == teller and it.listener == listener) {
        <Arrow teller={teller} listener={listener}/>
      }
    }
  }
}

view Arrow(teller: Seat, listener: Seat) {
  <g class="whisper-arrow" data-ends="{teller}>{listener}" transform={placing(teller, listener)}>
    <path d="M-24-8H6v-8L26 0L6 16V8H-24z"/>
    <path class="dots" d="M-15 0h.1M-5 0h.1M5 0h.1"/>
  </g>
}

// Each arrow bridges the gap between two windows. Two talkers may whisper to each other, so the two
// directions have their own places. Between decks, its head has to clear a phone's taller name
// plate.
fn placing(teller: Seat, listener: Seat) -> Text {
  is_outward = teller < listener
  if deck_of(teller) == deck_of(listener) {
    x = (window_left(teller) + window_width + window_left(listener)) / 2
    y = window_top(teller) + (if is_outward { 104 } else { 60 })
    return "translate({x} {y}) rotate({if is_outward { 0 } else { 180 }})"
  }

  x = window_left(teller) + (if is_outward { 72 } else { 110 })
  y = window_top(max(teller, listener)) + (if is_outward { 2 } else { 18 })
  "translate({x} {y}) rotate({if is_outward { 90 } else { 270 }})"
}
