// The bus on the road, with a button over each seat.
import ./whispers { TalkerMark, WhisperArrows }
import ./yarn { Yarn }
import ../art/coach { window_height, window_left, window_top, window_width }
import ../art/figure { Conductor, Figure }
import ../art/props { Prop, spiky_oval }
import ../rules/insight { is_fuming }
import ../rules/ride { Ride }
import ../rules/secret { secret_of }
import ../rules/seats { Seat, deck_of, everyone, passengers, you }
import ../story/mood { mood_of }
import ../story/stances { stance, talk_of }
import ./balance { Balance }

pub view Bus(ride: Ride, chosen: Seat, on.choose: Seat) {
  <div class="bus">
    <svg
      viewBox="0 0 {coach.width} {coach.height}"
      role="img"
      aria-label="A double-decker bus at night"
    >
      <coach.Countryside/>
      <coach.Bodywork/>
      <g transform="translate(107 364)">
        <Conductor mood={if ride.leg < 2 { :calm } else { :queasy }}/>
      </g>
      for seat in everyone { <Pane ride={ride} seat={seat}/> }
      <WhisperArrows whispers={ride.latest_whispers()}/>
      for thread in insight.threads(ride) key (thread.speaker, thread.owner) {
        <Yarn
          thread={thread}
          is_faint={chosen != you and thread.speaker != chosen and thread.owner != chosen}
        />
      }
    </svg>
    for seat in everyone {
      <SeatButton ride={ride} seat={seat} is_chosen={seat == chosen} on.click={on.choose(seat)}/>
    }
  </div>
}

view Pane(ride: Ride, seat: Seat) {
  live smell = ride.web.smell(seat)

  <g class="pane" data-seat={seat} transform="translate({window_left(seat)} {window_top(seat)})">
    <rect class="light" width={window_width} height={window_height} rx="10"/>
    <rect
      class="haze"
      width={window_width}
      height={window_height}
      rx="10"
      opacity={min(0.8, 0.11 * F64(@smell))}
    />
    if ride.open_windows.has(seat) {
      <path class="opening" d="M2 2h174v26H2z"/>
      <path class="breeze" d="M14 10h50M40 20h60M112 12h50"/>
    }
    <path class="seat-back" d="M32 158V100q0-16 16-16h82q16 0 16 16v58z"/>
    for i in 0..@smell { <Wisp number={i}/> }
    <g transform="translate(89 66)">
      <Figure person={ride.seating[seat]} mood={mood_of(ride, seat)}/>
    </g>
    if secret_of(ride, seat) is some(secret) {
      <g transform="translate(143 127)"><g class="pop"><Prop secret={secret}/></g></g>
    }
    <rect class="frame" width={window_width} height={window_height} rx="10"/>
    if ride.web.is_exposed(seat) {
      <g class="stamp" transform="translate(60 134) rotate(-8)">
        <rect x="-52" y="-13" width="104" height="26" rx="3"/>
        <text y="6">"EXPOSED"</text>
      </g>
    }
    if ride.talkers.has(seat) {
      <g transform="translate(32 24)">
        <TalkerMark is_hushed={ride.acquaintances[seat].is_hushed}/>
      </g>
    }
    if is_fuming(ride, seat) {
      <g class="alarm" transform="translate(152 26)">
        <g class="throb">
          <polygon points={spiky_oval(48.0, 48.0, 9, 0.28)}/><text y="9">"!"</text>
        </g>
      </g>
    }
  </g>
}

// The wisps rise on both sides of a passenger, from the edges of the window inward.
view Wisp(number: Int) {
  live inset = 12 + 11 * (number / 2)
  live x = if number % 2 == 0 { @inset } else { window_width - @inset }

  <path
    class="wisp"
    d="M{@x} {88 - number * 7 % 20}q-7-8 0-16t0-16t0-16"
    style.animation-delay="{-700 * number}ms"
  />
}

fn percent(part: Int, whole: Int) -> F64 { 100.0 * F64(part) / F64(whole) }

// What the picture shows of a seat, for those who can't see it.
fn description(ride: Ride, seat: Seat) -> Text? {
  if seat == you { return none }
  words = stance(ride, seat, you).words
  if talk_of(ride, seat) is some(talk) { "{talk} {words}" } else { words }
}

view SeatButton(ride: Ride, seat: Seat, is_chosen: Bool, ...button) {
  <button
    class="plain seat"
    data-seat={seat}
    aria-label={ride.seating[seat].called}
    aria-description={description(ride, seat)}
    aria-pressed={is_chosen}
    style.left="{percent(window_left(seat), coach.width)}%"
    style.top="{percent(window_top(seat), coach.height)}%"
    ...
  >
    <span class="plate">
      <b>{ride.seating[seat].called}</b>
      if seat != you { <Balance scales={ride.web.scales(seat, you)}/> }
    </span>
  </button>
}
