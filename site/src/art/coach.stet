// The bus from outside, and the night that it drives through, in a picture of 1000 by 620 units.
import ./props
import ../rules/seats { Seat, deck_of, row_of }

pub const width = 1000
pub const height = 620
pub const window_width = 178
pub const window_height = 158

// The top left corner of a seat's window.
pub fn window_left(seat: Seat) -> Int { 182 + 194 * (row_of(seat) - 1) }

pub fn window_top(seat: Seat) -> Int {
  if deck_of(seat) == :upstairs { 62 } else { 300 }
}

pub view Stars(across: Int, down: Int) {
  for i in 0..48 {
    <circle
      class="star"
      cx={(i * i * 37 + i * 211) % across}
      cy={(i * i * 53 + i * 89) % down}
      r={0.8 + F64(i % 3) * 0.5}
    />
  }
}

pub view Countryside() {
  <rect class="sky" width={width} height={height}/>
  <Stars across={width} down={380}/>
  <path
    class="hills"
    d="M0 440q125-110 250-30t250 10t250-30t250 50q125-110 250-30t250 10t250-30t250 50V620H0z"
  />
  <rect class="road" y="566" width={width} height="54"/>
  <path class="road-line" d="M0 604H{width}"/>
}

// The bus faces left. Its passengers' windows are drawn over it.
pub view Bodywork() {
  <g class="coach">
    <path class="beam" d="M34 498L-40 460V560L34 520z"/>
    <path
      class="paint"
      d="M96 34H930q48 0 48 48V540q0 16-16 16H46q-16 0-16-16V300L42 88q4-54 54-54z"
    />
    <path class="shine" d="M100 47H924"/>
    <path class="band" d="M31 282H978v9H30z"/>
    <path class="band" d="M30 526H978v9H30z"/>
    <path class="glass" d="M88 62h70q8 0 8 8V212q0 8-8 8H58q-8 0-8-8L58 92q2-30 30-30z"/>
    <g transform="translate(110 140)">
      <circle class="sign" r="40"/>
      <polygon fill="#9dbb3c" stroke-width="2" points={props.spiky_oval(50.0, 46.0, 14, 0.22)}/>
      <path class="ban" d="M0-33a33 33 0 1 0 .1 0zM-23-23L23 23"/>
    </g>
    <rect class="blind" x="54" y="232" width="112" height="38" rx="6"/>
    <text class="route" x="110" y="260">"N8"</text>
    <rect class="glass lit" x="48" y="300" width="118" height={window_height} rx="10"/>
    <rect class="headlamp" x="24" y="494" width="18" height="28" rx="8"/>
    <rect class="tail-lamp" x="970" y="486" width="13" height="32" rx="5"/>
    <Wheel x={122}/>
    <Wheel x={862}/>
  </g>
}

view Wheel(x: Int) {
  <g transform="translate({x} 564)">
    <circle class="tire" r="40"/>
    <g class="hub">
      <circle r="20"/>
      <path d="M0-11v.1M10-3v.1M6 9v.1M-6 9v.1M-10-3v.1"/>
    </g>
  </g>
}
