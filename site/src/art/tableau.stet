// The wide picture that ends a night: a picnic on the verge, or dawn at the terminus.
import ../story/epilogue { Epilogue, Fate }
import ./coach { Stars }
import ./figure { Figure }
import ./props { Prop, SplitDurian }

const width = 1000

pub view Tableau(epilogue: Epilogue) {
  <svg viewBox="0 0 {width} 360" role="img" aria-label={epilogue.title}>
    if epilogue.ending == :picnic {
      <Picnic guests={epilogue.fates}/>
    } else {
      <Terminus travelers={epilogue.fates}/>
    }
  </svg>
}

// People stand in a row that's centered in the picture.
fn place(at: Int, among: Int) -> Int { width / 2 + 57 * (2 * at + 1 - among) }

view Picnic(guests: [Fate]) {
  live reach = 57 * guests.size + 24

  <rect fill="#191b45" width={width} height="360"/>
  <Stars across={width} down={200}/>
  <circle fill="#fff6d8" cx="860" cy="64" r="34"/>
  <circle fill="#191b45" cx="876" cy="54" r="30"/>
  <path fill="#2a3169" d="M0 110q160-40 330 40t340 10t330-10V360H0z"/>
  <path class="far-road" d="M60 103q120-6 240 56t200 70"/>
  <g class="far-bus" transform="translate(112 69) rotate(9)">
    <path stroke-width="10" stroke-linecap="round" d="M11 32h.1M41 32h.1"/>
    <rect fill="#a8323e" width="52" height="32" rx="5"/>
    <path stroke="#ffe3a1" stroke-width="7" stroke-dasharray="8 4" d="M4 9h46M4 21h46"/>
  </g>
  <path fill="#27554a" d="M0 232q250-36 500-14t500-6V360H0z"/>
  <ellipse class="glow" cx={width / 2} cy="300" rx={@reach + 110} ry="80"/>
  <Row people={guests} y={184}/>
  <path class="blanket" d="M{width / 2 - @reach} 268h{2 * @reach}l34 78h{-2 * @reach - 68}z"/>
  <path
    class="check"
    d="M{width / 2 - @reach - 8} 292h{2 * @reach + 16}M{width / 2 - @reach - 21} 322h{2 * @reach + 42}"
  />
  for at, guest in guests {
    <g transform="translate({place(at, guests.size)} 298) scale(1.15)">
      if guest.person == :you {
        <SplitDurian/>
      } else if guest.secret is some(secret) {
        <Prop secret={secret}/>
      }
    </g>
  }
}

view Terminus(travelers: [Fate]) {
  <linearGradient id="dawn" x2="0" y2="1">
    <stop offset="0" stop-color="#5b5aa8"/>
    <stop offset=".45" stop-color="#f2a08c"/>
    <stop offset=".75" stop-color="#ffe3a1"/>
  </linearGradient>
  <rect fill="url(#dawn)" width={width} height="360"/>
  <circle fill="#fff3c4" cx="800" cy="140" r="62"/>
  <path
    fill="#8a6aa6"
    d="M0 280V150h60v-30h50v60h50l36-40l36 40h60v-70h24l12-40l12 40h24v90h110v-40h90v30h70l40-44l40 44h90v-20h70v-50h60v40h66V280z"
  />
  <g class="signboard">
    <path d="M410 0v28M590 0v28"/>
    <rect x="380" y="28" width="240" height="52" rx="8"/>
    <text x="500" y="64">"TERMINUS"</text>
  </g>
  <Row people={travelers} y={190}/>
  <path class="wall" d="M-5 280H1005V365H-5zM-5 300H1005M-5 332H1005"/>
  for at, traveler in travelers {
    <g transform="translate({place(at, travelers.size) + 26} 272)">
      if traveler.secret is some(secret) { <Prop secret={secret}/> }
    </g>
  }
}

view Row(people: [Fate], y: Int) {
  for at, fate in people {
    <g transform="translate({place(at, people.size)} {y})">
      <Figure person={fate.person} mood={fate.mood}/>
    </g>
  }
}
