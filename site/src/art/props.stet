// The things that people are carrying. Each is drawn around the origin, about 56 units across.
import math { tau }
import ../rules/secret { Secret }

pub view Prop(secret: Secret) {
  <g class="prop" data-owner={secret.owner.name}>
    match secret.owner {
      :you => <Durian/>
      :mina => <Kitten/>
      :otto => <FerryTicket/>
      :priya => <Newspaper/>
      :anjali => <Teapot/>
      :bruno => <Sandwich/>
      :edith => <RailwayBadge/>
      :tall => <LowerChild/>
      :lena => <WeddingCake/>
      :yusuf => <Bell/>
    }
  </g>
}

// A prop as a picture of its own, to go beside some words.
pub view PropIcon(secret: Secret) {
  <svg class="prop-icon" viewBox="-34 -35 68 68" aria-hidden="true"><Prop secret={secret}/></svg>
}

// The points of an oval with spikes, for a durian's husk or a comic's burst.
pub fn spiky_oval(width: F64, height: F64, spikes: Int, depth: F64) -> Text {
  var points = List<Text>()
  for i in 0..2 * spikes {
    angle = tau * F64(i) / F64(2 * spikes)
    reach = if i % 2 == 0 { 0.5 } else { 0.5 * (1.0 - depth) }
    points.push(
      "{(width * reach * angle.cos()).to_fixed(1)},{(height * reach * angle.sin()).to_fixed(1)}"
    )
  }

  points.join(" ")
}

view Durian() {
  <path fill="#8a5a33" d="M-3-20l2-13l7 1l-3 12z"/>
  <polygon fill="#9dbb3c" points={spiky_oval(62.0, 54.0, 18, 0.2)}/>
  <path
    stroke="#55701c"
    d="M-14-8l3-5l3 5M0-10l3-5l3 5M10-1l3-5l3 5M-5 2l3-5l3 5M-18 4l3-5l3 5M-10 13l3-5l3 5M4 12l3-5l3 5"
  />
}

// A durian that has been opened, to be eaten.
pub view SplitDurian() {
  <g class="prop">
    <polygon fill="#9dbb3c" points={spiky_oval(66.0, 44.0, 18, 0.2)}/>
    <ellipse fill="#fff7dc" cy="-3" rx="24" ry="13"/>
    <path
      fill="#ffd94a"
      d="M-18-3q2-9 17-7q3 7 0 14q-15 2-17-7zM18-3q-2-9-15-7q-3 7 0 14q13 2 15-7z"
    />
  </g>
}

view Kitten() {
  <path fill="#f3a152" d="M-19-4l-1-20l14 9h12l14-9l-1 20q4 21-19 21t-19-21z"/>
  <path d="M-4-14v5M4-14v5M-27 3l11 2M-26 11l10-2M27 3l-11 2M26 11l-10-2M-5 8q3 3 5-2q2 5 5 2"/>
  <path class="dark" d="M-8-3a2 3 0 1 0 .1 0zM8-3a2 3 0 1 0 .1 0z"/>
  <path fill="#fffdf7" d="M-11 14a6 5 0 1 0 .1 0zM11 14a6 5 0 1 0 .1 0z"/>
}

view FerryTicket() {
  <g transform="rotate(-12)">
    <path fill="#a9e0f7" d="M-28-16h56v11a5 5 0 0 0 0 10v11h-56v-11a5 5 0 0 0 0-10z"/>
    <path fill="#fffdf7" d="M-7-2v-7h12v7zM-14-2h28l-5 8h-18z"/>
    <path stroke="#2f5b9c" d="M-18 10q3-3 6 0t6 0t6 0t6 0t6 0t6 0"/>
  </g>
}

view Newspaper() {
  <path fill="#f3efe4" d="M-28-22l28 4l28-4v42l-28 4l-28-4z"/>
  <path stroke="#8d8798" d="M0-17v40M-22 6l16 2M-22 13l16 2M22 6l-16 2M22 13l-16 2"/>
  <path fill="#fffdf7" d="M-12-13a7 6 0 1 0 .1 0zM12-13a7 6 0 1 0 .1 0z"/>
  <path class="dark" d="M-15-9a2 2 0 1 0 .1 0zM9-9a2 2 0 1 0 .1 0z"/>
}

view Teapot() {
  <path stroke-width="3.5" d="M16-6q14-4 12 7t-13 9"/>
  <path
    fill="#eef5ff"
    d="M-16 10q-10-4-14-20l6-1q3 8 9 9zM0-22a4 4 0 1 0 .1 0zM-10-14h20q16 18 2 34h-24q-14-16 2-34z"
  />
  <path stroke="#2f5b9c" d="M-13-8h26M-10 6q5-8 10 0t10 0M-12 14h24"/>
}

view Sandwich() {
  <path fill="#e9bf7c" d="M-27 9h54v9h-54z"/>
  <path fill="#e0665a" d="M-25 3h50v6h-50z"/>
  <path fill="#7fbf4d" d="M-29-1h56q-3 9-9 4q-5 6-10 0q-5 6-10 0q-5 6-10 0q-5 6-9 0q-6 4-8-4z"/>
  <path fill="#e9bf7c" d="M-27-1q0-15 24-16q0 7 8 6q2 7 10 4q3 5 10 3v3z"/>
  <path fill="#27386e" d="M-14-12v-16l14 4l-14 5"/>
}

view RailwayBadge() {
  <path fill="#ffd45e" d="M0-26l23 7q2 32-23 45q-25-13-23-45z"/>
  <path fill="#cf3f3f" d="M-13 6v-10h3v-7h5v7h7v-8h11v18z"/>
  <path class="dark" d="M-7 6a3 3 0 1 0 .1 0zM6 6a3 3 0 1 0 .1 0z"/>
}

view LowerChild() {
  <circle fill="#f7cfb0" r="21"/>
  <path fill="#8a5a33" d="M-21-3q-2-21 21-21t21 21l-8-9l-6 5l-6-6l-7 6l-6-5z"/>
  <path class="dark" d="M-8-1a2 2 0 1 0 .1 0zM8-1a2 2 0 1 0 .1 0z"/>
  <path fill="#fffdf7" d="M-9 9q9 12 18 0z"/>
}

view WeddingCake() {
  <path fill="#fffdf7" d="M-24 4h48v19h-48zM-15-12h30v16h-30z"/>
  <path stroke="#ef6f8b" d="M-22 9q5 7 11 0q5 7 11 0q5 7 11 0q5 7 11 0M-13-7q6 7 13 0q6 7 13 0"/>
  <path fill="#ef6f8b" d="M0-13q-13-9-7-14q5-3 7 3q2-6 7-3q6 5-7 14z"/>
}

view Bell() {
  <path stroke="#cf3f3f" stroke-width="3" d="M0-16q-2-12 10-9t14-4"/>
  <circle class="dark" cy="17" r="5"/>
  <path fill="#ffd45e" d="M-22 15q7-5 7-16q0-16 15-16t15 16q0 11 7 16z"/>
  <path d="M-23-10l-5-3M-24-1h-6M23-8l5-3M24 1h6"/>
}
