// People, from the chest up. Each is drawn with the middle of the face at the origin, and reaches
// from about 60 units above it to 92 below. Their colors are in figure.css.
import ../rules/cast { Person }
import ../story/mood { Mood }

table brows(mood: Mood) -> Str {
  :calm     => "M-16-10q5-3 10-1M16-10q-5-3-10-1"
  :happy    => "M-16-11q5-5 10-2M16-11q-5-5-10-2"
  :queasy   => "M-16-9l10 1M16-14q-6-2-10 3"
  :nervous  => "M-16-8l10-5M16-8l-10-5"
  :cross    => "M-17-13l12 6M17-13l-12 6"
  :shouting => "M-17-14l12 7M17-14l-12 7"
  :shocked  => "M-17-14q6-6 11-2M17-14q-6-6-11-2"
  :glum     => "M-16-7l10-4M16-7l-10-4"
}

table mouth(mood: Mood) -> Str {
  :calm     => "M-6 18q6 3 12 0"
  :happy    => "M-10 15q10 14 20 0z"
  :queasy   => "M-9 19q3-4 6 0t6 0t6 0"
  :nervous  => "M-5 19h10"
  :cross    => "M-8 21q8-7 16 0"
  :shouting => "M-11 15q11-4 22 0q-2 12-11 12t-11-12z"
  :shocked  => "M0 14a5 6 0 1 0 .1 0z"
  :glum     => "M-7 21q7-5 14 0"
}

table hair_behind(person: Person) -> Str {
  :mina   => "M-34 26q-8-64 34-64t34 64z"
  :priya  => "M-34 50q-12-88 34-88t34 88z"
  :anjali => "M0-58a15 14 0 1 0 .1 0z"
  :edith  => "M-26 14a11 11 0 0 1-8-17a12 12 0 0 1 8-20h52a12 12 0 0 1 8 20a11 11 0 0 1-8 17z"
  :lena   => "M-30 44q-18-10-8-26q-10-14 2-26q0-30 36-30t36 30q12 12 2 26q10 16-8 26z"
  else    => ""
}

table hair_in_front(person: Person) -> Str {
  :you    => "M-27-4l-2-16h58l-2 16l-6-12h-42z"
  :mina   => "M-28-4q-4-30 28-30t28 30l-5-12h-46z"
  :otto   => "M-26 0q-12-10-4-20q8-2 8 4zM26 0q12-10 4-20q-8-2-8 4z"
  :anjali => "M-28-2q-4-33 28-33t28 33q-8-18-28-24q-20 6-28 24z"
  :bruno  => "M-27 2q-2 38 27 38t27-38q-4 12-14 10q-13-5-26 0q-10 2-14-10z"
  :lena   => "M-28-2q-4-32 28-32t28 32q-6-16-16-22q-18 14-40 22z"
  :yusuf  => "M-27-4q-10-12-2-19q0-14 13-13q6-10 16-4q12-6 17 5q13 0 12 13q7 8-2 18l-5-14q-22-6-44 0z"
  else    => ""
}

pub view Figure(person: Person, mood: Mood) {
  <g class="figure {person.name}" data-mood={mood.name}>
    <path class="hair" d={hair_behind(person)}/>
    <Body/>
    <Clothes person={person}/>
    <Head/>
    <path class="hair" d={hair_in_front(person)}/>
    <Face mood={mood}/>
    <Accessories person={person}/>
  </g>
}

pub view Conductor(mood: Mood) {
  <g class="figure conductor">
    <Body/>
    <path class="white" d="M-12 34l12 20l12-20z"/>
    <path class="trim" d="M-30 42l56 50h12l-60-55z"/>
    <path class="gold" d="M16 56a3 3 0 1 0 .1 0zM-12 74a3 3 0 1 0 .1 0z"/>
    <Head/>
    <Face mood={mood}/>
    <path class="hair" d="M0 9q-12-3-24 3q8 8 24 2q16 6 24-2q-12-6-24-3z"/>
    <path class="coat" d="M-27-22l-9-20q36-16 72 0l-9 20z"/>
    <path class="dark" d="M-29-24h58l3 6q-32 5-64 0z"/>
    <path class="gold" d="M0-42l7 6l-7 7l-7-7z"/>
  </g>
}

// A small round picture, to go beside a name.
pub view Portrait(person: Person, mood: Mood) {
  <svg class="portrait" viewBox="-50 -54 100 100" aria-hidden="true">
    <Figure person={person} mood={mood}/>
  </svg>
}

view Body() {
  <path class="coat" d="M-46 92q-2-52 30-58h32q32 6 30 58z"/>
  <path d="M-30 92q-2-14 1-26M30 92q2-14-1-26"/>
}

view Head() {
  <path class="skin" d="M-9 24v12q9 8 18 0v-12z"/>
  <path class="skin" d="M-27-3a6 7 0 1 0 .1 0zM27-3a6 7 0 1 0 .1 0z"/>
  <ellipse class="skin" rx="27" ry="30"/>
  <path class="blush" d="M-18 7a5 3.5 0 1 0 .1 0zM18 7a5 3.5 0 1 0 .1 0z"/>
}

view Face(mood: Mood) {
  match mood {
    :happy => <path d="M-15 1q4-6 9 0M15 1q-4-6-9 0"/>
    :glum => <path d="M-15-1q4 4 9 0M15-1q-4 4-9 0"/>
    else => <Eyes
      is_wide={mood == :shocked}
      glance={if mood is :nervous | :queasy { 2 } else { 0 }}
    />
  }
  <path d={brows(mood)}/>
  <path d="M1 3q4 5-2 7"/>
  <path class.mouth={mood is :happy | :shouting | :shocked} d={mouth(mood)}/>
  if mood is :nervous | :shocked { <path class="sweat" d="M33-22q-7 11 0 12q7-1 0-12z"/> }
}

view Eyes(is_wide: Bool, glance: Int) {
  <g class="eyes">
    for x in [-11, 11] {
      <circle class="white fine" cx={x} cy="-1" r={if is_wide { 7 } else { 5 }}/>
      <circle class="pupil" cx={x + glance} cy="-1" r="2.7"/>
    }
  </g>
}

view Clothes(person: Person) {
  match person {
    :you => <path d="M-16 34l16 16l16-16M0 50v42M-6 64h12M-6 78h12"/>
    :mina => <path class="trim" d="M-26 36q26 30 52 0q-8-8-26-6q-18-2-26 6zM-8 52v16M8 52v16"/>
    :otto => {
      <path class="white" d="M-14 34l14 34l14-34z"/>
      <path class="trim" d="M0 45l-13-7v14l26-14v14z"/>
    }
    :priya => <path class="trim" d="M-24 32q24 12 48 0v12q-10 7-20 7l6 30h-14l-2-30q-10-1-18-7z"/>
    :anjali => <path class="trim" d="M16 34l16 7q-18 34-50 51h-24q40-20 58-58z"/>
    :bruno => <path class="stripes" d="M-33 51h66M-38 66h76M-41 81h82"/>
    :edith => <path class="pearls" d="M-17 38q17 26 34 0"/>
    :tall => <path class="trim" d="M-16 30l-14 6l10 14l-4 6l24 14l24-14l-4-6l10-14l-14-6l-16 28z"/>
    :lena => <path class="white" d="M-17 34q-3 30 3 58h28q6-28 3-58z"/>
    :yusuf => <path class="trim" d="M-25 28h50v18h-30v34h-14v-34h-6z"/>
  }
}

view Accessories(person: Person) {
  match person {
    :you => {
      <circle class="white" cy="-50" r="8"/>
      <path class="trim" d="M-27-24q2-22 27-22t27 22zM-30-27h60v10h-60z"/>
    }
    :mina => <path class="trim fine" d="M12-28l14 5l-2 5l-14-5z"/>
    :otto => {
      <path class="fine" d="M-11-10a9 9 0 1 0 .1 0zM11-10a9 9 0 1 0 .1 0zM-2-2h4"/>
      <path class="hair fine" d="M0 9q-14-2-18 9q12 1 18-4q6 5 18 4q-4-11-18-9z"/>
    }
    :priya => {
      <path class="trim" d="M-30 4q-8-42 30-42t30 42q-4-22-30-27q-26 5-30 27z"/>
      <path class="shades" d="M-23-6h46v4q-1 10-10 10t-11-10h-4q-2 10-11 10t-10-10z"/>
    }
    :anjali => <path class="gold fine" d="M-29 10a5 6 0 1 0 .1 0zM29 10a5 6 0 1 0 .1 0z"/>
    :bruno => <path class="fine" d="M-12-24q6-3 12-2"/>
    :edith => {
      <path class="trim" d="M-22-26q0-24 22-24t22 24zM-38-22q38-14 76 0q-38 6-76 0z"/>
      <circle class="white fine" cx="16" cy="-34" r="7"/>
      <circle class="gold fine" cx="16" cy="-34" r="2.5"/>
    }
    :tall => {
      <path
        class="hair fine"
        transform="rotate(-12)"
        d="M-2 10q-8-4-15 0q-6 2-9-4q-1 12 12 10q8-1 12-4q4 3 12 4q13 2 12-10q-3 6-9 4q-7-4-15 0z"
      />
      <path class="trim" d="M-23-24l4-28l19 5l19-5l4 28zM-42-19q42-16 84 0q-42 5-84 0z"/>
    }
    :lena => <path class="gold fine" d="M-15-32l-2-13l9 6l8-11l8 11l9-6l-2 13z"/>
    :yusuf => <circle class="cold fine" cy="7" r="5.5"/>
  }
}
