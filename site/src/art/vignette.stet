// The picture in one panel of the comic.
import ../story/comic { Actor, Panel }
import ./figure { Conductor, Figure }
import ./props { Prop, spiky_oval }

pub view Vignette(panel: Panel) {
  <svg class={panel.tone.name} viewBox="0 0 320 160" aria-hidden="true">
    if panel.tone == :outburst {
      <polygon
        class="burst"
        transform="translate(160 110)"
        points={spiky_oval(420.0, 260.0, 16, 0.38)}
      />
    } else {
      for x in [-20, 104, 228] {
        <rect class="window" x={x} y="22" width="112" height="76" rx="10"/>
      }
      <path
        class="whiff"
        d="M18 150q-9-10 0-20t0-20M160 156q-9-10 0-20t0-20M302 150q-9-10 0-20t0-20"
      />
    }
    if panel.other is some(other) {
      <g transform="translate(82 76) rotate({if panel.tone == :outburst { 7 } else { 0 }}) scale(1.1)">
        <Player actor={panel.lead}/>
        if panel.tone == :outburst { <path class="jab" d="M48 6l22-8M50 18h26M48 30l22 8"/> }
      </g>
      <g transform="translate(232 76) scale(1.1)"><Player actor={other}/></g>
    } else {
      <g transform="translate(120 78) scale(1.45)"><Player actor={panel.lead}/></g>
    }
    if panel.prop is some(secret) {
      <g transform="translate(280 128)"><Prop secret={secret}/></g>
    }
  </svg>
}

view Player(actor: Actor) {
  match actor {
    :conductor(mood) => <Conductor mood={mood}/>
    :rider(person, mood) => <Figure person={person} mood={mood}/>
  }
}
