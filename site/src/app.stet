import ./art/figure
import ./art/props
import ./rules/cast { Person }
import ./story/mood { Mood }

view Page() {
  <svg viewBox="0 0 1300 520" style.background="#ffe3a1">
    for i, person in Person.all key i {
      <g transform="translate({70 + i * 115} 80)"><figure.Figure person={person} mood={:calm}/></g>
      <g transform="translate({70 + i * 115} 220)"><props.Prop owner={person}/></g>
      <g transform="translate({70 + i * 115} 350)">
        <figure.Figure person={person} mood={Mood.all[i % 8]}/>
      </g>
    }
    <g transform="translate(1230 80)"><figure.Conductor mood={:cross}/></g>
    <g transform="translate(1230 220)"><props.SplitDurian/></g>
  </svg>
}
