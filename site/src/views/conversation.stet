// What was said at the last move, or the durian's hint in its place.
import ../art/figure { Portrait }
import ../art/props { PropIcon }
import ../landmarks
import ../rules/secret { durian }
import ../story/dialogue { Line }

// The turn is only there so that each move's lines fade in afresh.
pub view Conversation(lines: [Line], turn: Int, hint: Text?) {
  <section id={landmarks.dialogue} aria-label="Conversation" aria-live="polite">
    if hint is some(words) {
      <div class="line">
        <PropIcon secret={durian}/><p class="speech hint"><b>"The durian: "</b>{words}</p>
      </div>
    } else {
      for i, line in lines key (turn, i) {
        <Utterance
          line={line}
          id={if i == 0 { landmarks.first_line } else { none }}
          style.animation-delay="{250 * i}ms"
        />
      }
    }
  </section>
}

view Utterance(line: Line, ...div) {
  <div class="line" ...>
    if line.speaker is some(speaker) {
      <Portrait person={speaker} mood={line.mood}/>
      <p class="speech"><b>"{speaker.called}: "</b>{line.text}</p>
    } else {
      <p class="narration">{line.text}</p>
    }
  </div>
}
