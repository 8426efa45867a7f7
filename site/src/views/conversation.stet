// What was said at the last move.
import ../art/figure { Portrait }
import ../story/dialogue { Line }

// The turn is only there so that each move's lines fade in afresh.
pub view Conversation(lines: [Line], turn: Int) {
  <section id="dialogue" aria-label="Conversation" aria-live="polite">
    for i, line in lines key (turn, i) {
      <div class="line" style.animation-delay="{250 * i}ms">
        if line.speaker is some(speaker) {
          <Portrait person={speaker} mood={line.mood}/>
          <p class="speech"><b>"{speaker.called}: "</b>{line.text}</p>
        } else {
          <p class="narration">{line.text}</p>
        }
      </div>
    }
  </section>
}
