// The comic of one stop. Its panels appear one after another, and then whatever follows them.
import ../art/vignette { Vignette }
import ../rules/ride { Ride }
import ../story/comic { Panel }
import ../story/phrases { stops }

const beat_ms = 550

pub view ComicPage(ride: Ride, children: view()) {
  var is_all_shown = false
  live panels = comic.panels(ride)

  <article class="comic" class.all-shown={@is_all_shown}>
    <h2 tabindex="-1" autofocus>"Coming into {stops[ride.leg]}"</h2>
    <ol>
      for i, panel in @panels key i {
        <Frame panel={panel} style.animation-delay="{beat_ms * i}ms"/>
      }
    </ol>
    <div
      class="afterward"
      style.animation-delay="{beat_ms * @panels.size}ms"
      on.focusin={@is_all_shown = true}
    >
      children()
    </div>
  </article>
}

view Frame(panel: Panel, ...li) {
  <li class="frame {panel.tone.name}" ...>
    if panel.source is some(source) { <p class="source">{source}</p> }
    <div class="drawing">
      <p class="bubble">{panel.line}</p>
      if not panel.reply.is_empty() { <p class="bubble reply">{panel.reply}</p> }
      <Vignette panel={panel}/>
    </div>
    if not panel.caption.is_empty() { <p class="caption">{panel.caption}</p> }
  </li>
}
