// The list of nights, with how each has ended for you.
import widgets/dialog
import ../rules/mystery { DealtBus }
import ../rules/progress { Honors, Progress, Route }
import ../rules/timetable { nights }

pub view Departures(progress: Progress, on.board: Route, on.deal: DealtBus, on.close) {
  <dialog.Dialog aria-label="Timetable" on.close={on.close()}>
    // The focus would otherwise start on a Board button, where a stray key would end the ride.
    <h2 tabindex="-1" autofocus>"Timetable"</h2>
    <p>
      "The first four nights get harder as they go. Boarding a bus leaves the ride that you're on."
    </p>
    <ul>
      for number, night in nights key number {
        <Departure
          title={night.title}
          premise={night.premise}
          honors={progress.honors_for(night.title)}
          on.board={on.board(:timetabled(number))}
        />
      }
      for bus in DealtBus.all {
        <Departure
          title={bus.title}
          premise={bus.premise}
          honors={progress.honors_for(bus.title)}
          on.board={on.deal(bus)}
        />
      }
    </ul>
    <footer><button on.click={on.close()}>"Stay on this bus"</button></footer>
  </dialog.Dialog>
}

view Departure(title: Str, premise: Str, honors: Honors, on.board) {
  <li class="departure">
    <div>
      <h3>{title}</h3>
      <p>{premise}</p>
      <p class="honors">
        if honors.has_arrived { <span class="honor">"Arrived"</span> }
        if honors.was_silent { <span class="honor silent">"Not a word"</span> }
        if honors.biggest_picnic > 0 {
          <span class="honor picnic">"Picnic for {honors.biggest_picnic}"</span>
        }
      </p>
    </div>
    <button class="call" aria-label="Board {title}" on.click={on.board()}>"Board"</button>
  </li>
}
