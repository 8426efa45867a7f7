// The list of nights, with how each has ended for you.
import widgets/dialog
import ../rules/night { Night }
import ../rules/progress { Honors, Progress, Route }
import ../rules/timetable { nights }

pub view Departures(progress: Progress, on.board: Route, on.close) {
  <dialog.Dialog aria-label="Timetable" on.close={on.close()}>
    <h2>"Timetable"</h2>
    <p>"Each night is harder than the one before. Boarding one leaves the ride that you're on."</p>
    <ul>
      for number, night in nights key number {
        <Departure
          night={night}
          honors={progress.honors_for(night.title)}
          on.board={on.board(:timetabled(number))}
        />
      }
    </ul>
    <footer><button on.click={on.close()}>"Stay on this bus"</button></footer>
  </dialog.Dialog>
}

view Departure(night: Night, honors: Honors, on.board) {
  <li class="departure">
    <div>
      <h3>{night.title}</h3>
      <p>{night.premise}</p>
      <p class="honors">
        if honors.has_arrived { <span class="honor">"Arrived"</span> }
        if honors.was_silent { <span class="honor silent">"Not a word"</span> }
        if honors.biggest_picnic > 0 {
          <span class="honor picnic">"Picnic for {honors.biggest_picnic}"</span>
        }
      </p>
    </div>
    <button class="call" aria-label="Board {night.title}" on.click={on.board()}>"Board"</button>
  </li>
}
