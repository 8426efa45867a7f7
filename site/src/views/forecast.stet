// What would happen at the next stop, and the button that takes you there.
import ../landmarks
import ../rules/ride { Ride }
import ../story/forecast { forecast }

pub view Forecast(ride: Ride, on.face) {
  live prospect = forecast(ride)

  <div id={landmarks.forecast} class="forecast {@prospect.outcome.name}">
    <p role="status">
      for at, accusation in @prospect.accusations() key at { <span>{accusation}</span> " " }
      <span id={landmarks.outcome}>{@prospect.outcome.words}</span>
    </p>
    <button class="call" class.quiet={ride.moves_left > 0} on.click={on.face()}>
      "Face the conductor"
    </button>
  </div>
}
