// How far the bus has come, how many moves are left, and what would happen at the next stop.
import ../rules/ride { Ride, moves_per_leg }
import ../story/dialogue { stops }
import ../story/forecast { forecast }

pub view RouteBar(ride: Ride) {
  <div class="route">
    <ol aria-label="Stops">
      for leg, stop in stops key leg {
        <li
          class.passed={leg < ride.leg}
          aria-current={if leg == ride.leg { "step" } else { none }}
        >
          {stop}
        </li>
      }
    </ol>
    <p class="moves">
      for i in 0..moves_per_leg { <i class.spent={i >= ride.moves_left}></i> }
      <span>"{ride.moves_left.with_noun("move", "moves")} left"</span>
    </p>
  </div>
}

pub view Forecast(ride: Ride, on.face) {
  live prospect = forecast(ride)
  live sentences = @prospect.sentences()

  <div id="forecast" class="forecast {@prospect.outcome.name}">
    <p role="status">
      for at, sentence in @sentences key at {
        if at > 0 { " " }
        <span id={if at == @sentences.size - 1 { "outcome" } else { none }}>
          {sentence}
        </span>
      }
    </p>
    <button class="call" class.quiet={ride.moves_left > 0} on.click={on.face()}>
      "Face the conductor"
    </button>
  </div>
}
