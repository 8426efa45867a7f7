// How far the bus has come, and how many moves are left.
import ../rules/ride { Ride, moves_per_leg }
import ../story/phrases { stops }

pub view RouteBar(ride: Ride) {
  <div class="route">
    <ol aria-label="Stops">
      for leg, stop in stops key leg {
        <li
          class.passed={leg < ride.leg}
          aria-current={if leg == ride.leg { "step" } else { none }}
        >
          {stop}
        </li>
      }
    </ol>
    <p class="moves">
      for i in 0..moves_per_leg { <i class.spent={i >= ride.moves_left}></i> }
      <span>"{ride.moves_left.with_noun("move", "moves")} left"</span>
    </p>
  </div>
}
