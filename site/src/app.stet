// The page's layout: the bus while it's rolling, and the comic while it's stopped.
import icons { Icon }
import site
import ./game
import ./landmarks
import ./rules/progress { Damage }
import ./rules/seats { you }
import ./story/epilogue { epilogue }
import ./views/bus { Bus }
import ./views/comic_page { ComicPage }
import ./views/conversation { Conversation }
import ./views/departures { Departures }
import ./views/finale { Finale }
import ./views/forecast { Forecast }
import ./views/help { Help }
import ./views/notebook { Notebook }
import ./views/passenger_card { PassengerCard }
import ./views/route_bar { RouteBar }

// As JavaScript, the hint's wide search takes about six times as long.
const config = site.Config { wasm: ["site/src/rules/lookout"] }

var is_at_timetable = false
var is_reading_help = false

view Page() {
  <div id={landmarks.top} class="page light">
    <Masthead/>
    if game.damage is some(damage) { <p class="alert warning" role="alert">{notice(damage)}</p> }
    <main tabindex="-1">
      match game.ride.phase {
        _ if game.board_dealt_bus.running => <p class="waiting" role="status">
          "Waiting for the {game.awaited_bus.name} bus…"
        </p>
        :rolling => <OnTheRoad/>
        :stopped(_) => <ComicPage ride={game.ride}><Onward/></ComicPage>
      }
    </main>
    if @is_reading_help { <Help on.close={@is_reading_help = false}/> }
    if @is_at_timetable {
      <Departures
        progress={game.progress}
        on.board={
          @is_at_timetable = false
          game.board(value)
        }
        on.deal={
          @is_at_timetable = false
          game.board_dealt_bus(value)
        }
        on.close={@is_at_timetable = false}
      />
    }
  </div>
}

view Masthead() {
  <header class="masthead">
    <h1>"Everyone Is Carrying Something"</h1>
    <div class="tools">
      <button
        id={landmarks.undo}
        aria-disabled={game.progress.moves.is_empty()}
        on.click={game.undo()}
      >
        <Icon name={icons.undo_2}/>"Undo"
      </button>
      <button aria-disabled={game.ride.phase is not :rolling} on.click={game.ask_for_hint()}>
        <Icon name={icons.lightbulb}/>"Hint"
      </button>
      <button on.click={@is_reading_help = true}><Icon name={icons.book_open}/>"Rules"</button>
      <button on.click={@is_at_timetable = true}><Icon name={icons.bus}/>"Timetable"</button>
    </div>
  </header>
}

table notice(damage: Damage) -> Str {
  :partial => "Some of your save couldn't be read, so part of your ride or an honor may be missing."
  :total   => "Your save couldn't be read, so you're starting afresh."
}

view OnTheRoad() {
  <div class="road">
    <div class="scene">
      <RouteBar ride={game.ride}/>
      <Bus ride={game.ride} chosen={game.chosen} on.choose={game.choose(value)}/>
      <Forecast ride={game.ride} on.face={game.play(:face_conductor)}/>
      <Conversation
        lines={game.played.lines}
        turn={game.progress.moves.size}
        hint={game.hint?.words(game.ride)}
      />
    </div>
    <aside class="sheet" aria-label="Details">
      if game.chosen == you {
        <Notebook night={game.night} ride={game.ride}/>
      } else {
        <PassengerCard
          ride={game.ride}
          seat={game.chosen}
          hinted={game.hint?.next_move()}
          on.play={game.play(value)}
        />
      }
    </aside>
  </div>
}

// What follows the comic: the next leg, or the end of the night and the ways to try again.
view Onward() {
  live finale = epilogue(game.ride)
  live has_arrived = @finale is some(finale) and finale.ending != :picnic

  if @finale is some(finale) { <Finale epilogue={finale}/> }
  <div class="onward">
    if @finale is none {
      <button class="call" on.click={game.play(:drive_on)}>"Drive on"</button>
    }
    if @has_arrived {
      <button class="call" on.click={game.board_next()}>"Take the next bus"</button>
    }
    if game.ride.phase != :stopped([]) {
      <button class="call quiet" on.click={game.rewind()}>"Try that stretch again"</button>
    }
    if @finale is not none {
      <button class="call quiet" on.click={game.board(game.progress.route)}>
        "Start the night over"
      </button>
    }
  </div>
}
