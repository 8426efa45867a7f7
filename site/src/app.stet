import ./game
import ./rules/seats { you }
import ./story/epilogue { epilogue }
import ./views/finale { Finale }
import ./views/bus { Bus }
import ./views/comic_page { ComicPage }
import ./views/route_bar { Forecast, RouteBar }
import ./views/conversation { Conversation }
import ./views/notebook { Notebook }
import ./views/passenger_card { PassengerCard }

view Page() {
  <div id="top" class="page light">
    <header class="masthead">
      <h1>"Everyone Is Carrying Something"</h1>
    </header>
    <main>
      match game.ride.phase {
        :rolling => <OnTheRoad/>
        :stopped(chain) => <ComicPage ride={game.ride} chain={chain}><Onward/></ComicPage>
      }
    </main>
  </div>
}

view OnTheRoad() {
  <div class="road">
    <div class="scene">
      <RouteBar ride={game.ride}/>
      <Bus ride={game.ride} chosen={game.chosen} on.choose={game.choose(value)}/>
      <Forecast ride={game.ride} on.face={game.play(:face_conductor)}/>
      <Conversation lines={game.played.lines} turn={game.played.moves.size}/>
    </div>
    <aside class="sheet" aria-label="Details">
      if game.chosen == you {
        <Notebook night={game.night} ride={game.ride}/>
      } else {
        <PassengerCard ride={game.ride} seat={game.chosen} on.play={game.play(value)}/>
      }
    </aside>
  </div>
}

view Onward() {
  if epilogue(game.ride) is some(ending) {
    <Finale epilogue={ending}/>
    <div class="onward">
      <button class="call" on.click={game.start_over()}>"Ride again"</button>
    </div>
  } else {
    <div class="onward">
      <button class="call" on.click={game.play(:drive_on)}>"Drive on"</button>
    </div>
  }
}
