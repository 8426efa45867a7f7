import ./game
import ./rules/seats { you }
import ./views/bus { Bus }
import ./views/conversation { Conversation }
import ./views/notebook { Notebook }
import ./views/passenger_card { PassengerCard }

view Page() {
  <div class="page light">
    <header class="masthead">
      <h1>"Everyone Is Carrying Something"</h1>
    </header>
    <main><OnTheRoad/></main>
  </div>
}

view OnTheRoad() {
  <div class="road">
    <div class="scene">
      <Bus ride={game.ride} chosen={game.chosen} on.choose={game.choose(value)}/>
      <Conversation lines={game.played.lines} turn={game.played.moves.size}/>
    </div>
    <aside class="sheet" aria-label="Details">
      if game.chosen == you {
        <Notebook night={game.night} ride={game.ride}/>
      } else {
        <PassengerCard ride={game.ride} seat={game.chosen} on.play={game.play(value)}/>
      }
    </aside>
  </div>
}
