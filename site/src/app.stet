import ./rules/ride { Ride }
import ./rules/seats { Seat, you }
import ./rules/timetable { nights }
import ./views/bus { Bus }

var chosen: Seat = you

view Page() {
  <main><Bus ride={Ride(nights[0])} chosen={@chosen} on.choose={@chosen = value}/></main>
}
