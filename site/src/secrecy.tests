// Reads every screen of whole rides, for any sign of a secret that you haven't learned.
import test_tabs { BrowserTab, css, open_tab }
import ./helpers/outings { assorted_routes, random_ride }
import ./helpers/saves { save_of, store_save }
import ./helpers/secrets { giveaways, secrets_heard }
import ./rules/cast { Person }
import ./rules/planner { plan }
import ./rules/progress { Route }
import ./rules/ride { Move, Ride }
import ./rules/seats { passengers, you }

with test_tabs

// The passengers whose secrets the page names or draws just now.
fn secrets_shown(tab: BrowserTab) -> List<Person> {
  words = tab.screen().lower_ascii()
  Person.all.filter(
    person => person != :you
      and (giveaways(person).any(word => words.contains(word))
        or tab.count(css("[data-owner={person.name}]")) > 0)
  )
}

fn read_every_screen(route: Route, moves: [Move]) {
  tab = open_tab("/")
  var ride = Ride(route.night())
  for made in 0..=moves.size {
    if made > 0 { _ = ride.play(moves[made - 1]) }
    store_save(tab, save_of(moves[..made], route: route))
    heard = secrets_heard(ride)
    if ride.phase is :stopped(_) {
      expect tab.count(css(".comic")) == 1
      expect secrets_shown(tab).all(person => heard.has(person))
      continue
    }

    // The bus draws all that you've heard, so this also shows that the search finds what's there.
    for seat in passengers + [you] {
      tab.click(ride.seating[seat].called)
      expect secrets_shown(tab) == heard
      expect tab.is_visible("If exposed, will take you down too.")
        == ride.web.would_drag_you_down(seat)
    }

    tab.click("Hint")
    expect tab.count(css(".hint")) == 1 and secrets_shown(tab) == heard
  }
}

test "no screen of a silent arrival shows a secret that you haven't learned" {
  set_time_limit(120s)
  route = Route.timetabled(each(0, 3, 4))
  read_every_screen(route, plan(Ride(route.night())) else panic("no plan was found"))
}

test "no screen of a random ride shows a secret that you haven't learned and nobody has told" {
  set_time_limit(120s)
  seed = each(0..assorted_routes.size)
  route = assorted_routes[seed]
  read_every_screen(route, random_ride(route.night(), seed))
}

test "the rules and the timetable give no secret away" {
  tab = open_tab("/")
  tab.click(each("Rules", "Timetable"))
  expect tab.count(css("dialog")) == 1 and secrets_shown(tab).is_empty()
}
