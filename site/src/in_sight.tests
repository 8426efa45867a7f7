// Wherever a move on a card leaves the page, you can see how the coming stop will end.
import test_tabs { BrowserTab, css, open_tab }
import ./helpers/outings { assorted_routes, random_ride }
import ./helpers/saves { save_of, store_save }
import ./helpers/steps { dominoes, longest_chain }
import ./rules/ride { Ride }
import ./story/offers { label }

with test_tabs

// Phones upright and sideways, a tablet and laptops. The lowest windows, like those of a page
// that's zoomed in, can't hold a long forecast and its dialogue together.
const windows: List<(Int, Int)> = [
  (320, 568), (390, 800), (568, 320), (667, 375), (768, 1024), (1280, 600), (993, 520),
  (320, 256), (993, 300),
]

// The forecast's last sentence takes two lines at most.
const last_sentence_height = 40.0

fn expect_the_outcome_in_sight(tab: BrowserTab, height: Int) {
  forecast = tab.bounding_box(css(".forecast"))
  dialogue = tab.bounding_box(css("#dialogue"))
  bottom = dialogue.y + dialogue.height
  if (bottom - forecast.y).ceil() < F64(height) {
    expect forecast.y >= 0.0 and bottom <= F64(height)
    return
  }

  words = tab.bounding_box(css(".forecast p"))
  first_line = tab.bounding_box(css("#dialogue .line:first-child"))
  expect words.y + max(0.0, words.height - last_sentence_height) >= 0.0
  expect first_line.y + first_line.height <= F64(height)
}

test "every move on a card shows how the stop will end" {
  set_time_limit(120s)
  at = each(0..windows.size)
  (width, height) = windows[at]
  (route, moves) = each(
    (assorted_routes[at + 2], random_ride(assorted_routes[at + 2].night(), at)),
    (dominoes, longest_chain),
  )
  tab = open_tab("/")
  tab.resize(width, height)
  store_save(tab, save_of([], route: route))
  var ride = Ride(route.night())
  for move in moves {
    if move.partner() is some(seat) {
      tab.click(ride.seating[seat].called)
      tab.click(label(ride, move))
      expect_the_outcome_in_sight(tab, height)
    } else {
      tab.click(label(ride, move))
    }

    _ = ride.play(move)
  }
}
