// What's in the window after you pick a passenger, and after a move on their card.
import test_tabs { BoundingBox, BrowserTab, css, open_tab }
import ./helpers/outings { assorted_routes, random_ride }
import ./helpers/saves { reopen_with, save_of, store_save }
import ./helpers/steps { board, dominoes, forecast, longest_chain, pass_a_stop, scenes, show, talk }
import ./rules/ride { Move, Ride }
import ./story/offers { label }

with test_tabs

fn is_within(box: BoundingBox, height: Int) -> Bool {
  box.y >= 0.0 and box.y + box.height <= F64(height)
}

fn is_in_sight(tab: BrowserTab, target: Str, height: Int) -> Bool {
  is_within(tab.bounding_box(target), height)
}

test "picking Mina on a phone leaves her Chat button in sight" {
  tab = open_tab("/")
  tab.resize(390, 800)
  tab.click("Mina")
  expect is_in_sight(tab, "Chat", 800)
}

// On the second screen, Mina is exposed and has the longest card.
test "whoever you pick, on whatever screen, their Chat button is in sight" {
  set_time_limit(120s)
  (width, height) = each((390, 800), (320, 568), (800, 390), (1280, 600))
  tab = open_tab("/")
  tab.resize(width, height)
  for scene in [List<Move>(), scenes[0]] {
    show(tab, scene)
    for passenger in tab.texts(css(".plate")).filter(name => name != "You") {
      tab.click(passenger)
      expect (passenger, is_in_sight(tab, "Chat", height)) == (passenger, true)
    }
  }
}

test "a talker's card and the whispers fit the narrowest phone, with Chat in sight" {
  tab = open_tab("/")
  tab.resize(320, 568)
  board(tab, "Pass It On")
  talk(tab, "Lena", "Confide the durian")
  tab.click("Back me up")
  pass_a_stop(tab)
  talk(tab, "Anjali", "Chat")
  tab.click("Anjali")
  expect tab.count(css(".whisper")) == 2 and is_in_sight(tab, "Chat", 568)
  expect not tab.overflows_horizontally(css("html, .sheet"))
}

// Those of the forecast, its button and the dialogue that aren't wholly in the window.
fn out_of_sight(tab: BrowserTab, height: Int) -> List<Text> {
  parts: List<Text> = [css(".forecast p"), "Face the conductor", css("#dialogue")]
  parts.filter(part => not is_in_sight(tab, part, height))
}

test "on a phone, each move leaves its forecast, the button and the dialogue in sight" {
  (width, height) = each((375, 667), (360, 640), (320, 568), (667, 375))
  tab = open_tab("/")
  tab.resize(width, height)
  board(tab, "Pass It On")
  talk(tab, "Priya", "Confide the durian")
  expect out_of_sight(tab, height) == []
  talk(tab, "Mina", "Mention the disguise")
  expect out_of_sight(tab, height) == []
  talk(tab, "Otto", "Mention the kitten")
  expect out_of_sight(tab, height) == []
  expect forecast(tab).ends_with("You'll be put off for a picnic.")
}

// Phones upright and sideways, a tablet and laptops. The lowest windows, like those of a page
// that's zoomed in, can't hold a long forecast and its dialogue together.
const windows: List<(Int, Int)> = [
  (320, 568), (390, 800), (568, 320), (667, 375), (768, 1024), (1280, 600), (993, 520),
  (320, 256), (993, 300),
]

// The forecast's last sentence takes two lines at most.
const last_sentence_height = 40.0

fn expect_the_outcome_in_sight(tab: BrowserTab, height: Int) {
  box = tab.bounding_box(css(".forecast"))
  dialogue = tab.bounding_box(css("#dialogue"))
  if (dialogue.y + dialogue.height - box.y).ceil() < F64(height) {
    expect is_within(box, height) and is_within(dialogue, height)
    return
  }

  words = tab.bounding_box(css(".forecast p"))
  expect words.y + max(0.0, words.height - last_sentence_height) >= 0.0
  expect is_in_sight(tab, css("#dialogue .line:first-child"), height)
}

test "every move on a card shows how the stop will end" {
  set_time_limit(120s)
  at = each(0..windows.size)
  (width, height) = windows[at]
  (route, moves) = each(
    (assorted_routes[at + 2], random_ride(assorted_routes[at + 2].night(), at)),
    (dominoes, longest_chain),
  )
  tab = open_tab("/")
  tab.resize(width, height)
  store_save(tab, save_of([], route: route))
  var ride = Ride(route.night())
  for move in moves {
    if move.partner() is some(seat) {
      tab.click(ride.seating[seat].called)
      tab.click(label(ride, move))
      expect_the_outcome_in_sight(tab, height)
    } else {
      tab.click(label(ride, move))
    }

    _ = ride.play(move)
  }
}

// The whole forecast is in the window, and the button is in sight below it.
fn expect_a_readable_forecast(tab: BrowserTab, width: Int, height: Int) {
  words = tab.bounding_box(css(".forecast p"))
  expect words.y >= 0.0 and words.width > 0.8 * F64(width)
  expect words.y + words.height <= tab.bounding_box("Face the conductor").y
  expect is_in_sight(tab, "Face the conductor", height)
  expect not tab.overflows_horizontally(css("html, .forecast, .forecast p"))
}

fn start_a_chain_of_five(tab: BrowserTab) {
  board(tab, "Family Matters")
  talk(tab, "Mina", "Chat")
  talk(tab, "Anjali", "Mention the kitten")
  tab.click("Confide the durian")
  pass_a_stop(tab)
  talk(tab, "Bruno", "Chat")
  talk(tab, "Anjali", "Mention the sandwich")
  expect forecast(tab)
    == "Priya will tell on Anjali about the teapot. Then Anjali will tell on Mina about the kitten. "
      + "Then Mina will tell on Priya about the disguise. "
      + "Then Anjali will tell on Bruno about the sandwich. "
      + "Then Bruno will tell on you about the durian. You'll be put off for a picnic."
}

test "the move that starts a chain of five shows all of it, and the dialogue" {
  (width, height) = each((320, 568), (1280, 600))
  tab = open_tab("/")
  tab.resize(width, height)
  start_a_chain_of_five(tab)
  expect out_of_sight(tab, height) == []
}

test "a chain of five fits the narrowest phone along with the bus and its button" {
  tab = open_tab("/")
  tab.resize(320, 568)
  start_a_chain_of_five(tab)

  // The move has scrolled the bus away.
  tab.scroll_by(css("#dialogue"), 0.0, -1000.0)
  expect_a_readable_forecast(tab, 320, 568)
}

test "the longest chain can be read on a phone, and never pushes its button out of sight" {
  (width, height) = each((320, 568), (390, 800))
  tab = open_tab("/")
  tab.resize(width, height)
  reopen_with(tab, save_of(longest_chain, route: dominoes))
  expect forecast(tab).split_text("will tell on").list().size == 9
  expect is_in_sight(tab, "Face the conductor", height)

  tab.scroll_by(css(".bus"), 0.0, 200.0)
  expect_a_readable_forecast(tab, width, height)
}

test "the move that makes the longest chain still shows its dialogue on a laptop" {
  height = each(600, 650, 800)
  tab = open_tab("/")
  tab.resize(1280, height)
  reopen_with(tab, save_of(longest_chain[..longest_chain.size - 1], route: dominoes))
  talk(tab, "Anjali", "Mention the disguise")
  expect is_in_sight(tab, css("#dialogue"), height) and is_in_sight(tab, css(".forecast"), height)
}
