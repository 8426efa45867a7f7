// The Hint button.
import test_tabs { BrowserTab, css, open_tab }
import ./helpers/outings { assorted_routes, random_ride }
import ./helpers/saves { save_of, store_save }
import ./helpers/steps { boarded, follow_the_hints, pass_a_stop, talk }
import ./rules/night { Night }
import ./rules/ride { Move, Ride }

with test_tabs

test "following every hint wins the hardest night in silence" {
  set_time_limit(120s)
  tab = open_tab("/")
  tab.click("Timetable")
  tab.click("Board Overripe")
  follow_the_hints(tab)
  expect tab.texts(css(".finale h2")) == ["A silent arrival"] and tab.is_disabled("Hint")
  tab.click("Take the next bus")
  expect tab.texts(css("h2")) == ["Pass It On"]
}

test "Overripe can still be won in silence after confiding in Priya, and the hints show how" {
  set_time_limit(120s)
  tab = open_tab("/")
  tab.click("Timetable")
  tab.click("Board Overripe")
  talk(tab, "Priya", "Confide the durian")
  follow_the_hints(tab)
  expect tab.texts(css(".finale h2")) == ["A silent arrival"]
}

test "following the hints from the start of Pass It On ends in a silent arrival" {
  set_time_limit(120s)
  tab = boarded("Pass It On")
  follow_the_hints(tab)
  expect tab.texts(css(".finale h2")) == ["A silent arrival"]
}

test "the hint can suggest keeping it to yourself" {
  set_time_limit(120s)
  tab = boarded("Pass It On")
  talk(tab, "Mr. Tall", "Confide the durian")
  talk(tab, "Anjali", "Confide the durian")
  tab.click("Hint")
  expect tab.texts(css(".hint")) == ["The durian: Go to Anjali, and try “Keep it to yourself”."]
  follow_the_hints(tab)
  expect tab.texts(css(".finale h2")) == ["A silent arrival"]
}

test "the durian admits when it sees no way home, and thinks again after Undo" {
  set_time_limit(120s)
  tab = open_tab("/")
  pass_a_stop(tab)
  pass_a_stop(tab)
  tab.click("Hint")
  expect tab.texts(css(".hint")) == [
    "The durian: I can't see a way home from here, though I may have missed one. Press Undo 2 times, or start planning the picnic.",
  ]
  for _ in 0..2 { tab.click("Undo") }
  expect tab.count(css(".hint")) == 0
  tab.click("Hint")
  expect tab.has_text(css(".hint"), "Go to ")
}

test "moves that are made after the ride is lost have to be undone too" {
  tab = open_tab("/")
  pass_a_stop(tab)
  pass_a_stop(tab)
  for passenger in ["Yusuf", "Edith", "Lena"] { talk(tab, passenger, "Chat") }
  expect undos_advised(tab) == 5
}

// Presses Hint, and gives none if it offers a move.
fn undos_advised(tab: BrowserTab) -> Int? {
  tab.click("Hint")
  advice = try tab.texts(css(".hint"))[0].cut_text("Press Undo ").1
  advice.cut(' ').0.to_int()
}

test "undoing as often as the hint says, and no less, leads to hints that get the durian home" {
  set_time_limit(120s)
  route = assorted_routes[each(0..assorted_routes.size)]
  tab = open_tab("/")
  store_save(tab, save_of(lost_ride(route.night()), route: route))
  undos = undos_advised(tab) else panic("the hint didn't give up")
  for left in reverse 0..undos {
    tab.click("Undo")
    if left > 0 and not tab.is_disabled("Hint") { expect undos_advised(tab) == left }
  }

  expect undos_advised(tab) is none
  is_silent = not tab.has_text(css(".hint"), "not in silence")
  follow_the_hints(
    tab,
    caveat: if is_silent { "" } else { "I can get us home, but not in silence. " },
  )
  expect tab.texts(css(".finale h2"))
    == [if is_silent { "A silent arrival" } else { "An awkward arrival" }]
}

// A random ride that ends in a picnic, up to the moment before the conductor is faced.
fn lost_ride(night: Night) -> List<Move> {
  for seed in 0..100 {
    moves = random_ride(night, seed)
    if Ride(night).after(moves)?.ending() == :picnic { return moves[..moves.size - 1] }
  }

  panic("every ride got home")
}

test "the hint doesn't send you back on a night that it can't win from the start" {
  tab = open_tab("/")
  store_save(tab, save_of([:chat(0)], route: :mystery(11)))
  tab.click("Hint")
  expect tab.has_text(css(".hint"), "may have missed one. Take another bus, or start planning")
}

test "a hint goes when another tab makes a move" {
  tab = open_tab("/")
  tab.click("Hint")
  expect tab.count(css(".hint")) == 1
  talk(open_tab("/"), "Yusuf", "Chat")
  expect tab.count(css(".hint")) == 0 and tab.is_visible("2 moves left")
}

test "going your own way gets you a fresh hint" {
  tab = open_tab("/")
  tab.click("Hint")
  expect tab.count(css(".hinted")) == 1
    and tab.count(css(".seat[aria-pressed=true][aria-label=Yusuf]")) == 0
  talk(tab, "Yusuf", "Chat")
  talk(tab, "Edith", "Chat")
  talk(tab, "Lena", "Chat")
  tab.click("Hint")
  expect tab.has_text(css(".hint"), "Face the conductor.")
}
