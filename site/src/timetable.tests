// The timetable, its honors, and the buses that are dealt at random.
import test_tabs { becomes_true, css, open_tab }
import ./helpers/saves { saved_progress, saved_text }
import ./helpers/steps { arrive_in_silence, board, follow_the_hints, pass_a_stop, talk }
import ./rules/planner { plan }
import ./rules/ride { Ride }

with test_tabs

test "the timetable stamps each ending on its own night, and closing it keeps the ride" {
  tab = open_tab("/")
  pass_a_stop(tab)
  pass_a_stop(tab)
  tab.click("Face the conductor")
  expect not tab.is_visible("Take the next bus")
  tab.click("Start the night over")
  arrive_in_silence(tab)
  tab.click("Take the next bus")
  expect tab.is_visible("Family Matters")
  talk(tab, "Otto", "Chat")

  tab.click("Timetable")
  expect tab.texts(css(".departure:first-child .honor"))
    == ["Arrived", "Not a word", "Picnic for 2"]
  expect tab.count(css(".honor")) == 3
  tab.press("escape")
  expect tab.is_visible("2 moves left")
  tab.click("Timetable")
  tab.click("Board Dominoes")
  expect tab.texts(css("h2")) == ["Dominoes"] and tab.is_visible("3 moves left")
}

test "the mystery bus is dealt once, and is the same after a reload" {
  set_time_limit(120s)
  tab = open_tab("/")
  tab.click("Timetable")
  tab.click("Board The Mystery Bus")
  expect becomes_true(10s, () => tab.texts(css("h2")) == ["The Mystery Bus"])
  aboard = tab.texts(css(".plate"))
  tab.reload()
  expect tab.texts(css("h2")) == ["The Mystery Bus"] and tab.texts(css(".plate")) == aboard
}

test "every mystery bus that's offered can arrive in silence" {
  set_time_limit(120s)
  tab = open_tab("/")
  var routes = Set<Text>()
  for _ in 0..6 {
    tab.click("Timetable")
    tab.click("Board The Mystery Bus")
    expect becomes_true(10s, () => tab.texts(css("h2")) == ["The Mystery Bus"])
    routes.add(saved_text(tab))
    start = Ride(saved_progress(tab).route.night())
    moves = plan(start) else panic("the planner can't win it")
    expect start.after(moves)?.ending() == :silent_arrival
  }

  expect routes.size == 6
}

test "every whispering bus that's offered has talkers, opens with a whisper, and survives a reload" {
  set_time_limit(120s)
  tab = open_tab("/")
  for _ in 0..6 {
    board(tab, "The Whispering Bus")
    expect becomes_true(10s, () => tab.texts(css("h2")) == ["The Whispering Bus"])
    expect 2 <= tab.count(css(".pane .talker-mark")) <= 3
    pass_a_stop(tab)
    expect tab.has_text(css("#dialogue"), " whispers to ")
    screen = tab.screen()
    tab.reload()
    expect tab.screen() == screen
  }
}

test "a dealt bus keeps its own honors, and leads to another of its kind" {
  set_time_limit(120s)
  (title, row) = each(("The Mystery Bus", 6), ("The Whispering Bus", 7))
  tab = open_tab("/")
  board(tab, title)
  expect becomes_true(10s, () => tab.texts(css("h2")) == [title])
  follow_the_hints(tab)
  first = saved_progress(tab).route
  tab.click("Take the next bus")
  expect becomes_true(10s, () => tab.texts(css("h2")) == [title])
  expect saved_progress(tab).route != first

  tab.click("Timetable")
  expect tab.texts(css(".departure:nth-child({row}) .honor")) == ["Arrived", "Not a word"]
  expect tab.count(css(".honor")) == 2
}

test "picking the other dealt bus while you wait boards that one" {
  tab = open_tab("/")
  board(tab, "The Mystery Bus")
  expect tab.is_visible("Waiting for the mystery bus…")
  board(tab, "The Whispering Bus")
  expect tab.is_visible("Waiting for the whispering bus…")
  expect becomes_true(10s, () => tab.texts(css("h2")) == ["The Whispering Bus"])
}
