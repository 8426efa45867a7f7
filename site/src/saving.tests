import test_tabs { becomes_true, css, open_tab }
import ./helpers/saves { reopen_with, saved_progress, saved_text }
import ./helpers/steps { arrive_in_silence, board, follow_the_hints, pass_a_stop, talk }
import ./rules/planner { plan }
import ./rules/ride { Ride }

with test_tabs

test "a ride survives a reload, and two tabs share its moves" {
  tab = open_tab("/")
  talk(tab, "Mina", "Chat")
  tab.reload()
  expect tab.is_visible("2 moves left") and tab.is_visible("Secrets learned: 1 of 7")

  other = open_tab("/")
  talk(other, "Edith", "Chat")
  talk(tab, "Yusuf", "Chat")
  expect tab.is_visible("0 moves left") and other.is_visible("0 moves left")
}

test "Undo takes back a move with all that it taught you, and even an inspection" {
  tab = open_tab("/")
  expect tab.is_disabled("Undo")
  talk(tab, "Mina", "Chat")
  tab.click("Face the conductor")
  tab.click("Undo")
  expect tab.is_visible("2 moves left") and tab.count(css(".pane [data-owner=mina]")) == 1
  tab.click("Undo")
  expect tab.is_visible("3 moves left") and tab.count(css(".pane [data-owner=mina]")) == 0
}

test "a stretch that went badly can be tried again, and a quiet one needn't be" {
  tab = open_tab("/")
  talk(tab, "Mina", "Chat")
  tab.click("Face the conductor")
  expect not tab.is_visible("Try that stretch again")
  tab.click("Drive on")
  talk(tab, "Lena", "Chat")
  tab.click("Face the conductor")
  tab.click("Try that stretch again")
  expect tab.texts(css("[aria-current=step]")) == ["Owl Bridge"] and tab.is_visible("3 moves left")
  expect tab.count(css(".stamp")) == 0 and tab.is_visible("Mina has a kitten in her hoodie.")
}

test "the timetable stamps each ending on its own night, and closing it keeps the ride" {
  tab = open_tab("/")
  pass_a_stop(tab)
  pass_a_stop(tab)
  tab.click("Face the conductor")
  expect not tab.is_visible("Take the next bus")
  tab.click("Start the night over")
  arrive_in_silence(tab)
  tab.click("Take the next bus")
  expect tab.is_visible("Family Matters")
  talk(tab, "Otto", "Chat")

  tab.click("Timetable")
  expect tab.texts(css(".departure:first-child .honor"))
    == ["Arrived", "Not a word", "Picnic for 2"]
  expect tab.count(css(".honor")) == 3
  tab.press("escape")
  expect tab.is_visible("2 moves left")
  tab.click("Timetable")
  tab.click("Board Dominoes")
  expect tab.texts(css("h2")) == ["Dominoes"] and tab.is_visible("3 moves left")
}

test "a save that's damaged, or breaks the rules, still leaves a ride to play" {
  tab = open_tab("/")
  reopen_with(tab, each("\{", `{"route":{"timetabled":99},"moves":[{"cover":0},{"chat":1}]}`))
  expect tab.is_visible("3 moves left")
  talk(tab, "Mina", "Chat")
  expect tab.is_visible("2 moves left")
}

test "the mystery bus is dealt once, and is the same after a reload" {
  set_time_limit(120s)
  tab = open_tab("/")
  tab.click("Timetable")
  tab.click("Board The Mystery Bus")
  expect becomes_true(10s, () => tab.texts(css("h2")) == ["The Mystery Bus"])
  aboard = tab.texts(css(".plate"))
  tab.reload()
  expect tab.texts(css("h2")) == ["The Mystery Bus"] and tab.texts(css(".plate")) == aboard
}

test "every mystery bus that's offered can arrive in silence" {
  set_time_limit(120s)
  tab = open_tab("/")
  var routes = Set<Text>()
  for _ in 0..6 {
    tab.click("Timetable")
    tab.click("Board The Mystery Bus")
    expect becomes_true(10s, () => tab.texts(css("h2")) == ["The Mystery Bus"])
    routes.add(saved_text(tab))
    start = Ride(saved_progress(tab).route.night())
    moves = plan(start) else panic("the planner can't win it")
    expect start.after(moves)?.ending() == :silent_arrival
  }

  expect routes.size == 6
}

test "every whispering bus that's offered has talkers, opens with a whisper, and survives a reload" {
  set_time_limit(120s)
  tab = open_tab("/")
  for _ in 0..6 {
    board(tab, "The Whispering Bus")
    expect becomes_true(10s, () => tab.texts(css("h2")) == ["The Whispering Bus"])
    expect 2 <= tab.count(css(".pane .talker-mark")) <= 3
    pass_a_stop(tab)
    expect tab.has_text(css("#dialogue"), " whispers to ")
    screen = tab.screen()
    tab.reload()
    expect tab.screen() == screen
  }
}

test "a dealt bus keeps its own honors, and leads to another of its kind" {
  set_time_limit(120s)
  (title, row) = each(("The Mystery Bus", 6), ("The Whispering Bus", 7))
  tab = open_tab("/")
  board(tab, title)
  expect becomes_true(10s, () => tab.texts(css("h2")) == [title])
  follow_the_hints(tab)
  first = saved_progress(tab).route
  tab.click("Take the next bus")
  expect becomes_true(10s, () => tab.texts(css("h2")) == [title])
  expect saved_progress(tab).route != first

  tab.click("Timetable")
  expect tab.texts(css(".departure:nth-child({row}) .honor")) == ["Arrived", "Not a word"]
  expect tab.count(css(".honor")) == 2
}

test "picking the other dealt bus while you wait boards that one" {
  tab = open_tab("/")
  board(tab, "The Mystery Bus")
  expect tab.is_visible("Waiting for the mystery bus…")
  board(tab, "The Whispering Bus")
  expect tab.is_visible("Waiting for the whispering bus…")
  expect becomes_true(10s, () => tab.texts(css("h2")) == ["The Whispering Bus"])
}

test "a ride and honors that were saved before there were talkers still open" {
  tab = open_tab("/")
  reopen_with(
    tab,
    `{"route":{"timetabled":3},"moves":[{"confide":[7,6]},{"ask":[7,"back_me"]}],"honors":{"The Mystery Bus":{"has_arrived":true}}}`,
  )
  expect tab.is_visible("Overripe") and tab.is_visible("1 move left")
  tab.click("Timetable")
  expect tab.texts(css(".departure:nth-child(6) .honor")) == ["Arrived"]
}
