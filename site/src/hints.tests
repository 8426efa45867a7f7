import test_tabs { BrowserTab, becomes_true, css, open_tab }
import ./steps { pass_a_stop, talk }

with test_tabs

// Does what each hint says, until the night ends.
fn follow_the_hints(tab: BrowserTab) {
  while tab.count(css(".finale")) == 0 {
    if tab.is_visible("Drive on") { tab.click("Drive on") }
    tab.click("Hint")
    if tab.count(css(".hinted")) == 1 {
      label = tab.attribute(css(".hinted"), "aria-label") else ""
      passenger = tab.attribute(css(".seat[aria-pressed=true]"), "aria-label") else ""
      expect tab.texts(css(".hint")) == ["The durian: Go to {passenger}, and try “{label}”."]
      tab.click(css(".hinted"))
    } else {
      expect tab.has_text(css(".hint"), "Face the conductor.")
      tab.click("Face the conductor")
    }

    expect tab.count(css(".hint")) == 0
  }
}

test "following every hint wins the hardest night in silence" {
  set_time_limit(120s)
  tab = open_tab("/")
  tab.click("Timetable")
  tab.click("Board Overripe")
  follow_the_hints(tab)
  expect tab.texts(css(".finale h2")) == ["A silent arrival"] and tab.is_disabled("Hint")
  tab.click("Take the next bus")
  expect becomes_true(10s, () => tab.is_visible("The Mystery Bus"))
}

test "Overripe can still be won in silence after confiding in Priya, and the hints show how" {
  set_time_limit(120s)
  tab = open_tab("/")
  tab.click("Timetable")
  tab.click("Board Overripe")
  talk(tab, "Priya", "Confide the durian")
  follow_the_hints(tab)
  expect tab.texts(css(".finale h2")) == ["A silent arrival"]
}

test "the durian admits when it sees no way home, and thinks again after Undo" {
  set_time_limit(120s)
  tab = open_tab("/")
  pass_a_stop(tab)
  pass_a_stop(tab)
  tab.click("Hint")
  expect tab.has_text(css(".hint"), "I can't see a way home")
  for _ in 0..4 { tab.click("Undo") }
  expect tab.count(css(".hint")) == 0
  tab.click("Hint")
  expect tab.has_text(css(".hint"), "Go to ")
}

test "a hint goes when another tab makes a move" {
  tab = open_tab("/")
  tab.click("Hint")
  expect tab.count(css(".hint")) == 1
  talk(open_tab("/"), "Yusuf", "Chat")
  expect tab.count(css(".hint")) == 0 and tab.is_visible("2 moves left")
}

test "the rules open over the ride, and close again" {
  tab = open_tab("/")
  tab.click("Rules")
  expect tab.is_visible("How to smuggle a durian")
  tab.click("Back to the bus")
  expect not tab.is_visible("How to smuggle a durian")
}

test "going your own way gets you a fresh hint" {
  tab = open_tab("/")
  tab.click("Hint")
  expect tab.count(css(".hinted")) == 1
    and tab.count(css(".seat[aria-pressed=true][aria-label=Yusuf]")) == 0
  talk(tab, "Yusuf", "Chat")
  talk(tab, "Edith", "Chat")
  talk(tab, "Lena", "Chat")
  tab.click("Hint")
  expect tab.has_text(css(".hint"), "Face the conductor.")
}
