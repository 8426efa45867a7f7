import test_tabs { BrowserTab, css, open_tab }
import ./rules/ride { Move }
import ./steps { board, pass_a_stop, scenes, show, talk }

with test_tabs

test "the whole Timetable button shows on a narrow phone" {
  tab = open_tab("/")
  tab.resize(320, 568)
  button = tab.bounding_box("Timetable")
  expect button.x + button.width <= 320.0
}

fn is_in_sight(tab: BrowserTab, button: Str, height: Int) -> Bool {
  box = tab.bounding_box(button)
  box.y >= 0.0 and box.y + box.height <= F64(height)
}

test "picking Mina on a phone leaves her Chat button in sight" {
  tab = open_tab("/")
  tab.resize(390, 800)
  tab.click("Mina")
  expect is_in_sight(tab, "Chat", 800)
}

// On the second screen, Mina is exposed and has the longest card.
test "whoever you pick, on whatever screen, their Chat button is in sight" {
  set_time_limit(120s)
  (width, height) = each((390, 800), (320, 568), (800, 390), (1280, 600))
  tab = open_tab("/")
  tab.resize(width, height)
  for scene in [List<Move>(), scenes[0]] {
    show(tab, scene)
    for passenger in tab.texts(css(".plate")).filter(name => name != "You") {
      tab.click(passenger)
      expect (passenger, is_in_sight(tab, "Chat", height)) == (passenger, true)
    }
  }
}

// The widths are the narrowest that's supported, and those just past each change of layout.
test "no screen or dialog has to be scrolled sideways, at any width" {
  set_time_limit(120s)
  tab = open_tab("/")
  tab.resize(each(320, 481, 577, 993), 700)
  for scene in scenes {
    show(tab, scene)
    expect not tab.overflows_horizontally(css("html, .sheet, .comic"))
  }

  for dialog in ["Rules", "Timetable"] {
    tab.click(dialog)
    expect not tab.overflows_horizontally(css("dialog"))
    tab.press("escape")
  }
}

test "a talker's card and the whispers fit the narrowest phone, with Chat in sight" {
  tab = open_tab("/")
  tab.resize(320, 568)
  board(tab, "Pass It On")
  talk(tab, "Lena", "Confide the durian")
  tab.click("Back me up")
  pass_a_stop(tab)
  talk(tab, "Anjali", "Chat")
  tab.click("Anjali")
  expect tab.count(css(".whisper")) == 2 and is_in_sight(tab, "Chat", 568)
  expect not tab.overflows_horizontally(css("html, .sheet"))
}
