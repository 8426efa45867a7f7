// The page fits a narrow window.
import test_tabs { css, open_tab }
import ./helpers/steps { pass_a_stop, scenes, show, talk }

with test_tabs

test "the whole Timetable button shows on a narrow phone" {
  tab = open_tab("/")
  tab.resize(320, 568)
  button = tab.bounding_box("Timetable")
  expect button.x + button.width <= 320.0
}

// The widths are the narrowest that's supported, and those just past each change of layout.
test "no screen or dialog has to be scrolled sideways, at any width" {
  set_time_limit(120s)
  tab = open_tab("/")
  tab.resize(each(320, 481, 577, 993), 700)
  for scene in scenes {
    show(tab, scene)
    expect not tab.overflows_horizontally(css("html, .sheet, .comic"))
  }

  for dialog in ["Rules", "Timetable"] {
    tab.click(dialog)
    expect not tab.overflows_horizontally(css("dialog"))
    tab.press("escape")
  }
}

test "the bus, the card and the comic all fit a phone" {
  tab = open_tab("/")
  tab.resize(360, 740)
  talk(tab, "Otto", "Confide the durian")
  expect not tab.overflows_horizontally(css("html"))
  pass_a_stop(tab)
  tab.click("Face the conductor")
  expect not tab.overflows_horizontally(css("html"))
}
