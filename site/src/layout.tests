import test_tabs { css, open_tab }

with test_tabs

test "the whole Timetable button shows on a narrow phone" {
  tab = open_tab("/")
  tab.resize(320, 568)
  button = tab.bounding_box("Timetable")
  expect button.x + button.width <= 320.0
}
