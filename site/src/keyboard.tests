import test_tabs { css, open_tab }
import ./steps { talk }

with test_tabs

test "pressing Enter twice on Timetable keeps the ride" {
  tab = open_tab("/")
  talk(tab, "Otto", "Chat")
  tab.press_in("Timetable", "enter")
  tab.press("enter")
  tab.reload()
  expect tab.texts(css(".moves")) == ["2 moves left"]
}
