import test_tabs { css, open_tab }
import ./rules/seats { everyone }

with test_tabs

test "the bus starts with only the durian showing, and its smell at the nearest seats" {
  tab = open_tab("/")
  expect tab.texts(css(".plate"))
    == ["Yusuf", "Anjali", "Mina", "Lena", "Edith", "Otto", "You", "Priya"]
  expect tab.count(css(".pane .prop")) == 1 and tab.count(css(".pane [data-owner=you]")) == 1
  wisps = everyone.map(seat => tab.count(css(".pane[data-seat='{seat}'] .wisp")))
  expect wisps == [0, 1, 1, 0, 0, 1, 0, 1]
}
