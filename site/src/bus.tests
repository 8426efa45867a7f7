// The bus, its threads and faces, and the route above it.
import test_tabs { BrowserTab, css, open_tab }
import ./helpers/steps { pass_a_stop, talk }
import ./rules/seats { everyone }

with test_tabs

test "the bus starts with only the durian showing, and its smell at the nearest seats" {
  tab = open_tab("/")
  expect tab.texts(css(".plate"))
    == ["Yusuf", "Anjali", "Mina", "Lena", "Edith", "Otto", "You", "Priya"]
  expect tab.count(css(".pane .prop")) == 1 and tab.count(css(".pane [data-owner=you]")) == 1
  wisps = everyone.map(seat => tab.count(css(".pane[data-seat='{seat}'] .wisp")))
  expect wisps == [0, 1, 1, 0, 0, 1, 0, 1]
}

test "the route shows the next stop, and the moves run out and come back" {
  tab = open_tab("/")
  expect tab.texts(css("[aria-current=step]")) == ["Gasworks"] and tab.is_visible("3 moves left")
  talk(tab, "Edith", "Chat")
  talk(tab, "Yusuf", "Chat")
  expect tab.is_visible("1 move left") and tab.count(css(".moves .spent")) == 2
  talk(tab, "Lena", "Chat")
  tab.click("Mina")
  expect tab.is_visible("0 moves left") and tab.is_disabled("Chat")
  expect tab.is_visible("There's no more time to talk before this stop.")
  pass_a_stop(tab)
  expect tab.texts(css("[aria-current=step]")) == ["Owl Bridge"] and tab.is_visible("3 moves left")
}

// The knot at a thread's start, and the tip of its arrow, as distances across the picture.
fn ends_of(tab: BrowserTab, thread: Str) -> (Int?, Int?) {
  knot = tab.attribute(css(".yarn[data-ends='{thread}'] circle"), "cx") else ""
  arrow = tab.attribute(css(".yarn[data-ends='{thread}'] path.knot"), "transform") else ""
  (knot.to_int(), arrow.strip_prefix("translate(")?.cut(' ').0.to_int())
}

test "a thread points from the one who knows to the one who's known about" {
  tab = open_tab("/")
  talk(tab, "Edith", "Chat")

  // Edith's window runs from 182 to 360, and Otto's from 376 to 554.
  (some(knot), some(arrow)) = ends_of(tab, "4>5") else panic("the thread has no ends")
  expect 182 < knot < 360 and 376 < arrow < 554
}

test "faces, and the warning about being taken down, follow the scales" {
  tab = open_tab("/")
  mood = "data-mood"
  expect tab.attribute(css(".pane .mina"), mood) == "queasy"
  expect tab.attribute(css(".pane .you"), mood) == "calm"
  talk(tab, "Mina", "Confide the durian")
  expect tab.texts(css(".secret"))
    == ["Mina has a kitten in her hoodie. Knowing it is worth 3 fear."]
  expect tab.attribute(css(".pane .mina"), mood) == "happy"

  // Bitterness would bring her annoyance to 3, which beats a loyalty of 2 but not of 3.
  expect tab.is_visible("If exposed, will take you down too.")
  tab.click("Chat")
  expect not tab.is_visible("If exposed, will take you down too.")
  pass_a_stop(tab)
  expect tab.attribute(css(".pane .otto"), mood) == "cross"
  expect tab.attribute(css(".pane .you"), mood) == "nervous"
}
