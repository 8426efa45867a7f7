import test_tabs { BrowserTab, css, open_tab }
import ./rules/seats { everyone }

with test_tabs

test "the bus starts with only the durian showing, and its smell at the nearest seats" {
  tab = open_tab("/")
  expect tab.texts(css(".plate"))
    == ["Yusuf", "Anjali", "Mina", "Lena", "Edith", "Otto", "You", "Priya"]
  expect tab.count(css(".pane .prop")) == 1 and tab.count(css(".pane [data-owner=you]")) == 1
  wisps = everyone.map(seat => tab.count(css(".pane[data-seat='{seat}'] .wisp")))
  expect wisps == [0, 1, 1, 0, 0, 1, 0, 1]
}

test "a confidence shows on the card, on the bus and in the notebook" {
  tab = open_tab("/")
  expect tab.is_visible("Secrets learned: 0 of 7")
  tab.click("Otto")
  expect tab.texts(css(".secret")) == ["Carrying something, and will tell you what at loyalty 2."]
  expect tab.texts(css(".smell b")) == ["1", "2", "3", "4"]
  expect tab.count(css(".stance")) == 1 and tab.count(css(".yarn")) == 0

  tab.click("Confide the durian")
  expect tab.texts(css(".stance .words")) == [
    "Knows about the durian, but is too loyal to tell.",
    "Knows Mina's secret, but is too loyal to tell.",
  ]
  expect tab.texts(css(".figures span"))
    == ["annoyance 1", "loyalty 2 + fear 3", "annoyance 1", "loyalty 1 + fear 0"]
  expect tab.is_visible("If exposed, will take you down too.")
  expect beads(tab, 5) == [1, 2, 3]
  expect tab.count(css(".yarn")) == 2 and tab.count(css(".yarn.loyal[data-ends='5>2']")) == 1
  expect tab.count(css(".pane[data-seat='5'] [data-owner=otto]")) == 1

  tab.click("You")
  expect tab.is_visible("Secrets learned: 1 of 7")
  expect tab.texts(css(".secrets li")) == ["Otto is traveling on a ferry ticket."]
}

fn beads(tab: BrowserTab, seat: Int) -> List<Int> {
  ["annoyance", "loyalty", "fear"].map(
    kind => Int(tab.count(css(".seat[data-seat='{seat}'] .{kind}")))
  )
}

test "a move that's refused says why, and only secrets that you've learned can be passed on" {
  tab = open_tab("/")
  tab.click("Edith")
  expect tab.is_disabled("Cover for them") and tab.is_visible("Learn their secret first")
  expect tab.is_disabled("Back me up") and not tab.is_visible("Pass on a secret")
  tab.double_click("Chat")
  expect tab.is_disabled("Chat") and beads(tab, 4) == [0, 1, 0]
  expect tab.is_visible("Pass on a secret") and tab.is_disabled("Mention the ferry ticket")
  tab.click("Mina")
  tab.click("Mention the ferry ticket")
  expect tab.texts(css(".stance .words")).has("Knows Otto's secret, but is too loyal to tell.")
}
