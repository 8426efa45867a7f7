// A passenger's card, and the notebook. The warnings on a card are in warnings.tests.
import test_tabs { BrowserTab, css, open_tab }
import ./helpers/steps { pass_a_stop, talk }

with test_tabs

fn beads(tab: BrowserTab, seat: Int) -> List<Int> {
  ["annoyance", "loyalty", "fear"].map(
    kind => Int(tab.count(css(".seat[data-seat='{seat}'] .{kind}")))
  )
}

test "a confidence shows on the card, on the bus and in the notebook" {
  tab = open_tab("/")
  expect tab.is_visible("Secrets learned: 0 of 7")
  tab.click("Otto")
  expect tab.texts(css(".secret")) == ["Carrying something, and will tell you what at loyalty 2."]
  expect tab.texts(css(".smell b")) == ["1", "2", "3", "4"]
  expect tab.count(css(".stance")) == 1 and tab.count(css(".yarn")) == 0

  tab.click("Confide the durian")
  expect tab.texts(css(".stance .words")) == [
    "Knows about the durian, but is too loyal to tell.",
    "Knows Mina's secret, but is too loyal to tell.",
  ]
  expect tab.texts(css(".figures span"))
    == ["annoyance 1", "loyalty 2 + fear 3", "annoyance 1, a growing grudge", "loyalty 1 + fear 0"]
  expect tab.is_visible("If exposed, will take you down too.")
  expect beads(tab, 5) == [1, 2, 3]
  expect tab.count(css(".yarn")) == 2 and tab.count(css(".yarn.loyal[data-ends='5>2']")) == 1
  expect tab.count(css(".pane[data-seat='5'] [data-owner=otto]")) == 1

  tab.click("You")
  expect tab.is_visible("Secrets learned: 1 of 7")
  expect tab.texts(css(".secrets li")) == ["Otto is traveling on a ferry ticket."]
}

test "favors show on the bus and on the card" {
  tab = open_tab("/")
  talk(tab, "Lena", "Confide the durian")
  tab.click("Back me up")
  expect tab.is_visible("Has promised to back you up.")

  // Lena knows Priya's secret, which is worth 4, and has used up one of her 2 loyalty.
  expect beads(tab, 7) == [1, 0, 4] and beads(tab, 3) == [0, 1, 2]
  pass_a_stop(tab)
  talk(tab, "Mina", "Confide the durian")
  expect tab.is_visible("Smell −2 upstairs. Lena will resent the draft")
  tab.click("Open your window")
  expect tab.count(css(".opening")) == 1 and tab.count(css(".pane[data-seat='2'] .opening")) == 1
  expect tab.texts(css(".smell b")) == ["0", "1", "2"]
  tab.click("Lena")
  expect tab.texts(css(".figures span")).has("annoyance 2, a growing grudge")
}

test "an exposed passenger's grudges share one row, once you've talked to her" {
  tab = open_tab("/")
  pass_a_stop(tab)
  pass_a_stop(tab)
  tab.click("Mina")
  expect tab.count(css(".stance")) == 1
  tab.click("Chat")
  expect tab.texts(css(".stance .words"))
    == ["Knows about the durian, and will tell.", "Resents 6 passengers, but has nothing to tell."]
  expect tab.texts(css(".grudges")) == [
    "Growing grudges: Otto 7 (loyalty 1), Yusuf 3, Anjali 3, Lena 3 (loyalty 2), Edith 3, Priya 3",
  ]
}

test "a grudge gets its own row back when there's something to tell" {
  tab = open_tab("/")
  talk(tab, "Edith", "Chat")
  pass_a_stop(tab)
  pass_a_stop(tab)
  talk(tab, "Mina", "Mention the ferry ticket")
  expect tab.texts(css(".stance .words"))[1..]
    == ["Knows Otto's secret, and will tell.", "Resents 5 passengers, but has nothing to tell."]
  expect not tab.has_text(css(".stance:last-child"), "Otto")
}

// What's written under a button's label.
fn detail(tab: BrowserTab, offer: Str) -> Text {
  tab.texts(css(".offer[aria-label='{offer}'] small")).join("")
}

test "a move that's refused says why, and only secrets that you've learned can be passed on" {
  tab = open_tab("/")
  tab.click("Edith")
  expect tab.is_disabled("Cover for them") and tab.is_visible("Learn their secret first")
  expect tab.is_disabled("Back me up") and not tab.is_visible("Pass on a secret")
  tab.double_click("Chat")
  expect tab.is_disabled("Chat") and beads(tab, 4) == [0, 1, 0]
  expect tab.is_visible("Pass on a secret") and tab.is_disabled("Mention the ferry ticket")
  tab.click("Mina")
  tab.click("Mention the ferry ticket")
  expect tab.texts(css(".stance .words")).has("Knows Otto's secret, but is too loyal to tell.")
}

test "a move that works only once says so afterward" {
  tab = open_tab("/")
  offers = ["Confide the durian", "Cover for them", "Back me up"]
  for offer in offers { talk(tab, "Otto", offer) }
  expect offers.map(offer => detail(tab, offer))
    == ["They already know", "It only works once", "They already do"]
}

test "a favor is refused for an open window first, and otherwise for want of loyalty" {
  tab = open_tab("/")
  talk(tab, "Otto", "Confide the durian")
  tab.click("Open your window")
  tab.click("Priya")
  expect detail(tab, "Open your window") == "One is open on this deck"
  expect detail(tab, "Back me up") == "Needs loyalty 2"
}

test "an exposed secret is on its owner's card, and is counted but struck out in the notebook" {
  tab = open_tab("/")
  pass_a_stop(tab)
  pass_a_stop(tab)
  expect tab.is_visible("Secrets learned: 1 of 7")
  expect tab.texts(css(".secrets s")) == ["Mina has a kitten in her hoodie."]
  tab.click("Mina")
  expect tab.texts(css(".secret"))
    == ["Mina has a kitten in her hoodie. Everyone has heard, so there's nothing left to fear."]
}
