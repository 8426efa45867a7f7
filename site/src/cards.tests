import test_tabs { BrowserTab, css, open_tab }
import ./helpers/steps { pass_a_stop, talk, warnings_about }

with test_tabs

test "before any move, the cards say who will tell on you, and where" {
  tab = open_tab("/")
  for passenger in ["Anjali", "Mina", "Otto", "Priya"] {
    expect warnings_about(tab, passenger) == ["As things stand, will tell on you at Nether Wallop."]
  }

  for passenger in ["Lena", "Edith"] {
    expect warnings_about(tab, passenger) == ["As things stand, will tell on you at Terminus."]
  }

  expect warnings_about(tab, "Yusuf") == []
}

test "loyalty puts off the stop at which an exposed passenger would turn, and a tie is silence" {
  tab = open_tab("/")
  talk(tab, "Mina", "Confide the durian")
  tab.click("Chat")
  expect warnings_about(tab, "Mina") == ["If exposed, will turn on you at Owl Bridge."]
  tab.click("Cover for them")
  expect warnings_about(tab, "Mina") == ["If exposed, will turn on you at Nether Wallop."]
}

test "the warnings count an open window, and a smell that has yet to give you away" {
  tab = open_tab("/")
  talk(tab, "Otto", "Confide the durian")
  talk(tab, "Mina", "Mention the ferry ticket")
  talk(tab, "Otto", "Open your window")
  expect warnings_about(tab, "Otto") == ["If exposed, will take you down too."]
  expect warnings_about(tab, "Mina") == ["If exposed, will turn on you at Nether Wallop."]
  expect tab.has_text(css(".stances"), "Doesn't know about the durian")
  expect warnings_about(tab, "Edith") == [] and warnings_about(tab, "Priya") == []
  expect warnings_about(tab, "Anjali") == ["As things stand, will tell on you at Nether Wallop."]
}

test "a card has both warnings where exposure would bring the stop forward" {
  tab = open_tab("/")
  talk(tab, "Edith", "Confide the durian")

  // Edith has a loyalty of 2 and no fear, and her smell goes 0, 1, 2, 3.
  expect warnings_about(tab, "Edith") == [
    "As things stand, will tell on you at Terminus.",
    "If exposed, will turn on you at Owl Bridge.",
  ]
}

test "someone who will tell on you at the coming stop has no warning about a later one" {
  tab = open_tab("/")
  pass_a_stop(tab)
  pass_a_stop(tab)
  talk(tab, "Mina", "Chat")
  expect tab.is_visible("Knows about the durian, and will tell.")
  expect warnings_about(tab, "Mina") == []
}

test "an exposed passenger's grudges share one row, once you've talked to her" {
  tab = open_tab("/")
  pass_a_stop(tab)
  pass_a_stop(tab)
  tab.click("Mina")
  expect tab.count(css(".stance")) == 1
  tab.click("Chat")
  expect tab.texts(css(".stance .words"))
    == ["Knows about the durian, and will tell.", "Resents 6 passengers, but has nothing to tell."]
  expect tab.texts(css(".grudges")) == [
    "Growing grudges: Otto 7 (loyalty 1), Yusuf 3, Anjali 3, Lena 3 (loyalty 2), Edith 3, Priya 3",
  ]
}

test "a grudge gets its own row back when there's something to tell" {
  tab = open_tab("/")
  talk(tab, "Edith", "Chat")
  pass_a_stop(tab)
  pass_a_stop(tab)
  talk(tab, "Mina", "Mention the ferry ticket")
  expect tab.texts(css(".stance .words"))[1..]
    == ["Knows Otto's secret, and will tell.", "Resents 5 passengers, but has nothing to tell."]
  expect not tab.has_text(css(".stance:last-child"), "Otto")
}

// What's written under a button's label.
fn detail(tab: BrowserTab, offer: Str) -> Text {
  tab.texts(css(".offer[aria-label='{offer}'] small")).join("")
}

test "a move that works only once says so afterward" {
  tab = open_tab("/")
  offers = ["Confide the durian", "Cover for them", "Back me up"]
  for offer in offers { talk(tab, "Otto", offer) }
  expect offers.map(offer => detail(tab, offer))
    == ["They already know", "It only works once", "They already do"]
}

test "a favor is refused for an open window first, and otherwise for want of loyalty" {
  tab = open_tab("/")
  talk(tab, "Otto", "Confide the durian")
  tab.click("Open your window")
  tab.click("Priya")
  expect detail(tab, "Open your window") == "One is open on this deck"
  expect detail(tab, "Back me up") == "Needs loyalty 2"
}

test "an exposed secret is on its owner's card, and is counted but struck out in the notebook" {
  tab = open_tab("/")
  pass_a_stop(tab)
  pass_a_stop(tab)
  expect tab.is_visible("Secrets learned: 1 of 7")
  expect tab.texts(css(".secrets s")) == ["Mina has a kitten in her hoodie."]
  tab.click("Mina")
  expect tab.texts(css(".secret"))
    == ["Mina has a kitten in her hoodie. Everyone has heard, so there's nothing left to fear."]
}
