// The warnings on a passenger's card.
import test_tabs { css, open_tab }
import ./helpers/steps { boarded, pass_a_stop, talk, warnings_about }

with test_tabs

test "before any move, the cards say who will tell on you, and where" {
  tab = open_tab("/")
  for passenger in ["Anjali", "Mina", "Otto", "Priya"] {
    expect warnings_about(tab, passenger) == ["As things stand, will tell on you at Nether Wallop."]
  }

  for passenger in ["Lena", "Edith"] {
    expect warnings_about(tab, passenger) == ["As things stand, will tell on you at Terminus."]
  }

  expect warnings_about(tab, "Yusuf") == []
}

test "loyalty puts off the stop at which an exposed passenger would turn, and a tie is silence" {
  tab = open_tab("/")
  talk(tab, "Mina", "Confide the durian")
  tab.click("Chat")
  expect warnings_about(tab, "Mina") == ["If exposed, will turn on you at Owl Bridge."]
  tab.click("Cover for them")
  expect warnings_about(tab, "Mina") == ["If exposed, will turn on you at Nether Wallop."]
}

test "the warnings count an open window, and a smell that has yet to give you away" {
  tab = open_tab("/")
  talk(tab, "Otto", "Confide the durian")
  talk(tab, "Mina", "Mention the ferry ticket")
  talk(tab, "Otto", "Open your window")
  expect warnings_about(tab, "Otto") == ["If exposed, will take you down too."]
  expect warnings_about(tab, "Mina") == ["If exposed, will turn on you at Nether Wallop."]
  expect tab.has_text(css(".stances"), "Doesn't know about the durian")
  expect warnings_about(tab, "Edith") == [] and warnings_about(tab, "Priya") == []
  expect warnings_about(tab, "Anjali") == ["As things stand, will tell on you at Nether Wallop."]
}

test "a card has both warnings where exposure would bring the stop forward" {
  tab = open_tab("/")
  talk(tab, "Edith", "Confide the durian")

  // Edith has a loyalty of 2 and no fear, and her smell goes 0, 1, 2, 3.
  expect warnings_about(tab, "Edith") == [
    "As things stand, will tell on you at Terminus.",
    "If exposed, will turn on you at Owl Bridge.",
  ]
}

test "someone who will tell on you at the coming stop has no warning about a later one" {
  tab = open_tab("/")
  pass_a_stop(tab)
  pass_a_stop(tab)
  talk(tab, "Mina", "Chat")
  expect tab.is_visible("Knows about the durian, and will tell.")
  expect warnings_about(tab, "Mina") == []
}

test "the warnings count the fear that a whisper to your backer will cause" {
  tab = boarded("Pass It On")
  expect warnings_about(tab, "Mr. Tall") == ["As things stand, will tell on you at Terminus."]
  expect tab.texts(css(".smell b")) == ["0", "0", "0", "1"]
  expect warnings_about(tab, "Edith") == ["As things stand, will tell on you at Terminus."]
  expect warnings_about(tab, "Mina") == ["As things stand, will tell on you at Nether Wallop."]

  talk(tab, "Otto", "Confide the durian")
  tab.click("Back me up")
  expect not tab.is_visible("Keep it to yourself")
  expect not warnings_about(tab, "Edith").any(words => words.starts_with("As things stand"))
  expect warnings_about(tab, "Mina") == [
    "As things stand, will tell on you at Terminus.",
    "If exposed, will turn on you at Nether Wallop.",
  ]

  pass_a_stop(tab)
  for (passenger, fear) in [("Edith", 4), ("Mina", 0)] {
    tab.click(passenger)
    expect tab.is_visible("loyalty 0 + fear {fear}")
  }
}
