// Talkers and whispers, as the page shows them on the fifth night.
import test_tabs { BrowserTab, css, open_tab }
import ./cards { warnings_about }
import ./steps { board, pass_a_stop, talk }

with test_tabs

fn boarded() -> BrowserTab {
  tab = open_tab("/")
  board(tab, "Pass It On")
  tab
}

// What follows the scenery, just after driving on.
fn narration(tab: BrowserTab) -> List<Text> { tab.texts(css(".narration"))[1..] }

// Each accusation's captions, without its scales.
fn accusations(tab: BrowserTab) -> List<Text> {
  tab.texts(css(".outburst :is(.source, .caption)")).map(caption => Text(caption.cut(':').0))
}

test "with no moves, the talkers whisper something, and you learn nothing" {
  tab = boarded()
  pass_a_stop(tab)
  expect narration(tab) == [
    "Anjali whispers to Mr. Tall about something. Anjali whispers to Lena about something.",
    "Lena whispers to Anjali about something. Lena whispers to Otto about something.",
  ]
  expect tab.is_visible("Secrets learned: 0 of 7")
}

test "a whisper names a secret that you've learned, even after a reload, and can be undone" {
  tab = boarded()
  talk(tab, "Lena", "Chat")
  expect tab.has_text(css("#dialogue"), "Edith is a spy for the railway.")
  pass_a_stop(tab)
  for _ in 0..2 {
    expect narration(tab) == [
      "Anjali whispers to Mr. Tall about something. Anjali whispers to Lena about something.",
      "Lena whispers to Anjali about the railway badge. Lena whispers to Otto about the railway badge.",
    ]
    expect tab.is_visible("As things stand, nobody will say a word.")
    tab.reload()
  }

  tab.click("Undo")
  expect tab.is_visible("Coming into Gasworks") and tab.is_visible("Drive on")
}

test "secrets travel on, and the comic says who each accuser heard it from" {
  tab = boarded()
  pass_a_stop(tab)
  pass_a_stop(tab)
  expect narration(tab) == [
    "Anjali whispers to Mr. Tall about something. Anjali whispers to Mina about something.",
    "Lena whispers to Otto about something.",
    "Anjali, Lena, Mina and Priya have traced the smell to your seat.",
  ]
  for passenger in ["Mr. Tall", "Otto"] {
    tab.click(passenger)
    expect tab.has_text(css(".stances"), "Doesn't know about the durian")
  }

  tab.click("Face the conductor")
  expect accusations(tab) == [
    "Mr. Tall heard it from Anjali.",
    "Mr. Tall tells on Edith",
    "Anjali tells on you",
    "Otto heard it from Lena.",
    "Otto tells on Mina",
  ]
}

test "a talker whose loyalty slips to 1 whispers the durian" {
  tab = boarded()
  talk(tab, "Lena", "Confide the durian")
  tab.click("Back me up")
  for passenger in ["Anjali", "Otto"] {
    tab.click(passenger)
    expect tab.is_visible("As things stand, will tell on you at Owl Bridge.")
  }

  pass_a_stop(tab)
  tab.click("Face the conductor")
  expect accusations(tab)[..2] == ["Anjali heard it from Lena.", "Anjali tells on you"]
  expect tab.is_visible("Anjali tells on you: annoyance 2 beats loyalty 0 + fear 0.")
}

test "a talker who has promised to keep it to herself whispers no more, but still gossips" {
  tab = boarded()
  talk(tab, "Lena", "Confide the durian")
  tab.click("Keep it to yourself")
  expect tab.is_visible("loyalty 1 + fear 2")
  expect tab.is_disabled("Keep it to yourself") and tab.is_visible("They've already promised")
  pass_a_stop(tab)
  expect narration(tab)
    == ["Anjali whispers to Mr. Tall about something. Anjali whispers to Lena about something."]
  talk(tab, "Lena", "Chat")
  expect tab.has_text(css("#dialogue"), "Between us? Edith is a spy for the railway.")
  pass_a_stop(tab)
  expect not tab.has_text(css("#dialogue"), "whispers")
}

test "a secret that you passed on has no caption, and isn't whispered once it's out" {
  tab = boarded()
  talk(tab, "Lena", "Chat")
  talk(tab, "Mr. Tall", "Mention the railway badge")
  tab.click("Face the conductor")
  expect accusations(tab) == ["Mr. Tall tells on Edith"]
  tab.click("Drive on")
  expect narration(tab)
    == ["Anjali whispers to Mr. Tall about something. Anjali whispers to Lena about something."]
}

test "the warnings count the fear that a whisper to your backer will cause" {
  tab = boarded()
  expect warnings_about(tab, "Mr. Tall") == ["As things stand, will tell on you at Terminus."]
  expect tab.texts(css(".smell b")) == ["0", "0", "0", "1"]
  expect warnings_about(tab, "Edith") == ["As things stand, will tell on you at Terminus."]
  expect warnings_about(tab, "Mina") == ["As things stand, will tell on you at Nether Wallop."]

  talk(tab, "Otto", "Confide the durian")
  tab.click("Back me up")
  expect not tab.is_visible("Keep it to yourself")
  expect not warnings_about(tab, "Edith").any(words => words.starts_with("As things stand"))
  expect warnings_about(tab, "Mina") == [
    "As things stand, will tell on you at Terminus.",
    "If exposed, will turn on you at Nether Wallop.",
  ]

  pass_a_stop(tab)
  for (passenger, fear) in [("Edith", 4), ("Mina", 0)] {
    tab.click(passenger)
    expect tab.is_visible("loyalty 0 + fear {fear}")
  }
}
