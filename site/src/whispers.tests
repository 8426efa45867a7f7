// Talkers and whispers, as the page shows them on the fifth night.
import test_tabs { BrowserTab, becomes_true, css, open_tab }
import ./helpers/steps { accusations, boarded, pass_a_stop, talk }
import ./rules/seats { everyone }

with test_tabs

// What follows the scenery, just after driving on.
fn narration(tab: BrowserTab) -> List<Text> { tab.texts(css(".narration"))[1..] }

fn arrows(tab: BrowserTab) -> List<Text> {
  ends = everyone.flat_map(teller => everyone.map(listener => "{teller}>{listener}"))
  ends.filter(pair => tab.count(css(".whisper-arrow[data-ends='{pair}']")) > 0)
}

fn seats_with(tab: BrowserTab, mark: Str) -> List<Int> {
  everyone
    .filter(seat => tab.count(css(".pane[data-seat='{seat}'] {mark}")) > 0)
    .map(seat => Int(seat))
}

fn whispers_on_card(tab: BrowserTab, passenger: Str) -> List<Text> {
  tab.click(passenger)
  tab.texts(css(".whisper"))
}

test "the talkers are marked from the start, but their cards show no whisper until you talk" {
  tab = boarded("Pass It On")
  expect seats_with(tab, ".talker-mark") == [1, 2] and seats_with(tab, ".hushed") == []
  expect arrows(tab) == [] and tab.is_visible("Talkers")
  for talker in ["Anjali", "Lena"] {
    expect whispers_on_card(tab, talker) == []
    expect tab.is_visible("A talker, who whispers to the next seats.")
    expect tab.attribute(talker, "aria-description")?.starts_with("A talker") == true
  }

  tab.click("Otto")
  expect tab.count(css(".talker")) == 0
}

test "a night without talkers has no sign of them" {
  tab = open_tab("/")
  expect not tab.is_visible("Talkers")
  pass_a_stop(tab)
  tab.click("Lena")
  expect tab.count(css(".talker-mark, .whisper-arrow")) == 0
  expect not tab.is_visible("Keep it to yourself")
}

test "a whisper about the durian shows on the card of a talker whom you haven't met" {
  tab = boarded("Pass It On")
  talk(tab, "Lena", "Confide the durian")
  tab.click("Back me up")
  pass_a_stop(tab)

  // Anjali will whisper Edith's secret too.
  expect whispers_on_card(tab, "Anjali")
    == ["After Owl Bridge, will whisper the durian to Mr. Tall and Mina."]
}

test "with no moves, the talkers whisper something, and you learn nothing" {
  tab = boarded("Pass It On")
  pass_a_stop(tab)
  expect narration(tab) == [
    "Anjali whispers to Mr. Tall about something. Anjali whispers to Lena about something.",
    "Lena whispers to Anjali about something. Lena whispers to Otto about something.",
  ]
  expect tab.is_visible("Secrets learned: 0 of 7")
  expect arrows(tab) == ["1>0", "1>2", "2>1", "2>3"]

  // The arrows outlast the dialogue.
  talk(tab, "Priya", "Chat")
  expect arrows(tab).size == 4
}

test "a whisper names a secret that you've learned, even after a reload, and can be undone" {
  tab = boarded("Pass It On")
  talk(tab, "Lena", "Chat")
  expect tab.has_text(css("#dialogue"), "Edith is a spy for the railway.")
  expect whispers_on_card(tab, "Lena")
    == ["After Gasworks, will whisper Edith's secret to Anjali and Otto."]
  pass_a_stop(tab)
  for _ in 0..2 {
    expect arrows(tab) == ["1>0", "1>2", "2>1", "2>3"]
    expect narration(tab) == [
      "Anjali whispers to Mr. Tall about something. Anjali whispers to Lena about something.",
      "Lena whispers to Anjali about the railway badge. Lena whispers to Otto about the railway badge.",
    ]
    expect tab.is_visible("As things stand, nobody will say a word.")
    tab.reload()
  }

  tab.click("Undo")
  expect tab.is_visible("Coming into Gasworks") and tab.is_visible("Drive on")
}

test "secrets travel on, and the comic says who each accuser heard it from" {
  tab = boarded("Pass It On")
  pass_a_stop(tab)
  pass_a_stop(tab)
  expect narration(tab) == [
    "Anjali whispers to Mr. Tall about something. Anjali whispers to Mina about something.",
    "Lena whispers to Otto about something.",
    "Anjali, Lena, Mina and Priya have traced the smell to your seat.",
  ]
  expect arrows(tab) == ["1>0", "1>5", "2>3"]
  for passenger in ["Mr. Tall", "Otto"] {
    tab.click(passenger)
    expect tab.has_text(css(".stances"), "Doesn't know about the durian")
  }

  tab.click("Face the conductor")
  expect accusations(tab) == [
    "Mr. Tall heard it from Anjali.",
    "Mr. Tall tells on Edith",
    "Anjali tells on you",
    "Otto heard it from Lena.",
    "Otto tells on Mina",
  ]
}

test "a talker whose loyalty slips to 1 whispers the durian" {
  tab = boarded("Pass It On")
  talk(tab, "Lena", "Confide the durian")
  about_edith = "After Gasworks, will whisper Edith's secret to Anjali and Otto."
  expect whispers_on_card(tab, "Lena") == [about_edith]
  tab.click("Back me up")
  expect whispers_on_card(tab, "Lena")
    == ["After Gasworks, will whisper the durian to Anjali and Otto.", about_edith]
  for passenger in ["Anjali", "Otto"] {
    tab.click(passenger)
    expect tab.is_visible("As things stand, will tell on you at Owl Bridge.")
  }

  pass_a_stop(tab)
  tab.click("Face the conductor")
  expect accusations(tab)[..2] == ["Anjali heard it from Lena.", "Anjali tells on you"]
  expect tab.is_visible("Anjali tells on you: annoyance 2 beats loyalty 0 + fear 0.")
}

test "a talker who has promised to keep it to herself whispers no more, but still gossips" {
  tab = boarded("Pass It On")
  talk(tab, "Lena", "Confide the durian")
  tab.click("Keep it to yourself")
  expect tab.is_visible("loyalty 1 + fear 2") and whispers_on_card(tab, "Lena") == []
  expect seats_with(tab, ".hushed") == [2] and tab.count(css(".talker .hushed")) == 1
  expect tab.is_visible("A talker, who has promised to whisper no more.")
  expect tab.is_disabled("Keep it to yourself") and tab.is_visible("They've already promised")
  pass_a_stop(tab)
  expect narration(tab)
    == ["Anjali whispers to Mr. Tall about something. Anjali whispers to Lena about something."]
  talk(tab, "Lena", "Chat")
  expect tab.has_text(css("#dialogue"), "Between us? Edith is a spy for the railway.")
  pass_a_stop(tab)
  expect not tab.has_text(css("#dialogue"), "whispers") and arrows(tab) == []
}

test "a secret that you passed on has no caption, and isn't whispered once it's out" {
  tab = boarded("Pass It On")
  talk(tab, "Lena", "Chat")
  talk(tab, "Mr. Tall", "Mention the railway badge")
  tab.click("Face the conductor")
  expect accusations(tab) == ["Mr. Tall tells on Edith"]
  tab.click("Drive on")
  expect narration(tab)
    == ["Anjali whispers to Mr. Tall about something. Anjali whispers to Lena about something."]
}

test "a silent arrival earns this night's honors alone, and leads to The Whispering Bus" {
  set_time_limit(120s)
  tab = boarded("Pass It On")
  talk(tab, "Otto", "Confide the durian")
  tab.click("Open your window")
  talk(tab, "Mina", "Mention the ferry ticket")
  pass_a_stop(tab)
  talk(tab, "Priya", "Confide the durian")
  talk(tab, "Anjali", "Chat")
  talk(tab, "Edith", "Cover for them")
  pass_a_stop(tab)
  talk(tab, "Mina", "Cover for them")
  talk(tab, "Anjali", "Confide the durian")
  talk(tab, "Lena", "Confide the durian")
  pass_a_stop(tab)
  expect whispers_on_card(tab, "Anjali") == [] and tab.is_disabled("Keep it to yourself")
  expect tab.is_visible("Nobody whispers after the last leg")
  talk(tab, "Mr. Tall", "Chat")
  tab.click("Confide the durian")
  tab.click("Cover for them")
  tab.click("Face the conductor")
  expect tab.texts(css(".finale h2")) == ["A silent arrival"]

  tab.click("Timetable")
  expect tab.texts(css(".departure h3"))[4..]
    == ["Pass It On", "The Mystery Bus", "The Whispering Bus"]
  expect tab.texts(css(".departure:nth-child(5) .honor")) == ["Arrived", "Not a word"]
  expect tab.count(css(".honor")) == 2
  tab.press("escape")
  tab.click("Take the next bus")
  expect becomes_true(10s, () => tab.texts(css("h2")) == ["The Whispering Bus"])
}
