import test_tabs { BrowserTab, css, open_tab }
import ./helpers/steps { forecast, pass_a_stop, talk }
import ./rules/seats { everyone }

with test_tabs

test "the bus starts with only the durian showing, and its smell at the nearest seats" {
  tab = open_tab("/")
  expect tab.texts(css(".plate"))
    == ["Yusuf", "Anjali", "Mina", "Lena", "Edith", "Otto", "You", "Priya"]
  expect tab.count(css(".pane .prop")) == 1 and tab.count(css(".pane [data-owner=you]")) == 1
  wisps = everyone.map(seat => tab.count(css(".pane[data-seat='{seat}'] .wisp")))
  expect wisps == [0, 1, 1, 0, 0, 1, 0, 1]
}

test "a confidence shows on the card, on the bus and in the notebook" {
  tab = open_tab("/")
  expect tab.is_visible("Secrets learned: 0 of 7")
  tab.click("Otto")
  expect tab.texts(css(".secret")) == ["Carrying something, and will tell you what at loyalty 2."]
  expect tab.texts(css(".smell b")) == ["1", "2", "3", "4"]
  expect tab.count(css(".stance")) == 1 and tab.count(css(".yarn")) == 0

  tab.click("Confide the durian")
  expect tab.texts(css(".stance .words")) == [
    "Knows about the durian, but is too loyal to tell.",
    "Knows Mina's secret, but is too loyal to tell.",
  ]
  expect tab.texts(css(".figures span"))
    == ["annoyance 1", "loyalty 2 + fear 3", "annoyance 1, a growing grudge", "loyalty 1 + fear 0"]
  expect tab.is_visible("If exposed, will take you down too.")
  expect beads(tab, 5) == [1, 2, 3]
  expect tab.count(css(".yarn")) == 2 and tab.count(css(".yarn.loyal[data-ends='5>2']")) == 1
  expect tab.count(css(".pane[data-seat='5'] [data-owner=otto]")) == 1

  tab.click("You")
  expect tab.is_visible("Secrets learned: 1 of 7")
  expect tab.texts(css(".secrets li")) == ["Otto is traveling on a ferry ticket."]
}

fn beads(tab: BrowserTab, seat: Int) -> List<Int> {
  ["annoyance", "loyalty", "fear"].map(
    kind => Int(tab.count(css(".seat[data-seat='{seat}'] .{kind}")))
  )
}

test "a move that's refused says why, and only secrets that you've learned can be passed on" {
  tab = open_tab("/")
  tab.click("Edith")
  expect tab.is_disabled("Cover for them") and tab.is_visible("Learn their secret first")
  expect tab.is_disabled("Back me up") and not tab.is_visible("Pass on a secret")
  tab.double_click("Chat")
  expect tab.is_disabled("Chat") and beads(tab, 4) == [0, 1, 0]
  expect tab.is_visible("Pass on a secret") and tab.is_disabled("Mention the ferry ticket")
  tab.click("Mina")
  tab.click("Mention the ferry ticket")
  expect tab.texts(css(".stance .words")).has("Knows Otto's secret, but is too loyal to tell.")
}

test "the route shows the next stop, and the moves run out and come back" {
  tab = open_tab("/")
  expect tab.texts(css("[aria-current=step]")) == ["Gasworks"] and tab.is_visible("3 moves left")
  talk(tab, "Edith", "Chat")
  talk(tab, "Yusuf", "Chat")
  expect tab.is_visible("1 move left") and tab.count(css(".moves .spent")) == 2
  talk(tab, "Lena", "Chat")
  tab.click("Mina")
  expect tab.is_visible("0 moves left") and tab.is_disabled("Chat")
  expect tab.is_visible("There's no more time to talk before this stop.")
  pass_a_stop(tab)
  expect tab.texts(css("[aria-current=step]")) == ["Owl Bridge"] and tab.is_visible("3 moves left")
}

test "the forecast names a target before you've met the speaker, and the comic bears it out" {
  tab = open_tab("/")
  expect forecast(tab) == "As things stand, nobody will say a word."
  pass_a_stop(tab)
  expect forecast(tab) == "Otto will tell on Mina about something. The durian stays hidden."
  expect tab.count(css(".alarm")) == 1 and tab.count(css(".pane[data-seat='5'] .alarm")) == 1
  expect tab.count(css(".yarn[data-ends='5>2']")) == 0
  talk(tab, "Otto", "Chat")
  expect forecast(tab) == "Otto will tell on Mina about something. The durian stays hidden."
  expect tab.count(css(".yarn.about_to_tell[data-ends='5>2']")) == 1

  tab.click("Face the conductor")
  expect tab.texts(css(".caption")) == [
    "A mile from Owl Bridge, the conductor walks through.",
    "Otto tells on Mina: annoyance 2 beats loyalty 1 + fear 0.",
    "In all the fuss, nobody mentions the durian.",
  ]
  expect tab.texts(css(".outburst .bubble"))
    == ["Conductor! There's a KITTEN in that hoodie!", "He's under five! He rides free!"]

  tab.click("Drive on")
  expect tab.count(css(".stamp")) == 1 and tab.count(css(".pane[data-seat='2'] .stamp")) == 1
  expect forecast(tab) == "Mina will tell on you about the durian. You'll be put off for a picnic."
  expect everyone.filter(seat => tab.count(css(".pane[data-seat='{seat}'] .alarm")) == 1)
    == [1, 2, 5, 7]
}

test "a quiet stop shows who came closest to speaking, and why they didn't" {
  tab = open_tab("/")
  talk(tab, "Otto", "Confide the durian")
  talk(tab, "Mina", "Mention the ferry ticket")
  pass_a_stop(tab)
  tab.click("Face the conductor")
  expect tab.texts(css(".held_tongue .caption")) == [
    "Otto keeps quiet about Mina: annoyance 2 can't beat loyalty 1 + fear 3.",
    "Otto keeps quiet about you: annoyance 2 can't beat loyalty 2 + fear 3.",
  ]
  expect tab.texts(css(".held_tongue .bubble"))[0].ends_with("about the ferry ticket.")
  expect tab.is_visible("Nobody says a word.")
}

test "favors show on the bus and on the card" {
  tab = open_tab("/")
  talk(tab, "Lena", "Confide the durian")
  tab.click("Back me up")
  expect tab.is_visible("Has promised to back you up.")

  // Lena knows Priya's secret, which is worth 4, and has used up one of her 2 loyalty.
  expect beads(tab, 7) == [1, 0, 4] and beads(tab, 3) == [0, 1, 2]
  pass_a_stop(tab)
  talk(tab, "Mina", "Confide the durian")
  expect tab.is_visible("Smell −2 upstairs. Lena will resent the draft")
  tab.click("Open your window")
  expect tab.count(css(".opening")) == 1 and tab.count(css(".pane[data-seat='2'] .opening")) == 1
  expect tab.texts(css(".smell b")) == ["0", "1", "2"]
  tab.click("Lena")
  expect tab.texts(css(".figures span")).has("annoyance 2, a growing grudge")
}

test "a frightened passenger's thoughts don't give away a secret that you haven't learned" {
  tab = open_tab("/")
  talk(tab, "Lena", "Confide the durian")
  tab.click("Back me up")
  talk(tab, "Otto", "Confide the durian")
  pass_a_stop(tab)
  talk(tab, "Otto", "Forgive Mina")
  tab.click("Chat")
  talk(tab, "Mina", "Confide the durian")
  pass_a_stop(tab)
  talk(tab, "Lena", "Cover for them")
  talk(tab, "Yusuf", "Chat")
  talk(tab, "Anjali", "Cover for them")
  expect tab.count(css(".yarn.afraid[data-ends='7>6']")) == 1
  tab.click("Face the conductor")
  expect tab.is_visible("One word from me… and then they'd all hear about me.")
}

test "pressing things at random never breaks the page" {
  set_time_limit(120s)
  open_tab("/").run_random_steps(120)
}

// The knot at a thread's start, and the tip of its arrow, as distances across the picture.
fn ends_of(tab: BrowserTab, thread: Str) -> (Int?, Int?) {
  knot = tab.attribute(css(".yarn[data-ends='{thread}'] circle"), "cx") else ""
  arrow = tab.attribute(css(".yarn[data-ends='{thread}'] path.knot"), "transform") else ""
  (knot.to_int(), arrow.strip_prefix("translate(")?.cut(' ').0.to_int())
}

test "a thread points from the one who knows to the one who's known about" {
  tab = open_tab("/")
  talk(tab, "Edith", "Chat")

  // Edith's window runs from 182 to 360, and Otto's from 376 to 554.
  (some(knot), some(arrow)) = ends_of(tab, "4>5") else panic("the thread has no ends")
  expect 182 < knot < 360 and 376 < arrow < 554
}

test "faces, and the warning about being taken down, follow the scales" {
  tab = open_tab("/")
  mood = "data-mood"
  expect tab.attribute(css(".pane .mina"), mood) == "queasy"
  expect tab.attribute(css(".pane .you"), mood) == "calm"
  talk(tab, "Mina", "Confide the durian")
  expect tab.texts(css(".secret"))
    == ["Mina has a kitten in her hoodie. Knowing it is worth 3 fear."]
  expect tab.attribute(css(".pane .mina"), mood) == "happy"

  // Bitterness would bring her annoyance to 3, which beats a loyalty of 2 but not of 3.
  expect tab.is_visible("If exposed, will take you down too.")
  tab.click("Chat")
  expect not tab.is_visible("If exposed, will take you down too.")
  pass_a_stop(tab)
  expect tab.attribute(css(".pane .otto"), mood) == "cross"
  expect tab.attribute(css(".pane .you"), mood) == "nervous"
}

test "Mina and Lena grumble about Otto in different words, which a reload or an Undo doesn't change" {
  tab = open_tab("/")
  pass_a_stop(tab)
  pass_a_stop(tab)
  talk(tab, "Mina", "Chat")
  minas = grumble(tab)
  talk(tab, "Lena", "Chat")
  lenas = grumble(tab)
  expect minas.starts_with("Otto ") and lenas.starts_with("Otto ") and minas != lenas

  tab.reload()
  expect grumble(tab) == lenas
  tab.click("Undo")
  talk(tab, "Lena", "Chat")
  expect grumble(tab) == lenas
}

fn grumble(tab: BrowserTab) -> Text { tab.texts(css(".speech"))[0].cut_text(" And if ").1 else "" }
