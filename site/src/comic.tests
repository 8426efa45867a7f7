// The comic of a stop, as the page shows it.
import test_tabs { css, open_tab }
import ./helpers/steps { pass_a_stop, talk }

with test_tabs

test "a backer hits back at your accuser, and says that it was only a fruit" {
  tab = open_tab("/")
  talk(tab, "Otto", "Confide the durian")
  talk(tab, "Mina", "Mention the ferry ticket")
  talk(tab, "Priya", "Confide the durian")
  pass_a_stop(tab)
  talk(tab, "Yusuf", "Confide the durian")
  tab.click("Back me up")
  pass_a_stop(tab)
  tab.click("Face the conductor")
  expect tab.texts(css(".outburst .caption")) == [
    "Anjali tells on you: annoyance 3 beats loyalty 0 + fear 2.",
    "Yusuf tells on Anjali: annoyance 6 beats loyalty 0 + fear 0.",
  ]
  expect tab.texts(css(".outburst .bubble"))[2]
    == "It was only a fruit! She's got the family TEAPOT!"
}

test "someone who keeps quiet out of loyalty thinks of you as a friend" {
  tab = open_tab("/")
  talk(tab, "Anjali", "Confide the durian")
  tab.click("Face the conductor")
  expect tab.texts(css(".held_tongue :is(.bubble, .caption)")) == [
    "I could say something. But one doesn't, about a friend.",
    "Anjali keeps quiet about you: annoyance 1 can't beat loyalty 2 + fear 0.",
  ]
}

test "a quiet stop shows who came closest to speaking, and why they didn't" {
  tab = open_tab("/")
  talk(tab, "Otto", "Confide the durian")
  talk(tab, "Mina", "Mention the ferry ticket")
  pass_a_stop(tab)
  tab.click("Face the conductor")
  expect tab.texts(css(".held_tongue .caption")) == [
    "Otto keeps quiet about Mina: annoyance 2 can't beat loyalty 1 + fear 3.",
    "Otto keeps quiet about you: annoyance 2 can't beat loyalty 2 + fear 3.",
  ]
  expect tab.texts(css(".held_tongue .bubble"))[0].ends_with("about the ferry ticket.")
  expect tab.is_visible("Nobody says a word.")
}

test "a frightened passenger's thoughts don't give away a secret that you haven't learned" {
  tab = open_tab("/")
  talk(tab, "Lena", "Confide the durian")
  tab.click("Back me up")
  talk(tab, "Otto", "Confide the durian")
  pass_a_stop(tab)
  talk(tab, "Otto", "Forgive Mina")
  tab.click("Chat")
  talk(tab, "Mina", "Confide the durian")
  pass_a_stop(tab)
  talk(tab, "Lena", "Cover for them")
  talk(tab, "Yusuf", "Chat")
  talk(tab, "Anjali", "Cover for them")
  expect tab.count(css(".yarn.afraid[data-ends='7>6']")) == 1
  tab.click("Face the conductor")
  expect tab.is_visible("One word from me… and then they'd all hear about me.")
}

test "Anjali accuses Priya as her own sister" {
  tab = open_tab("/")
  talk(tab, "Lena", "Chat")
  talk(tab, "Yusuf", "Mention the disguise")
  pass_a_stop(tab)
  talk(tab, "Anjali", "Mention the disguise")
  talk(tab, "Yusuf", "Chat")
  talk(tab, "Mina", "Mention the teapot")
  tab.click("Face the conductor")
  expect tab.texts(css(".outburst .caption")).map(caption => Text(caption.cut(':').0))[..3]
    == ["Otto tells on Mina", "Mina tells on Anjali", "Anjali tells on Priya"]
  expect tab.texts(css(".outburst .bubble"))[4].contains("my own SISTER")
}
