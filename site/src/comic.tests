// The comic of a stop, as the page shows it.
import test_tabs { css, open_tab }
import ./helpers/steps { pass_a_stop, talk }

with test_tabs

test "a backer hits back at your accuser, and says that it was only a fruit" {
  tab = open_tab("/")
  talk(tab, "Otto", "Confide the durian")
  talk(tab, "Mina", "Mention the ferry ticket")
  talk(tab, "Priya", "Confide the durian")
  pass_a_stop(tab)
  talk(tab, "Yusuf", "Confide the durian")
  tab.click("Back me up")
  pass_a_stop(tab)
  tab.click("Face the conductor")
  expect tab.texts(css(".outburst .caption")) == [
    "Anjali tells on you: annoyance 3 beats loyalty 0 + fear 2.",
    "Yusuf tells on Anjali: annoyance 6 beats loyalty 0 + fear 0.",
  ]
  expect tab.texts(css(".outburst .bubble"))[2]
    == "It was only a fruit! She's got the family TEAPOT!"
}

test "someone who keeps quiet out of loyalty thinks of you as a friend" {
  tab = open_tab("/")
  talk(tab, "Anjali", "Confide the durian")
  tab.click("Face the conductor")
  expect tab.texts(css(".held_tongue :is(.bubble, .caption)")) == [
    "I could say something. But one doesn't, about a friend.",
    "Anjali keeps quiet about you: annoyance 1 can't beat loyalty 2 + fear 0.",
  ]
}
