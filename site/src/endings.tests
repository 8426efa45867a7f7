// How a night ends.
import test_tabs { css, open_tab }
import ./helpers/steps { arrive_in_silence, pass_a_stop, talk }
import ./rules/seats { everyone }

with test_tabs

test "a night of careful talk ends in a silent arrival for all eight" {
  tab = open_tab("/")
  arrive_in_silence(tab)
  expect tab.texts(css(".finale h2")) == ["A silent arrival"]
    and tab.count(css(".frame.outburst")) == 0
  expect tab.count(css(".fates li")) == 8 and not tab.is_visible("Drive on")

  // You never learned what Priya, Edith or Yusuf was carrying.
  expect tab.count(css(".finale .prop")) == 5
  for stranger in ["priya", "edith", "yusuf"] {
    expect tab.count(css("[data-owner={stranger}]")) == 0
  }

  tab.click("Start the night over")
  expect tab.is_visible("3 moves left") and tab.is_visible("Secrets learned: 0 of 7")
}

test "one accusation sets off a chain, and only those who are exposed join the picnic" {
  tab = open_tab("/")
  talk(tab, "Mina", "Confide the durian")
  talk(tab, "Lena", "Confide the durian")
  pass_a_stop(tab)
  tab.click("Face the conductor")

  // Mina's fear of you is gone once Otto has told on her.
  expect tab.texts(css(".outburst .caption")) == [
    "Otto tells on Mina: annoyance 2 beats loyalty 1 + fear 0.",
    "Mina tells on you: annoyance 4 beats loyalty 2 + fear 0.",
  ]
  expect tab.texts(css(".outburst .bubble"))[2].starts_with("If Biscuit's in trouble, everyone is!")
  expect tab.texts(css(".finale h2")) == ["A roadside picnic for 2"]
  expect tab.count(css(".finale > svg .figure")) == 2 and tab.count(css(".finale > svg .mina")) == 1
  expect not tab.is_visible("Drive on")
}

test "the durian can arrive at somebody else's expense" {
  tab = open_tab("/")
  talk(tab, "Mina", "Confide the durian")
  talk(tab, "Mina", "Open your window")
  talk(tab, "Mina", "Chat")
  pass_a_stop(tab)
  talk(tab, "Mina", "Chat")
  talk(tab, "Priya", "Confide the durian")
  talk(tab, "Priya", "Open your window")
  pass_a_stop(tab)
  talk(tab, "Mina", "Forgive me")
  pass_a_stop(tab)
  tab.click("Face the conductor")
  expect tab.texts(css(".finale h2")) == ["An awkward arrival"]
  expect tab.texts(css(".finale header p"))[0]
    .starts_with("The durian made it, but Mina paid for it.")
  expect tab.is_visible("Mina stays behind to fill in a form about the kitten.")
  expect tab.count(css(".fates [data-mood=glum]")) == 1
    and tab.count(css(".fates .mina[data-mood=glum]")) == 1
}

test "a picnic by yourself is for 1, and leaves the honor of a bigger one" {
  tab = open_tab("/")
  pass_a_stop(tab)
  pass_a_stop(tab)
  tab.click("Face the conductor")
  tab.click("Start the night over")
  pass_a_stop(tab)
  talk(tab, "Otto", "Confide the durian")
  talk(tab, "Mina", "Mention the ferry ticket")
  pass_a_stop(tab)
  tab.click("Face the conductor")
  expect tab.texts(css(".finale header :is(h2, p)")) == [
    "A roadside picnic for 1",
    "You're put off the bus a mile short of Nether Wallop, with only the durian for company.",
  ]
  tab.click("Timetable")
  expect tab.texts(css(".honor")) == ["Picnic for 2"]
}
