// The Rules dialog.
import test_tabs { css, open_tab }

with test_tabs

test "the rules open over the ride, and close again" {
  tab = open_tab("/")
  tab.click("Rules")
  expect tab.is_visible("How to smuggle a durian")
  tab.click("Back to the bus")
  expect not tab.is_visible("How to smuggle a durian")
}

test "the rules explain the forecast and its colors" {
  tab = open_tab("/")
  tab.click("Rules")
  expect tab.has_text(css("dialog"), "every accusation that facing the conductor now would bring")
  expect tab.has_text(css("dialog"), "red if the chain ends in your picnic, amber if the durian")
}

test "the rules explain both warnings" {
  tab = open_tab("/")
  tab.click("Rules")
  expect tab.has_text(css("dialog"), "“As things stand, will tell on you at…” names")
  expect tab.has_text(css("dialog"), "“If exposed, will turn on you at…” names")
}

test "the rules explain whispers, and the favor that stops them" {
  tab = open_tab("/")
  tab.click("Rules")
  expect tab.has_text(css("dialog"), "to whose owner they have a loyalty of 2 or more")
  expect tab.has_text(css("dialog"), "Ask “Keep it to yourself” before the last leg")
}
