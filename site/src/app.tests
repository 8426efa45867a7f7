// The page as a whole. Each other subject has a file of its own.
import test_tabs { css, open_tab }
import ./helpers/steps { talk }

with test_tabs

test "the first ride in README.md plays as shown" {
  tab = open_tab("/")
  expect tab.texts(css("h2")) == ["The Last Bus Home"]
  talk(tab, "Otto", "Confide the durian")
  expect tab.has_text(css("#dialogue"), "It's a ticket for the ferry.")
  expect tab.has_text(css(".stance:last-child"), "Knows Mina's secret")
  expect tab.has_text(css(".stance:last-child"), "a growing grudge")
  talk(tab, "Mina", "Mention the ferry ticket")
  talk(tab, "Otto", "Open your window")
  expect tab.has_text(css(".stance:last-child"), "fear 3")
  expect tab.texts(css(".smell b")) == ["0", "0", "1", "2"]
  tab.click("Face the conductor")
  expect tab.is_visible("Coming into Gasworks") and tab.is_visible("Nobody says a word.")
  tab.click("Drive on")

  talk(tab, "Yusuf", "Chat")
  expect tab.has_text(css("#dialogue"), "Anjali has the family teapot")
  talk(tab, "Anjali", "Cover for them")
  expect tab.has_text(css("#dialogue"), "I won't forget that.")
  talk(tab, "Lena", "Confide the durian")
  expect tab.has_text(css("#dialogue"), "I took the cake and ran.")
  for stop in ["Owl Bridge", "Nether Wallop"] {
    tab.click("Face the conductor")
    expect tab.is_visible("Coming into {stop}")
    tab.click("Drive on")
  }

  tab.click("Face the conductor")
  expect tab.texts(css(".finale h2")) == ["A silent arrival"]
}

test "pressing things at random never breaks the page" {
  set_time_limit(120s)
  open_tab("/").run_random_steps(120)
}
