// Undo, and trying a stretch again.
import test_tabs { css, open_tab }
import ./helpers/steps { talk }

with test_tabs

test "Undo takes back a move with all that it taught you, and even an inspection" {
  tab = open_tab("/")
  expect tab.is_disabled("Undo")
  talk(tab, "Mina", "Chat")
  tab.click("Face the conductor")
  tab.click("Undo")
  expect tab.is_visible("2 moves left") and tab.count(css(".pane [data-owner=mina]")) == 1
  tab.click("Undo")
  expect tab.is_visible("3 moves left") and tab.count(css(".pane [data-owner=mina]")) == 0
}

test "a stretch that went badly can be tried again, and a quiet one needn't be" {
  tab = open_tab("/")
  talk(tab, "Mina", "Chat")
  tab.click("Face the conductor")
  expect not tab.is_visible("Try that stretch again")
  tab.click("Drive on")
  talk(tab, "Lena", "Chat")
  tab.click("Face the conductor")
  tab.click("Try that stretch again")
  expect tab.texts(css("[aria-current=step]")) == ["Owl Bridge"] and tab.is_visible("3 moves left")
  expect tab.count(css(".stamp")) == 0 and tab.is_visible("Mina has a kitten in her hoodie.")
}
