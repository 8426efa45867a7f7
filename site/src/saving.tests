// Sound saves. The rest are in damaged_saves.tests.
import test_tabs { css, open_tab }
import ./helpers/saves { reopen_with }
import ./helpers/steps { talk }

with test_tabs

test "a ride survives a reload, and two tabs share its moves" {
  tab = open_tab("/")
  talk(tab, "Mina", "Chat")
  tab.reload()
  expect tab.is_visible("2 moves left") and tab.is_visible("Secrets learned: 1 of 7")

  other = open_tab("/")
  talk(other, "Edith", "Chat")
  talk(tab, "Yusuf", "Chat")
  expect tab.is_visible("0 moves left") and other.is_visible("0 moves left")
}

test "a ride and honors that were saved before there were talkers still open" {
  tab = open_tab("/")
  reopen_with(
    tab,
    `{"route":{"timetabled":3},"moves":[{"confide":[7,6]},{"ask":[7,"back_me"]}],"honors":{"The Mystery Bus":{"has_arrived":true}}}`,
  )
  expect tab.is_visible("Overripe") and tab.is_visible("1 move left")
  tab.click("Timetable")
  expect tab.texts(css(".departure:nth-child(6) .honor")) == ["Arrived"]
}
