// The keyboard, and where the focus goes.
import test_tabs { css, open_tab }
import ./helpers/saves { saved_progress, saved_text }
import ./helpers/steps { pass_a_stop, scenes, show, talk }

with test_tabs

test "pressing Enter twice on Timetable keeps the ride" {
  tab = open_tab("/")
  talk(tab, "Otto", "Chat")
  tab.press_in("Timetable", "enter")
  tab.press("enter")
  tab.reload()
  expect tab.texts(css(".moves")) == ["2 moves left"]
}

// Only a dialog may take the focus from a button that's still there.
test "a button keeps the focus while it stays, and never hands it to one that would change the ride" {
  set_time_limit(120s)
  scene = scenes[each(0..scenes.size)]
  tab = open_tab("/")
  show(tab, scene)
  labels = tab.texts(css("button:not([aria-label]), .plate, .offer b"))
  expect labels.size == tab.count(css("button"))
  for label in labels {
    show(tab, scene)
    tab.press_in(label, "enter")
    if tab.count(css("dialog")) == 0 and tab.is_visible(label) {
      expect (label, tab.is_focused(label)) == (label, true)
      continue
    }

    after_one_press = saved_text(tab)
    tab.press("enter")
    expect (label, saved_text(tab)) == (label, after_one_press)
  }
}

test "each press of Enter or Space on Undo takes back one step, even through a stop" {
  key = each("enter", "space")
  tab = open_tab("/")
  pass_a_stop(tab)
  pass_a_stop(tab)
  tab.click("Face the conductor")
  tab.focus("Undo")
  for steps_left in [4, 3, 2, 1, 0, 0] {
    tab.press(key)
    expect saved_progress(tab).moves.size == steps_left
    expect tab.is_focused("Undo")
  }

  expect tab.texts(css("[aria-current=step]")) == ["Gasworks"] and tab.is_visible("3 moves left")
}
