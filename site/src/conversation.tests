// The dialogue under the bus, as the page shows it.
import test_tabs { BrowserTab, css, open_tab }
import ./helpers/steps { board, pass_a_stop, talk }

with test_tabs

fn grumble(tab: BrowserTab) -> Text { tab.texts(css(".speech"))[0].cut_text(" And if ").1 else "" }

test "a grumble's words go by which move of the night it comes at" {
  tab = open_tab("/")
  talk(tab, "Edith", "Chat")
  talk(tab, "Otto", "Chat")
  expect grumble(tab) == "Mina keeps on squeaking all night…"
  tab.click("Undo")
  talk(tab, "Lena", "Chat")
  talk(tab, "Otto", "Chat")
  expect grumble(tab) == "Mina means to go on squeaking the whole way…"
}

test "Mina and Lena grumble about Otto in different words, which a reload or an Undo doesn't change" {
  tab = open_tab("/")
  pass_a_stop(tab)
  pass_a_stop(tab)
  talk(tab, "Mina", "Chat")
  minas = grumble(tab)
  talk(tab, "Lena", "Chat")
  lenas = grumble(tab)
  expect minas.starts_with("Otto ") and lenas.starts_with("Otto ") and minas != lenas

  tab.reload()
  expect grumble(tab) == lenas
  tab.click("Undo")
  talk(tab, "Lena", "Chat")
  expect grumble(tab) == lenas
}

test "someone who's going to tell the secret that you pass on says so" {
  tab = open_tab("/")
  board(tab, "Pass It On")
  talk(tab, "Lena", "Chat")
  talk(tab, "Mr. Tall", "Mention the railway badge")
  expect tab.texts(css(".speech"))[1]
    == "Mr. Tall: Is that so? I think the conductor would like to hear that."
}
