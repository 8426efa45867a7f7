import test_tabs { BrowserTab, css, open_tab }
import ./helpers/saves { reopen_with, saved_text, store_save }
import ./helpers/steps { board, pass_a_stop, talk }

with test_tabs

const partly_read =
  "Some of your save couldn't be read, so part of your ride or an honor may be missing."

const unread = "Your save couldn't be read, so you're starting afresh."

fn notices(tab: BrowserTab) -> List<Text> { tab.texts(css("[role=alert]")) }

// Changes the first place in the save that has this part.
fn damage(tab: BrowserTab, part: Str, replacement: Str) {
  save = saved_text(tab)
  (before, some(after)) = save.cut_text(part) else panic("the save has no such part")
  reopen_with(tab, "{before}{replacement}{after}")
}

// The honors on a row of the timetable, counted from 1.
fn honors(tab: BrowserTab, row: Int) -> List<Text> {
  tab.click("Timetable")
  shown = tab.texts(css(".departure:nth-child({row}) .honor"))
  tab.press("escape")
  shown
}

fn sit_still(tab: BrowserTab) {
  pass_a_stop(tab)
  pass_a_stop(tab)
  tab.click("Face the conductor")
}

fn is_at_the_very_start(tab: BrowserTab) -> Bool {
  tab.texts(css("h2")) == ["The Last Bus Home"]
    and tab.is_disabled("Undo")
    and tab.is_visible("3 moves left")
}

test "a move that can't be read costs the rest of the ride and no honor, and the page says so" {
  tab = open_tab("/")
  sit_still(tab)
  damage(tab, "drive_on", "fly")
  expect tab.is_visible("Coming into Gasworks") and notices(tab) == [partly_read]
  expect honors(tab, 1) == ["Picnic for 2"]

  tab.click("Drive on")
  expect notices(tab) == []
  tab.reload()
  expect honors(tab, 1) == ["Picnic for 2"] and notices(tab) == []
}

test "if the first move can't be read, the night starts over with its honor" {
  tab = open_tab("/")
  sit_still(tab)
  damage(
    tab,
    `"face_conductor","drive_on","face_conductor","drive_on","face_conductor"`,
    `{"chat":9}`,
  )
  expect is_at_the_very_start(tab) and notices(tab) == [partly_read]
  expect honors(tab, 1) == ["Picnic for 2"]
}

test "an honor that can't be read costs neither the ride nor another night's honor" {
  tab = open_tab("/")
  sit_still(tab)
  board(tab, "Pass It On")
  sit_still(tab)
  expect honors(tab, 5) == ["Picnic for 3"]
  damage(tab, `"biggest_picnic":3`, `"biggest_picnic":"many"`)
  expect tab.is_visible("A roadside picnic for 3") and notices(tab) == [partly_read]
  expect honors(tab, 1) == ["Picnic for 2"]

  reopen_with(tab, "\{")
  expect is_at_the_very_start(tab) and notices(tab) == [unread] and honors(tab, 1) == []
}

test "a save with no night and no honor that can be read starts afresh, with a ride to play" {
  tab = open_tab("/")
  reopen_with(tab, each("\{", `{"route":{"timetabled":99},"moves":[{"cover":0},{"chat":1}]}`))
  expect is_at_the_very_start(tab) and notices(tab) == [unread]
  talk(tab, "Mina", "Chat")
  expect tab.is_visible("2 moves left")
}

test "a first visit and a sound save show no notice" {
  tab = open_tab("/")
  expect notices(tab) == []
  sit_still(tab)
  tab.reload()
  expect notices(tab) == []
  reopen_with(
    tab,
    `{"route":{"whispering":4},"moves":[{"chat":0}],"honors":{"Dominoes":{"has_arrived":true,"was_silent":false,"biggest_picnic":8}}}`,
  )
  expect notices(tab) == [] and tab.is_visible("2 moves left")
  expect honors(tab, 3) == ["Arrived", "Picnic for 8"]
}

test "the notice stays while you look around, and goes in every tab once the ride changes" {
  tab = open_tab("/")
  other = open_tab("/")
  save = each("\{", `{"moves":["fly"]}`)
  reopen_with(tab, save)
  for button in ["Mina", "Hint"] { tab.click(button) }
  tab.press_in("Undo", "enter")
  tab.reload()
  expect notices(tab).size == 1 and notices(other).size == 1 and saved_text(tab) == save

  if each(true, false) { talk(tab, "Mina", "Chat") } else { board(tab, "Dominoes") }
  expect notices(tab) == [] and notices(other) == []
  tab.reload()
  expect notices(tab) == []
}

test "the notice outlasts a refused move, and goes for good at an Undo" {
  tab = open_tab("/")
  reopen_with(tab, `{"moves":[{"chat":2},{"chat":0},"fly"]}`)
  expect tab.is_visible("1 move left") and notices(tab) == [partly_read]
  tab.click("Mina")
  tab.press_in("Chat", "enter")
  expect tab.is_disabled("Chat") and notices(tab) == [partly_read]
  tab.click("Undo")
  expect tab.is_visible("2 moves left") and notices(tab) == []
  tab.reload()
  expect tab.is_visible("2 moves left") and notices(tab) == []
}

test "the notice goes at a second try" {
  tab = open_tab("/")
  reopen_with(tab, `{"moves":["face_conductor","drive_on","face_conductor","fly"]}`)
  expect notices(tab) == [partly_read]
  tab.click("Try that stretch again")
  expect notices(tab) == [] and tab.is_visible("3 moves left")
  expect tab.texts(css("[aria-current=step]")) == ["Owl Bridge"]
}

test "a night whose honors were saved twice keeps the best of each" {
  tab = open_tab("/")
  reopen_with(
    tab,
    `{"honors":{"Dominoes":{"biggest_picnic":5},"Dominoes":{"has_arrived":true,"biggest_picnic":3}}}`,
  )
  expect is_at_the_very_start(tab) and notices(tab) == [partly_read]
  expect_honors(tab, [("Dominoes", "Arrived"), ("Dominoes", "Picnic for 5")])
}

test "the notice is in the window, wherever a phone is scrolled to, until a move" {
  tab = open_tab("/")
  tab.resize(320, 568)
  reopen_with(tab, `{"moves":["fly"]}`)
  tab.click("Mina")
  expect tab.bounding_box("Undo").y < 0.0 and tab.bounding_box(css("[role=alert]")).y >= 0.0
  expect not tab.overflows_horizontally(css("html"))

  // The page gets shorter as the notice goes.
  tab.click("Chat")
  expect notices(tab) == [] and tab.bounding_box(css(".forecast")).y >= 0.0
}

test "the notice goes at the next move even if that can't be saved" {
  tab = open_tab("/")
  reopen_with(tab, each("\{", `{"moves":["fly"]}`))
  tab.set_storage_full(true)
  talk(tab, "Mina", "Chat")
  talk(tab, "Lena", "Chat")
  expect tab.is_visible("1 move left") and tab.count(css(".page > .alert")) == 0
}

// A save on Pass It On, in which each `?` stands for one of `sound_parts`.
const layout = `{"route":?,"moves":[?,?,?,?],"honors":{"Dominoes":{"has_arrived":?,"was_silent":?,"biggest_picnic":?},"Overripe":?,"The Mystery Bus":{"has_arrived":?,"was_silent":false,"biggest_picnic":?}}}`

const sound_parts: List<Text> = [
  `{"timetabled":4}`,
  `{"confide":[7,6]}`, `{"chat":0}`, `"face_conductor"`, `"drive_on"`,
  "true", "true", "4", `{"biggest_picnic":5}`, "true", "6",
]

// The night and the stamp for each of the last six parts.
const stamps: List<(Text, Text)> = [
  ("Dominoes", "Arrived"), ("Dominoes", "Not a word"), ("Dominoes", "Picnic for 4"),
  ("Overripe", "Picnic for 5"), ("The Mystery Bus", "Arrived"), ("The Mystery Bus", "Picnic for 6"),
]

const titles: List<Text> = [
  "The Last Bus Home", "Family Matters", "Dominoes", "Overripe", "Pass It On", "The Mystery Bus",
  "The Whispering Bus",
]

// None of these can stand for any part. Some break the rules, and the last five break the JSON.
const junk: List<Text> = [
  `"many"`, "null", "1.5", "[[]]", `{"a":{"b":1}}`, `{"chat":9}`, `{"cover":2}`, `{"timetabled":5}`,
  `{"timetabled":-1}`, "fly", "", `"é, {open`, "[", "]",
]

fn assembled(parts: [Text]) -> Text {
  var save = ""
  for at, piece in layout.split('?').list() { save += piece + (parts.get(at) else "") }
  save
}

fn expect_honors(tab: BrowserTab, expected: [(Text, Text)]) {
  tab.click("Timetable")
  expect tab.texts(css(".departure :is(h3, .honor)"))
    == titles.flat_map(title => [title] + expected.filter(it => it.0 == title).map(it => it.1))
  tab.press("escape")
}

test "whichever part of a save is damaged, and however, the other honors and the earlier moves stay" {
  set_time_limit(120s)
  damaged = each(0..sound_parts.size)
  tab = open_tab("/")
  route = if damaged == 0 { `{"timetabled":0}` } else { sound_parts[0] }
  moves = sound_parts[1..damaged.clamp(1, 5)].join(",")
  reopen_with(tab, `{"route":` + route + `,"moves":[` + moves + "]}")
  ride = tab.texts(css("main"))
  var kept = copy stamps
  if damaged >= 5 { _ = kept.remove(damaged - 5) }

  for nonsense in junk {
    var parts = copy sound_parts
    parts[damaged] = nonsense
    store_save(tab, assembled(parts))
    expect (nonsense, tab.texts(css("main")), notices(tab)) == (nonsense, ride, [partly_read])
    expect_honors(tab, kept)

    // They also outlast the next save, which is sound.
    tab.click(if tab.is_visible("Drive on") { "Drive on" } else { "Face the conductor" })
    expect notices(tab) == []
    tab.reload()
    expect notices(tab) == []
    expect_honors(tab, kept)
  }
}
