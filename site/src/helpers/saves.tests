// Writes and reads the page's save. To store one without a reload is to act as another tab.
import json
import test_tabs { BrowserTab }
import ../rules/progress { Progress, Route }
import ../rules/ride { Move }

// This is spelled apart from the page's own, so that a change there, which would lose everyone's
// saves, fails the tests.
const save_key = "night-bus"

// The text of a sound save with no honors.
pub fn save_of(moves: [Move], route: Route = :timetabled(0)) -> Text {
  "\{\"route\":{json.encode(route)},\"moves\":{json.encode(moves)},\"honors\":\{}}"
}

pub fn store_save(tab: BrowserTab, save: Str) { tab.store(:local, save_key, save) }

pub fn reopen_with(tab: BrowserTab, save: Str) {
  store_save(tab, save)
  tab.reload()
}

pub fn saved_text(tab: BrowserTab) -> Text {
  tab.stored(:local, save_key) else panic("nothing is saved")
}

pub fn saved_progress(tab: BrowserTab) -> Progress { json.decode<Progress>(saved_text(tab)) }
