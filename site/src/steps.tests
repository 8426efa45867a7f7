// Steps that the page tests share.
import test_tabs { BrowserTab }

pub fn talk(tab: BrowserTab, passenger: Str, offer: Str) {
  tab.click(passenger)
  tab.click(offer)
}

pub fn pass_a_stop(tab: BrowserTab) {
  tab.click("Face the conductor")
  tab.click("Drive on")
}
