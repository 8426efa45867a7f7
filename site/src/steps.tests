// Steps that the page tests share.
import test_tabs { BrowserTab }

pub fn talk(tab: BrowserTab, passenger: Str, offer: Str) {
  tab.click(passenger)
  tab.click(offer)
}

pub fn pass_a_stop(tab: BrowserTab) {
  tab.click("Face the conductor")
  tab.click("Drive on")
}

// Wins the first night without a word being said.
pub fn arrive_in_silence(tab: BrowserTab) {
  talk(tab, "Otto", "Confide the durian")
  talk(tab, "Mina", "Mention the ferry ticket")
  talk(tab, "Otto", "Open your window")
  pass_a_stop(tab)
  talk(tab, "Yusuf", "Chat")
  talk(tab, "Anjali", "Cover for them")
  talk(tab, "Lena", "Confide the durian")
  pass_a_stop(tab)
  pass_a_stop(tab)
  tab.click("Face the conductor")
}
