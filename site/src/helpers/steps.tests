// Steps that the page tests share.
import test_tabs { BrowserTab, css, open_tab }
import ../rules/progress { Route }
import ../rules/ride { Move }
import ../rules/seats { you }
import ./rides { onward }
import ./saves { reopen_with, save_of }

const kitten_is_out: List<Move> =
  [:confide(2, you), :chat(2)] + onward + [:chat(2), :face_conductor]

// The moves that lead to each kind of screen on the first night: the bus with a bitter Mina aboard,
// a stop, a picnic and an arrival.
pub const scenes: List<List<Move>> = [
  kitten_is_out + [:drive_on],
  kitten_is_out,
  kitten_is_out + [:drive_on, :face_conductor],
  [:confide(5, you), :confide(2, 5), :ask(5, :open_window)]
    + onward
    + [:chat(0), :cover(1), :confide(3, you)]
    + onward
    + onward
    + [:face_conductor],
]

pub const dominoes: Route = :timetabled(2)

// On Dominoes, these lead to a chain that exposes all eight.
pub const longest_chain: List<Move> = [
  :chat(7), :confide(1, 2), :confide(7, 1), :face_conductor, :drive_on,
  :ask(7, :open_window), :chat(0), :confide(0, 1), :face_conductor, :drive_on,
  :confide(4, 1), :confide(3, 5), :confide(5, 0),
]

// On the bus, this opens Mina's card.
pub fn show(tab: BrowserTab, scene: [Move]) {
  reopen_with(tab, save_of(scene))
  if tab.count(css(".bus")) == 1 { tab.click("Mina") }
}

pub fn talk(tab: BrowserTab, passenger: Str, offer: Str) {
  tab.click(passenger)
  tab.click(offer)
}

pub fn board(tab: BrowserTab, title: Str) {
  tab.click("Timetable")
  tab.click("Board {title}")
}

// A new tab, on this night.
pub fn boarded(title: Str) -> BrowserTab {
  tab = open_tab("/")
  board(tab, title)
  tab
}

pub fn pass_a_stop(tab: BrowserTab) {
  tab.click("Face the conductor")
  tab.click("Drive on")
}

pub fn forecast(tab: BrowserTab) -> Text { tab.texts(css(".forecast p")).join("") }

pub fn warnings_about(tab: BrowserTab, passenger: Str) -> List<Text> {
  tab.click(passenger)
  tab.texts(css(".caution"))
}

// Each accusation's captions, without its scales.
pub fn accusations(tab: BrowserTab) -> List<Text> {
  tab.texts(css(".outburst :is(.source, .caption)")).map(caption => Text(caption.cut(':').0))
}

// Wins the first night without a word being said.
pub fn arrive_in_silence(tab: BrowserTab) {
  talk(tab, "Otto", "Confide the durian")
  talk(tab, "Mina", "Mention the ferry ticket")
  talk(tab, "Otto", "Open your window")
  pass_a_stop(tab)
  talk(tab, "Yusuf", "Chat")
  talk(tab, "Anjali", "Cover for them")
  talk(tab, "Lena", "Confide the durian")
  pass_a_stop(tab)
  pass_a_stop(tab)
  tab.click("Face the conductor")
}

// Does what each hint says, until the night ends.
pub fn follow_the_hints(tab: BrowserTab, caveat: Str = "") {
  while tab.count(css(".finale")) == 0 {
    if tab.is_visible("Drive on") { tab.click("Drive on") }
    tab.click("Hint")
    if tab.count(css(".hinted")) == 1 {
      label = tab.attribute(css(".hinted"), "aria-label") else ""
      passenger = tab.attribute(css(".seat[aria-pressed=true]"), "aria-label") else ""
      expect tab.texts(css(".hint"))
        == ["The durian: {caveat}Go to {passenger}, and try “{label}”."]
      tab.click(css(".hinted"))
    } else {
      expect tab.has_text(css(".hint"), "Face the conductor.")
      tab.click("Face the conductor")
    }

    expect tab.count(css(".hint")) == 0
  }
}

test "the scenes are what they're said to be" with test_tabs {
  tab = open_tab("/")
  headings = scenes.map(scene => {
    show(tab, scene)
    tab.texts(css("h2")).last() else ""
  })

  expect headings == [
    "Minaupstairs, row 3",
    "Coming into Owl Bridge",
    "A roadside picnic for 2",
    "A silent arrival",
  ]
}
