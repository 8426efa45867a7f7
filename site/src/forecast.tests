// The forecast of the whole chain, as the page shows it.
import test_tabs { BrowserTab, css, open_tab }
import ./helpers/steps { accusations, boarded, forecast, pass_a_stop, talk }
import ./rules/seats { everyone }

with test_tabs

const silence = "As things stand, nobody will say a word."

// ../test/forecast_colors.py checks that these really are different colors.
fn colors(tab: BrowserTab) -> List<Str> {
  ["silence", "fuss", "picnic"].filter(outcome => tab.count(css(".forecast.{outcome}")) == 1)
}

test "the forecast names a target before you've met the speaker, and the comic bears it out" {
  tab = open_tab("/")
  expect forecast(tab) == "As things stand, nobody will say a word."
  pass_a_stop(tab)
  expect forecast(tab) == "Otto will tell on Mina about something. The durian stays hidden."
  expect tab.count(css(".alarm")) == 1 and tab.count(css(".pane[data-seat='5'] .alarm")) == 1
  expect tab.count(css(".yarn[data-ends='5>2']")) == 0
  talk(tab, "Otto", "Chat")
  expect forecast(tab) == "Otto will tell on Mina about something. The durian stays hidden."
  expect tab.count(css(".yarn.about_to_tell[data-ends='5>2']")) == 1

  tab.click("Face the conductor")
  expect tab.texts(css(".caption")) == [
    "A mile from Owl Bridge, the conductor walks through.",
    "Otto tells on Mina: annoyance 2 beats loyalty 1 + fear 0.",
    "In all the fuss, nobody mentions the durian.",
  ]
  expect tab.texts(css(".outburst .bubble"))
    == ["Conductor! There's a KITTEN in that hoodie!", "He's under five! He rides free!"]

  tab.click("Drive on")
  expect tab.count(css(".stamp")) == 1 and tab.count(css(".pane[data-seat='2'] .stamp")) == 1
  expect forecast(tab) == "Mina will tell on you about the durian. You'll be put off for a picnic."
  expect everyone.filter(seat => tab.count(css(".pane[data-seat='{seat}'] .alarm")) == 1)
    == [1, 2, 5, 7]
}

test "a chain that ends in your picnic is told in full, and looking ahead changes nothing" {
  tab = boarded("Pass It On")
  talk(tab, "Priya", "Confide the durian")
  talk(tab, "Mina", "Mention the disguise")
  expect forecast(tab) == silence

  talk(tab, "Otto", "Mention the kitten")
  chain = "Otto will tell on Mina about the kitten. "
    + "Then Mina will tell on Priya about the disguise. "
    + "Then Priya will tell on you about the durian. You'll be put off for a picnic."
  expect forecast(tab) == chain and colors(tab) == ["picnic"]

  tab.reload()
  expect forecast(tab) == chain and tab.count(css(".stamp")) == 0
  tab.click("Timetable")
  expect tab.count(css(".departure")) == 7 and tab.count(css(".honor")) == 0
  tab.click("Stay on this bus")
  tab.click("Undo")
  expect forecast(tab) == silence
}

test "a passenger whom you haven't talked to is listed, in a chain that misses you" {
  tab = boarded("The Last Bus Home")
  pass_a_stop(tab)
  talk(tab, "Yusuf", "Chat")
  talk(tab, "Mina", "Mention the teapot")
  expect forecast(tab)
    == "Otto will tell on Mina about the kitten. Then Mina will tell on Anjali about the teapot. "
      + "The durian stays hidden."
  expect colors(tab) == ["fuss"]

  talk(tab, "Mina", "Cover for them")
  expect forecast(tab) == silence and colors(tab) == ["silence"]
}

test "someone who'd be beaten to it isn't listed, but keeps their mark and their card" {
  tab = boarded("Pass It On")
  talk(tab, "Lena", "Confide the durian")
  tab.click("Back me up")
  pass_a_stop(tab)
  expect forecast(tab)
    == "Anjali will tell on you about the durian. You'll be put off for a picnic."

  expect tab.count(css(".pane[data-seat='3'] .alarm")) == 1
  tab.click("Otto")
  expect tab.texts(css(".stance .words")) == ["Knows about the durian, and will tell."]
}

test "you're listed when you'd blurt out your accuser's secret" {
  tab = boarded("Family Matters")
  talk(tab, "Priya", "Confide the durian")
  tab.click("Back me up")
  talk(tab, "Anjali", "Mention the disguise")
  pass_a_stop(tab)
  talk(tab, "Lena", "Chat")
  expect forecast(tab)
    == "Bruno will tell on you about the durian. Then you will tell on Bruno about the sandwich. "
      + "You'll be put off for a picnic."
}

test "the list goes on past your own exposure, in the comic's order" {
  tab = boarded("Pass It On")
  pass_a_stop(tab)
  pass_a_stop(tab)
  talk(tab, "Mina", "Chat")
  expect forecast(tab)
    == "Mr. Tall will tell on Edith about the railway badge. "
      + "Then Anjali will tell on you about the durian. "
      + "Then Otto will tell on Mina about the kitten. You'll be put off for a picnic."

  tab.click("Face the conductor")
  expect accusations(tab).filter(caption => not caption.contains("heard it from"))
    == ["Mr. Tall tells on Edith", "Anjali tells on you", "Otto tells on Mina"]
}

test "what was said at an earlier stop isn't listed again" {
  tab = boarded("Pass It On")
  talk(tab, "Lena", "Chat")
  talk(tab, "Anjali", "Chat")
  talk(tab, "Otto", "Mention the kitten")
  tab.click("Face the conductor")
  expect accusations(tab) == ["Otto tells on Mina"]

  tab.click("Drive on")
  talk(tab, "Mr. Tall", "Mention the railway badge")
  expect forecast(tab)
    == "Mr. Tall will tell on Edith about the railway badge. The durian stays hidden."
}

test "a secret that you haven't learned is only something, beside those that you have" {
  tab = boarded("Pass It On")
  pass_a_stop(tab)
  pass_a_stop(tab)
  expect forecast(tab)
    == "Mr. Tall will tell on Edith about something. Then Anjali will tell on you about the durian. "
      + "Then Otto will tell on Mina about something. You'll be put off for a picnic."

  talk(tab, "Lena", "Chat")
  expect forecast(tab)
    == "Mr. Tall will tell on Edith about the railway badge. "
      + "Then Anjali will tell on you about the durian. "
      + "Then Otto will tell on Mina about something. You'll be put off for a picnic."
}
