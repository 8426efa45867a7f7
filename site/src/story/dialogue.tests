import ../helpers/first_night { anjali, heard, mina, odorless, otto, priya }
import ../helpers/rides { onward }
import ../rules/night { History, Night }

test "a chat gives away a grudge, and then any gossip" {
  expect heard([:chat(otto)]) == [
    "Otto: Forty years a proofreader. Nothing gets past me. And if Mina doesn't stop squeaking…",
  ]
  expect heard([:chat(4)])[1] == "Edith: Between us? Otto is traveling on a ferry ticket."
}

test "a confidence is answered, and may be returned" {
  expect heard([:confide(anjali, you)]).size == 2
  expect heard([:confide(otto, you)])[2].starts_with("Otto: It's a ticket for the ferry.")
  expect heard([:confide(otto, you), :confide(mina, otto)])[0]
    == "You: You didn't hear it from me. Otto is traveling on a ferry ticket."
}

test "everyone who traces the smell on a leg is named, unless you'd told them" {
  calm: List<Move> = [:confide(otto, you), :ask(otto, :forgive(mina))]
  expect heard(calm + onward).size == 1
  expect heard(calm + onward + onward)[1]
    == "-: Anjali, Mina and Priya have traced the smell to your seat."
}

test "someone who drops a grudge against you doesn't take You for your name" {
  wooing: List<Move> = [:confide(mina, you), :chat(mina)]
  expect heard(wooing + onward + [Move.chat(mina)] + onward + [Move.ask(mina, :forgive(you))])
    == ["Mina: Oh, all right. I suppose you can't help it."]
}

test "Mina stops pretending once the kitten is out" {
  expect heard(onward + onward + [Move.chat(mina)])[0]
    .starts_with("Mina: Livestock! He weighs less than my phone.")
}

test "Priya isn't an only child once she has confessed" {
  expect heard(onward + [Move.chat(priya)])[0] == "Priya: I'm an only child. Why do you ask?"
  expect heard([Move.confide(priya, you)] + onward + [Move.chat(priya)])
    == ["Priya: I do love Anjali. I just love her more from a thousand miles away."]
}

test "a whisper names the secrets that you know, and doesn't count the others" {
  history: List<History> = [
    :knows(:priya, :you),
    :knows(:priya, :mina),
    :knows(:priya, :otto),
    :knows(:priya, :edith),
    :knows(:you, :otto),
  ]
  expect heard(onward, night: Night { ..odorless(history), talkers: [:priya] })[1..]
    == ["-: Priya whispers to Lena about the ferry ticket, the durian and something else."]
}

test "every passenger has all of their everyday lines" {
  for person in Person.all.filter(person => person != :you) {
    voice = voice_of(person)
    lines = [voice.habit, voice.on_the_durian]
    expect not lines.has("") and not voice.small_talk.has("")
  }
}
