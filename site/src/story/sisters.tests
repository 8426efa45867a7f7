import ../helpers/first_night { anjali, heard, odorless, priya }
import ../helpers/outings { Trial, assorted_nights, forks, random_ride }
import ../helpers/rides { onward }
import ../rules/night { History, Night }
import ../rules/ride { Move }
import ../rules/seats { you }
import ./comic { panels }

test "Anjali answers as Priya's sister, and then stops believing in Portugal" {
  told: List<Move> = [:confide(priya, you), :confide(anjali, priya)]
  expect heard(told)[1].starts_with("Anjali: My own sister")
  expect not heard(told + [Move.chat(anjali)])[0].contains("Portugal")
}

test "Anjali believes in Portugal for as long as only you know better" {
  expect heard([:confide(priya, you), :chat(anjali)])[0].contains("My sister is in Portugal.")
}

test "Anjali calls Priya that woman in the sunglasses, until she sees through her" {
  grudge: List<History> = [:resents(:anjali, :priya, 1), :friends(:anjali, :priya, 1)]
  pardon: List<Move> = [:confide(anjali, you), :ask(anjali, :forgive(priya))]
  expect heard([:chat(anjali)], night: odorless(grudge))[0]
    .ends_with("And if that woman in the sunglasses doesn't stop ducking and bobbing…")
  expect heard(pardon, night: odorless(grudge))
    == ["Anjali: Oh, all right. I suppose that woman in the sunglasses can't help it."]

  // A whisper opens her eyes as well as anything does.
  told = Night { ..odorless(grudge + [History.knows(:mina, :priya)]), talkers: [:mina] }
  expect heard(onward + [Move.chat(anjali)], night: told)[0].contains("And if Priya doesn't stop")
  expect heard(onward + pardon, night: told)[0].contains("I suppose Priya can't help it.")
}

test "Anjali gossips about Priya as her own sister" {
  expect heard([:chat(anjali)], night: odorless([:knows(:anjali, :priya)]))[1]
    .contains("My own sister")
}

type Occasion = told | gossiping | accusing | undeceived | other

data Speech { speaker: Person, occasion: Occasion, words: Text }

// What's said at a move. The first three occasions are those on which Priya's secret is the
// subject.
fn speeches(night: Night, trial: Trial) -> List<Speech> {
  sister = night.seat_of(:priya)
  ride = trial.ride
  var spoken = List<Speech>()
  for at, line in trial.lines {
    speaker = line.speaker else continue
    seat = night.seat_of(speaker)
    occasion: Occasion = match trial.move {
      :confide(_, owner) if owner == sister and at == 1 => :told
      :chat(_) if trial.events.has(:gossiped(seat, sister)) and at == 1 => :gossiping
      _ if ride.web.knows(seat, sister) or ride.web.is_exposed(sister) => :undeceived
      else => :other
    }

    spoken.push(Speech { speaker, occasion, words: line.text })
  }

  for panel in panels(ride) {
    if panel.lead is :rider(speaker, :shouting) and panel.prop?.owner == :priya {
      spoken.push(Speech { speaker, occasion: :accusing, words: panel.line })
    }
  }

  spoken
}

fn is_in_character(speech: Speech) -> Bool {
  words = speech.words.lower_ascii()
  is_sisterly = words.contains("my own sister")
  is_distant = words.contains("that woman in the sunglasses")
  if speech.speaker != :anjali { return not is_sisterly and not is_distant }
  match speech.occasion {
    :told | :gossiping | :accusing => is_sisterly and not words.contains("her sister")
    :undeceived => not words.contains("portugal") and not is_distant
    :other => not is_sisterly and not words.contains("priya")
  }
}

// This listens to whatever could be said next, at every point of some random rides.
test "Anjali, and nobody else, speaks of Priya as her sister, and she drops Portugal once she knows" {
  set_time_limit(120s)
  var spoken = Set<Speech>()
  for seed, night in assorted_nights(120) {
    for fork in forks(night, random_ride(night, seed)) {
      for trial in fork.allowed { spoken.extend(speeches(night, trial)) }
    }
  }

  expect spoken.filter(speech => not is_in_character(speech)) == Set()
  expect spoken.any(speech => speech.words.contains("that woman in the sunglasses"))
  for occasion in Occasion.all {
    expect spoken.any(speech => speech.speaker == :anjali and speech.occasion == occasion)
  }
}
