// Anjali is the sister whom Priya is hiding from. This listens to whatever could be said next, at
// every point of some random rides.
import ../helpers/outings { Trial, assorted_nights, forks, random_ride }
import ../rules/cast { Person }
import ../rules/night { Night }
import ./comic { panels }

type Occasion = told | gossiping | accusing | undeceived | other

data Speech { speaker: Person, occasion: Occasion, words: Text }

// What's said at a move. The first three occasions are those on which Priya's secret is the
// subject.
fn speeches(night: Night, trial: Trial) -> List<Speech> {
  priya = night.seat_of(:priya)
  ride = trial.ride
  var heard = List<Speech>()
  for at, line in trial.lines {
    speaker = line.speaker else continue
    seat = night.seat_of(speaker)
    occasion: Occasion = match trial.move {
      :confide(_, owner) if owner == priya and at == 1 => :told
      :chat(_) if trial.events.has(:gossiped(seat, priya)) and at == 1 => :gossiping
      _ if ride.web.knows(seat, priya) or ride.web.is_exposed(priya) => :undeceived
      else => :other
    }

    heard.push(Speech { speaker, occasion, words: line.text })
  }

  for panel in panels(ride) {
    if panel.lead is :rider(speaker, :shouting) and panel.prop?.owner == :priya {
      heard.push(Speech { speaker, occasion: :accusing, words: panel.line })
    }
  }

  heard
}

fn is_in_character(speech: Speech) -> Bool {
  words = speech.words.lower_ascii()
  is_sisterly = words.contains("my own sister")
  is_distant = words.contains("that woman in the sunglasses")
  if speech.speaker != :anjali { return not is_sisterly and not is_distant }
  match speech.occasion {
    :told | :gossiping | :accusing => is_sisterly and not words.contains("her sister")
    :undeceived => not words.contains("portugal") and not is_distant
    :other => not is_sisterly and not words.contains("priya")
  }
}

test "Anjali, and nobody else, speaks of Priya as her sister, and she drops Portugal once she knows" {
  set_time_limit(120s)
  var heard = Set<Speech>()
  for seed, night in assorted_nights(120) {
    for fork in forks(night, random_ride(night, seed)) {
      for trial in fork.allowed { heard.extend(speeches(night, trial)) }
    }
  }

  expect heard.filter(speech => not is_in_character(speech)) == Set()
  expect heard.any(speech => speech.words.contains("that woman in the sunglasses"))
  for occasion in Occasion.all {
    expect heard.any(speech => speech.speaker == :anjali and speech.occasion == occasion)
  }
}
