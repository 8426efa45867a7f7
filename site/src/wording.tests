// Reads all the words that whole rides could put on the page. You're in the cast like anyone else,
// so any sentence that's built from a name has to cope with yours.
import ./helpers/outings { assorted_nights, forks, random_ride }
import ./helpers/secrets { giveaways, secrets_heard }
import ./rules/ride { Ride }
import ./rules/seats { passengers, you }
import ./story/comic { panels }
import ./story/epilogue { epilogue }
import ./story/forecast { forecast }
import ./story/offers { favors, gossip, overtures }
import ./story/stances { stance, stances_to_others }
import ./story/warnings { whispers_to_come }

// The comic and its ending, or else the forecast and every card.
fn words_shown(ride: Ride) -> List<Text> {
  var texts =
    panels(ride).flat_map(panel => [panel.line, panel.reply, panel.caption, panel.source else ""])
  if epilogue(ride) is some(end) { texts += [end.summary] + end.fates.map(fate => fate.words) }
  if ride.phase is not :rolling { return texts }

  prospect = forecast(ride)
  texts += prospect.accusations() + [prospect.outcome.words]
  for seat in passengers {
    offered = overtures(ride, seat) + gossip(ride, seat) + favors(ride, seat)
    texts += offered.flat_map(offer => [offer.label, offer.detail])
    texts += (stances_to_others(ride, seat) + [stance(ride, seat, you)]).map(it => it.words)
    texts += whispers_to_come(ride, seat)
  }

  texts
}

// "You" has a capital only at the start of a sentence, and never takes another person's verb.
fn addresses_you_well(text: Str) -> Bool {
  words = text.split(' ').list()
  for at, word in words {
    bare = word.replace(".", "").replace(",", "").replace(":", "").replace("!", "")
    if bare is "You's" | "you's" { return false }
    if bare != "You" { continue }
    if at > 0 and not [".", "!", "?"].any(stop => words[at - 1].ends_with(stop)) { return false }
    if words.get(at + 1) is some("is" | "has" | "tells" | "keeps" | "stays") { return false }
  }

  true
}

expect addresses_you_well("You tell on Otto. You do.") and addresses_you_well("Otto tells on you.")
expect not addresses_you_well("Otto tells on You.") and not addresses_you_well("You tells on Otto.")

test "whatever move you could make, no words treat You as a name" {
  set_time_limit(120s)
  var texts = Set<Text>(), pardons = 0
  for seed, night in assorted_nights(40) {
    for fork in forks(night, random_ride(night, seed)) {
      for trial in fork.allowed {
        for line in trial.lines { texts.add(line.text) }
        if trial.move is :ask(_, :forgive(other)) and other == you { pardons += 1 }
      }

      for text in words_shown(fork.made.ride) { texts.add(text) }
    }
  }

  expect texts.filter(text => not addresses_you_well(text)) == Set()

  // The rides reached the rarer lines that are about you.
  expect pardons > 0 and texts.any(text => text.starts_with("You tell on "))
  expect texts.any(text => text.starts_with("Then you will tell on "))
}

test "whatever move you could make, no line names a secret that you haven't heard by then" {
  set_time_limit(120s)
  var has_heard_a_doubt = false
  for seed, night in assorted_nights(80) {
    for fork in forks(night, random_ride(night, seed)) {
      for trial in fork.allowed {
        heard = secrets_heard(trial.ride)
        words = trial.lines.map(line => line.text).join(" ").lower_ascii()
        for owner in passengers.map(seat => night.seating[seat]) {
          expect heard.has(owner) or not giveaways(owner).any(word => words.contains(word))
        }

        if words.contains("postcards") and not heard.has(:priya) { has_heard_a_doubt = true }
      }
    }
  }

  // The rides reached an Anjali who knew about Priya when you didn't.
  expect has_heard_a_doubt
}
