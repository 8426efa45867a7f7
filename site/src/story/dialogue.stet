// Turns a move, and what came of it, into lines of dialogue.
import ../rules/cast { Person }
import ../rules/night { Leg }
import ../rules/ride { Event, Favor, Move, Ride }
import ../rules/seats { Seat, passengers, you }
import ../rules/secret { is_revealed, revealed_secret, secret_of }
import ./grumbles { grumble }
import ./mood { Mood }
import ./phrases { item_of, listed }
import ./sisters { pretense, retelling_of, spoken_name }
import ./voices { secret_sentence, telling_of, voice_of }

// A line with no speaker is narration.
pub data Line { speaker: Person? = none, mood: Mood = :calm, text: Text }

table scenery(leg: Leg) -> Str {
  0 => "The doors close. Pick a passenger, and get talking before the conductor comes through."
  1 => "The bus pulls away from the gasworks, which can no longer be blamed for the smell."
  2 => "Open country. The durian ripens, and so does every grudge on board."
  3 => "The last stretch. The durian is at the height of its powers."
}

pub fn opening() -> List<Line> { [Line { text: scenery(0) }] }

// The ride is as it stands after the move.
pub fn lines_for(ride: Ride, move: Move, events: [Event]) -> List<Line> {
  proved require if move is :confide(_, owner) | :cover(owner) { is_revealed(ride, owner) }
  proved require every event in events { may_be_told(ride, event) }

  opener: List<Line> = match move {
    :chat(seat) => [said(ride, seat, :calm, small_talk(ride, seat, events))]
    :confide(seat, owner) => confiding(ride, seat, owner)
    :cover(seat) => [
      Line { text: telling_of(revealed_secret(ride, seat)).cover_story },
      said(ride, seat, :happy, "I won't forget that."),
    ]
    :ask(seat, favor) => [said(ride, seat, :calm, granting(ride, seat, favor))]
    :face_conductor => []
    :drive_on => [Line { text: scenery(ride.leg) }] + whispering(ride)
  }

  opener + events.filter_map(event => disclosure(ride, event)) + sniffing(ride, events)
}

fn said(ride: Ride, seat: Seat, mood: Mood, text: Str) -> Line {
  Line { speaker: ride.seating[seat], mood, text }
}

// A confession comes after the small talk, so they still open that chat by pretending.
fn remark_of(ride: Ride, seat: Seat, events: [Event]) -> Str {
  if secret_of(ride, seat) is some(secret) and not events.has(:confessed(seat)) {
    if ride.web.is_exposed(seat) { return telling_of(secret).found_out_talk[ride.leg - 1] }
    return telling_of(secret).frank_talk[ride.leg]
  }

  pretense(ride, seat)
}

fn small_talk(ride: Ride, seat: Seat, events: [Event]) -> Text {
  remark = remark_of(ride, seat, events)
  if grumble(ride, seat) is some(words) { "{remark} {words}" } else { remark }
}

fn confiding(ride: Ride, seat: Seat, owner: Seat) -> List<Line> {
  proved require is_revealed(ride, owner)

  if owner == you {
    return [
      said(ride, you, :nervous, "Promise not to scream. I have a durian under my seat."),
      said(ride, seat, :shocked, voice_of(ride.seating[seat]).on_the_durian),
    ]
  }

  secret = revealed_secret(ride, owner)
  retelling = retelling_of(secret, ride.seating[seat])
  reply = if ride.web.would_tell_on(seat, owner) {
    said(ride, seat, :cross, retelling.angry_reply)
  } else {
    said(ride, seat, :happy, retelling.quiet_reply)
  }

  [said(ride, you, :calm, "You didn't hear it from me. {secret_sentence(secret)}"), reply]
}

fn granting(ride: Ride, seat: Seat, favor: Favor) -> Text {
  match favor {
    :open_window => "Open my window? Gladly. I can't think why I didn't before."
    :back_me => "If anyone says a word about you, I have a few words of my own."
    :hush => "Me, whisper? Well, perhaps a little. Not another one tonight, I promise."
    :forgive(other) => "Oh, all right. I suppose {spoken_name(ride, seat, other)} can't help it."
  }
}

pub spec fn may_be_told(ride: Ride, event: Event) -> Bool {
  if event is :gossiped(_, owner) | :confessed(owner) { is_revealed(ride, owner) } else { true }
}

fn disclosure(ride: Ride, event: Event) -> Line? {
  proved require may_be_told(ride, event)

  match event {
    :gossiped(teller, owner) => {
      retelling = retelling_of(revealed_secret(ride, owner), ride.seating[teller])
      said(ride, teller, :happy, "Between us? {retelling.gossip}")
    }
    :confessed(seat) =>
      said(ride, seat, :nervous, telling_of(revealed_secret(ride, seat)).confession)
    :sniffed(_) => none
  }
}

// Each talker has one line, with a sentence for each listener.
fn whispering(ride: Ride) -> List<Line> {
  ride.talkers.filter_map(teller => {
    sentences = passengers.filter_map(listener => overheard(ride, teller, listener))
    if sentences.is_empty() { none } else { Line { text: sentences.join(" ") } }
  })
}

// You can make out only the secrets that you know already, and can't tell how many others there
// are.
fn overheard(ride: Ride, teller: Seat, listener: Seat) -> Text? {
  whispers = ride.latest_whispers().filter(it => it.teller == teller and it.listener == listener)
  if whispers.is_empty() { return none }
  var subjects = whispers.filter_map(whisper => item_of(ride, whisper.owner))
  if subjects.size < whispers.size {
    subjects.push(if subjects.is_empty() { "something" } else { "something else" })
  }

  "{ride.seating[teller].called} whispers to {ride.seating[listener].called} about {listed(subjects)}."
}

// Several people often work it out at once, and they share a line.
fn sniffing(ride: Ride, events: [Event]) -> List<Line> {
  names = events.filter_map(event => if event is :sniffed(seat) {
    ride.seating[seat].called
  } else {
    none
  })

  if names.is_empty() { return [] }
  verb = if names.size == 1 { "has" } else { "have" }
  [Line { text: "{listed(names)} {verb} traced the smell to your seat." }]
}
