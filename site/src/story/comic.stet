// Turns the conductor's walk through the bus into the panels of a comic.
import ../rules/cast { Person }
import ../rules/insight { Thread, threads }
import ../rules/night { Leg }
import ../rules/ride { Ride }
import ../rules/seats { Seat, you }
import ../rules/secret { Secret, durian, is_revealed, revealed_secret }
import ../rules/web { Accusation, Scales }
import ./mood { Mood }
import ./phrases { item_of, name_of, stops }
import ./sisters { retelling_of }
import ./voices { telling_of, voice_of }

// A longer chain than this runs on with no word from the conductor.
const longest_leisurely_chain = 3
const most_close_calls = 2

pub type Actor = conductor(Mood) | rider(Person, Mood)

// A panel of someone holding their tongue shows what they think, and not what they say.
pub type Tone = plain | outburst | held_tongue

// The lead stands on the left and has the first bubble. The prop belongs to the other actor. The
// source is a second caption, for an accuser who first heard the secret in a whisper.
pub data Panel {
  tone: Tone = :plain,
  lead: Actor,
  line: Text,
  other: Actor? = none,
  reply: Text = "",
  prop: Secret? = none,
  caption: Text = "",
  source: Text? = none,
}

// The comic of the stop that the bus is at, which is empty while it's rolling.
pub fn panels(ride: Ride) -> List<Panel> {
  // It shows each accusation that was made there, in order, and no other.
  claim if ride.phase is :stopped(chain) {
    quarrels(result)
      == chain.map(said => quarrel(ride.seating[said.speaker], ride.seating[said.owner]))
  }

  :stopped(chain) = ride.phase else return []
  var story: List<Panel> = [entrance(ride.leg)]
  for at, said in chain {
    invariant quarrels(story)
      == chain[..at].map(done => quarrel(ride.seating[done.speaker], ride.seating[done.owner]))

    story.push(outburst(ride, said, chain[..at]))
    if said.owner != you and chain.size <= longest_leisurely_chain {
      story.push(ruling(revealed_secret(ride, said.owner)))
    }
  }

  if ride.web.is_exposed(you) { return story + [ruling(durian)] }
  story
    + close_calls(ride).map(thread => held_tongue(ride, thread))
    + [exit(ride.leg, chain.is_empty())]
}

// The two who are drawn in each outburst.
pub spec fn quarrels(story: [Panel]) -> [(Actor, Actor?)] {
  story.filter(panel => panel.tone == :outburst).map(panel => (panel.lead, panel.other))
}

pub spec fn quarrel(accuser: Person, accused: Person) -> (Actor, Actor?) {
  (:rider(accuser, :shouting), :rider(accused, :shocked))
}

table greeting(leg: Leg) -> Str {
  0 => "Tickets, please. Anything to declare?"
  1 => "Tickets again. Has somebody taken their shoes off?"
  2 => "I have worked this route for thirty years, and it has never smelled like this."
  3 => "Last chance. Does ANYBODY have anything to tell me?"
}

table parting(leg: Leg) -> Str {
  0 => "Hm. That'll be the gasworks."
  1 => "Must be the river."
  2 => "Cows, I suppose. Poor creatures."
  3 => "Perhaps it's me. All change, please."
}

fn entrance(leg: Leg) -> Panel {
  Panel {
    lead: :conductor(if leg == 0 { :calm } else { :queasy }),
    line: greeting(leg),
    caption: "A mile from {stops[leg]}, the conductor walks through.",
  }
}

fn exit(leg: Leg, was_silent: Bool) -> Panel {
  Panel {
    lead: :conductor(:glum),
    line: parting(leg),
    other: :rider(:you, :happy),
    caption: if was_silent {
      "Nobody says a word."
    } else {
      "In all the fuss, nobody mentions the durian."
    },
  }
}

fn outburst(ride: Ride, said: Accusation, earlier: [Accusation]) -> Panel {
  proved require is_revealed(ride, said.owner)

  speaker = ride.seating[said.speaker]
  owner = ride.seating[said.owner]
  secret = revealed_secret(ride, said.owner)
  Panel {
    tone: :outburst,
    lead: :rider(speaker, :shouting),
    line: "{lead_in(ride, said, earlier)} {retelling_of(secret, speaker).accusation}",
    other: :rider(owner, :shocked),
    reply: telling_of(secret).excuse,
    prop: secret,
    caption: "{speaker.called} {if speaker == :you { "tell" } else { "tells" }} on {name_of(owner)}: {weighed(said.scales)}.",
    source: ride.heard_from(said.speaker, said.owner)
      .map(teller => "{speaker.called} heard it from {ride.seating[teller].called}."),
  }
}

// The speaker's first words say how this link follows from the chain so far.
fn lead_in(ride: Ride, said: Accusation, earlier: [Accusation]) -> Text {
  if earlier.first_where(other => other.owner == said.speaker) is some(downfall) {
    return if downfall.speaker == said.owner {
      "Two can play at that!"
    } else {
      voice_of(ride.seating[said.speaker]).parting_shot
    }
  }

  wrong = earlier.first_where(
    other => other.speaker == said.owner and is_on_side(ride, said.speaker, other.owner)
  ) else return "Conductor!"
  if wrong.owner == you {
    "It was only a fruit!"
  } else {
    "Leave {ride.seating[wrong.owner].called} alone!"
  }
}

fn is_on_side(ride: Ride, who: Seat, other: Seat) -> Bool {
  tie = ride.web.tie(who, other)
  tie.backs or tie.loyalty > 0
}

fn weighed(scales: Scales) -> Text {
  verb = if scales.excess() > 0 { "beats" } else { "can't beat" }
  "annoyance {scales.annoyance} {verb} loyalty {scales.loyalty} + fear {scales.fear}"
}

fn ruling(secret: Secret) -> Panel {
  Panel {
    lead: :conductor(:cross),
    line: telling_of(secret).ruling,
    other: :rider(secret.owner, :glum),
    prop: secret,
  }
}

// The annoyed people who came nearest to speaking, of those whose feelings you can see.
fn close_calls(ride: Ride) -> List<Thread> {
  var calls =
    threads(ride).filter(thread => ride.web.scales(thread.speaker, thread.owner).annoyance > 0)
  calls.sort_by(thread => -ride.web.scales(thread.speaker, thread.owner).excess())
  calls.truncate(min(calls.size, most_close_calls))
  calls
}

fn held_tongue(ride: Ride, thread: Thread) -> Panel {
  speaker = ride.seating[thread.speaker]
  owner = ride.seating[thread.owner]
  is_afraid = thread.reason == :afraid

  // A thought mustn't give away a secret that you haven't learned.
  at_stake = item_of(ride, thread.speaker) else "me"
  Panel {
    tone: :held_tongue,
    lead: :rider(speaker, if is_afraid { :nervous } else { :calm }),
    line: if is_afraid {
      "One word from me… and then they'd all hear about {at_stake}."
    } else {
      "I could say something. But one doesn't, about a friend."
    },
    other: :rider(owner, :nervous),
    caption: "{speaker.called} keeps quiet about {name_of(owner)}: {weighed(ride.web.scales(thread.speaker, thread.owner))}.",
  }
}
