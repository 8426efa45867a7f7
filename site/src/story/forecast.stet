// Every accusation that facing the conductor now would bring, and how that would leave you.
import ../rules/cast { Person }
import ../rules/ride { Ride }
import ../rules/seats { Seat, you }
import ../rules/secret { Secret, is_revealed, secret_of }
import ./comic { panels, quarrel, quarrels }
import ./phrases { name_of }
import ./voices { telling_of }

// One accusation to come. It has the secret only if you know it already.
pub data Link { speaker: Person, owner: Person, secret: Secret? }

pub table Outcome | words: Str {
  silence         | "As things stand, nobody will say a word."
  fuss            | "The durian stays hidden."
  picnic          | "You'll be put off for a picnic."
}

pub data Prospect { links: List<Link>, outcome: Outcome }

pub fn forecast(ride: Ride) -> Prospect {
  // The forecast is for silence exactly when nobody would speak.
  claim (result.outcome == :silence) == ride.web.is_quiet()

  // Looking ahead shows a secret exactly when you know it now, and the chain teaches you none.
  claim every link in result.links {
    any seat: Seat {
      link.owner == ride.seating[seat]
        and link.secret?.owner == (if is_revealed(ride, seat) { some(link.owner) } else { none })
    }
  }

  var web = copy ride.web
  chain = web.inspect()
  links = chain.map(said => Link {
    speaker: ride.seating[said.speaker],
    owner: ride.seating[said.owner],
    secret: secret_of(ride, said.owner),
  })

  if chain.is_empty() { return Prospect { links, outcome: :silence } }
  Prospect { links, outcome: if web.is_exposed(you) { :picnic } else { :fuss } }
}

// The forecast has just the accusations that the comic then shows, in order, and it's for a picnic
// exactly when the night then ends in one.
pub proof fn comes_true(ride: Ride) {
  claim if at_the_stop(ride) is some(stop) {
    quarrels(panels(stop)) == forecast(ride).links.map(link => quarrel(link.speaker, link.owner))
  }

  claim if at_the_stop(ride) is some(stop) {
    (forecast(ride).outcome == :picnic) == (stop.ending() == :picnic)
  }
}

// The ride after you face the conductor.
fn at_the_stop(ride: Ride) -> Ride? {
  claim (result is not none) == (ride.phase is :rolling and ride.ending() is none)

  var stop = copy ride
  _ = stop.play(:face_conductor) catch _ { return none }
  stop
}

// One sentence for each link.
pub fn Prospect.accusations(self) -> List<Text> {
  var sentences = List<Text>()
  for at, link in @links {
    speaker: Text = if at == 0 { link.speaker.called } else { "Then {name_of(link.speaker)}" }
    item = if link.secret is some(secret) { telling_of(secret).item } else { "something" }
    sentences.push("{speaker} will tell on {name_of(link.owner)} about {item}.")
  }

  sentences
}
