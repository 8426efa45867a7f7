// Every accusation that facing the conductor now would bring, and how that would leave you.
import ../rules/cast { Person }
import ../rules/ride { Ride }
import ../rules/seats { you }
import ../rules/secret { Secret, secret_of }
import ./dialogue { name_of }
import ./voices { telling_of }

// One accusation to come. It has the secret only if you know it already.
pub data Link { speaker: Person, owner: Person, secret: Secret? }

pub table Outcome | words: Str {
  silence         | "As things stand, nobody will say a word."
  fuss            | "The durian stays hidden."
  picnic          | "You'll be put off for a picnic."
}

pub data Prospect { links: List<Link>, outcome: Outcome }

pub fn forecast(ride: Ride) -> Prospect {
  // The forecast is for silence exactly when nobody would speak.
  claim (result.outcome == :silence) == ride.web.is_quiet()

  var web = copy ride.web
  chain = web.inspect()
  links = chain.map(said => Link {
    speaker: ride.seating[said.speaker],
    owner: ride.seating[said.owner],
    secret: secret_of(ride, said.owner),
  })

  if chain.is_empty() { return Prospect { links, outcome: :silence } }
  Prospect { links, outcome: if web.is_exposed(you) { :picnic } else { :fuss } }
}

// One sentence for each accusation, and then one for the outcome.
pub fn Prospect.sentences(self) -> List<Text> {
  var sentences = List<Text>()
  for at, link in @links {
    speaker: Text = if at == 0 { link.speaker.called } else { "Then {name_of(link.speaker)}" }
    item = if link.secret is some(secret) { telling_of(secret).item } else { "something" }
    sentences.push("{speaker} will tell on {name_of(link.owner)} about {item}.")
  }

  sentences + [@outcome.words]
}
