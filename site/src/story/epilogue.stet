// How the night ends for everyone.
import ../rules/cast { Person }
import ../rules/ride { Ending, Ride }
import ../rules/seats { everyone, you }
import ../rules/secret { Secret, revealed_secret, secret_of }
import ./mood { Mood }
import ./phrases { listed, stops }
import ./voices { telling_of, voice_of }

// The secret is none if you never found out what they were carrying.
pub data Fate { key person: Person, mood: Mood, words: Text, secret: Secret? }
pub data Epilogue { ending: Ending, title: Text, summary: Text, fates: List<Fate> }

pub fn epilogue(ride: Ride) -> Epilogue? {
  match try ride.ending() {
    :picnic => picnic(ride)
    :silent_arrival => Epilogue {
      ending: :silent_arrival,
      title: "A silent arrival",
      summary: "Eight people get off the bus with eight secrets. Nobody has said a word.",
      fates: arrivals(ride),
    }
    :awkward_arrival => Epilogue {
      ending: :awkward_arrival,
      title: "An awkward arrival",
      summary: "The durian made it, but {listed(exposed(ride).map(secret => secret.owner.called))} paid for it. Could you have kept everyone quiet?",
      fates: arrivals(ride),
    }
  }
}

fn exposed(ride: Ride) -> List<Secret> {
  everyone.filter(seat => ride.web.is_exposed(seat)).map(seat => revealed_secret(ride, seat))
}

// Everyone whose secret is out is put off the bus along with you, even if it came out stops ago.
fn picnic(ride: Ride) -> Epilogue {
  guests = exposed(ride)
  company = if guests.size == 1 {
    "with only the durian for company"
  } else {
    "with everyone else who was found out"
  }

  Epilogue {
    ending: :picnic,
    title: "A roadside picnic for {guests.size}",
    summary: "You're put off the bus a mile short of {stops[ride.leg]}, {company}.",
    fates: guests.map(secret => Fate {
      person: secret.owner,
      mood: :happy,
      words: telling_of(secret).at_the_picnic,
      secret,
    }),
  }
}

fn arrivals(ride: Ride) -> List<Fate> {
  everyone.map(seat => {
    person = ride.seating[seat]
    if ride.web.is_exposed(seat) {
      secret = revealed_secret(ride, seat)
      Fate {
        person,
        mood: :glum,
        words: "{person.called} stays behind to fill in a form about {telling_of(secret).item}.",
        secret,
      }
    } else {
      Fate {
        person,
        mood: :happy,
        words: voice_of(person).at_the_terminus,
        secret: secret_of(ride, seat),
      }
    }
  })
}
