// How the night ends for everyone.
import ../rules/cast { Person }
import ../rules/insight { is_revealed }
import ../rules/ride { Ending, Ride }
import ../rules/seats { everyone, you }
import ./dialogue { listed, stops }
import ./mood { Mood }
import ./voices { voice_of }

// A person's prop is drawn only if you know what they're carrying.
pub data Fate { key person: Person, mood: Mood, words: Text, has_prop: Bool = true }
pub data Epilogue { ending: Ending, title: Text, summary: Text, fates: List<Fate> }

pub fn epilogue(ride: Ride) -> Epilogue? {
  match try ride.ending() {
    :picnic => picnic(ride)
    :silent_arrival => Epilogue {
      ending: :silent_arrival,
      title: "A silent arrival",
      summary: "Eight people get off the bus with eight secrets. Nobody has said a word.",
      fates: arrivals(ride),
    }
    :awkward_arrival => Epilogue {
      ending: :awkward_arrival,
      title: "An awkward arrival",
      summary: "The durian made it, but {listed(exposed(ride).map(person => person.called))} paid for it. Could you have kept everyone quiet?",
      fates: arrivals(ride),
    }
  }
}

fn exposed(ride: Ride) -> List<Person> {
  everyone.filter(seat => ride.web.is_exposed(seat)).map(seat => ride.seating[seat])
}

// Everyone whose secret is out is put off the bus along with you, even if it came out stops ago.
fn picnic(ride: Ride) -> Epilogue {
  guests = exposed(ride)
  company = if guests.size == 1 {
    "with only the durian for company"
  } else {
    "with everyone else who was found out"
  }

  Epilogue {
    ending: :picnic,
    title: "A roadside picnic for {guests.size}",
    summary: "You're put off the bus a mile short of {stops[ride.leg]}, {company}.",
    fates: guests.map(person => Fate {
      person,
      mood: :happy,
      words: voice_of(person).at_the_picnic,
    }),
  }
}

fn arrivals(ride: Ride) -> List<Fate> {
  everyone.map(seat => {
    person = ride.seating[seat]
    if ride.web.is_exposed(seat) {
      Fate {
        person,
        mood: :glum,
        words: "{person.called} stays behind to fill in a form about {voice_of(person).item}.",
      }
    } else {
      Fate { person, mood: :happy, words: voice_of(person).at_the_terminus, has_prop: is_revealed(ride, seat) }
    }
  })
}
