// Has every chat that each person could have: on each leg, and however things stand with their
// secret.
import ../helpers/secrets { giveaways }
import ../rules/cast { Person }
import ../rules/night { History, Leg, Night, leg_count }
import ../rules/ride { Move, Ride }
import ../rules/seats { Seat, you }
import ./dialogue { lines_for }
import ./voices { voice_of }

type Standing = unknown | learned | exposed

const people: List<Person> = Person.all.filter(person => person != :you)
const speaker: Seat = 0

// What someone says in a chat on an odorless night, without any grumble.
fn remark(person: Person, standing: Standing, leg: Leg) -> Text {
  others = people.filter(other => other != person)
  history: List<History> = match standing {
    :unknown => []
    :learned => [:knows(:you, person)]
    :exposed => [:knows(others[0], person), :resents(others[0], person, 1)]
  }

  var seating = [person; 8]
  for seat in 1..8 {
    seating[seat] = if seat == you { :you } else { others[seat] }
  }

  seating[1] = others[0]
  var ride = Ride(Night { title: "", premise: "", seating, ripeness: [0; 4], history })
  for _ in 0..leg {
    _ = ride.play(:face_conductor)
    _ = ride.play(:drive_on)
  }

  expect ride.web.is_exposed(speaker) == (standing == :exposed)
  events = ride.play(:chat(speaker))
  lines_for(ride, :chat(speaker), events)[0].text.cut_text(" And if ").0
}

// Mina and Bruno confess in that very chat, and still open it by pretending.
test "everyone keeps up their pretense until you know better" {
  person = people[each(0..people.size)]
  leg = each(0..leg_count)
  expect remark(person, :unknown, leg) == voice_of(person).small_talk[leg]
}

// Nobody can be exposed before the first stop.
fn legs_for(standing: Standing) -> List<Leg> {
  if standing == :exposed { [1, 2, 3] } else { [0, 1, 2, 3] }
}

test "no remark is made on two legs, by two people, or both before and after a secret comes out" {
  var heard = Set<Text>(), repeats = List<Text>()
  for person in people {
    for standing in Standing.all {
      for leg in legs_for(standing) {
        words = remark(person, standing, leg)
        expect words != ""
        if not heard.add(words) { repeats.push(words) }
      }
    }
  }

  expect repeats == []
}

test "a remark names nobody's secret but the speaker's, and that only if you've heard it" {
  person = people[each(0..people.size)]
  for standing in Standing.all {
    for leg in legs_for(standing) {
      words = remark(person, standing, leg).lower_ascii()
      named = people.filter(owner => giveaways(owner).any(word => words.contains(word)))
      expect named.all(owner => owner == person and standing != :unknown)
    }
  }
}
