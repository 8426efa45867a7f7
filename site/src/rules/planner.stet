// Looks for a way to get the durian home. It sees everything, including what you haven't learned.
// The search keeps only the most promising rides at each move, so it can miss a way that exists.
import ./grapevine { circles }
import ./night { leg_count }
import ./ride { Ending, Move, Ride, telltale_smell }
import ./seats { Seat, everyone, passengers, you }

const last_leg = leg_count - 1

data Attempt { ride: Ride, moves: List<Move>, trouble: Int }

// A move that might follow one of the attempts. A ride is large and few branches are kept, so a
// branch has none of its own until it's picked.
data Branch { attempt: Int, move: Move, trouble: Int }

// The rest of the moves to an arrival, which is a silent one if the search finds any.
pub fn plan(from: Ride, rides_kept: Int = 12) -> List<Move>? {
  var attempts: List<Attempt> = [Attempt { ride: from, moves: [], trouble: 0 }]
  var best: Attempt? = none
  while not attempts.is_empty() {
    var next = List<Branch>()
    for at, attempt in attempts {
      match attempt.ride.ending() {
        some(:silent_arrival) => return attempt.moves
        some(:awkward_arrival) => if best is none { best = attempt }
        some(:picnic) => {}
        none => next.append(branches(attempt.ride, at))
      }
    }

    attempts = most_promising(attempts, next, rides_kept)
  }

  best?.moves
}

// The conductor is faced only when there's nothing left to do, or nothing left to worry about.
fn branches(ride: Ride, attempt: Int) -> List<Branch> {
  var moves = ride.allowed_moves()
  if moves.size > 1 {
    is_calm = tension(ride) == 0
    moves.retain(move => (move is :face_conductor) == is_calm)
  }

  moves.map(move => Branch { attempt, move, trouble: trouble(played(ride, move)) })
}

fn played(ride: Ride, move: Move) -> Ride {
  (copy ride).after([move]) else panic("an allowed move was refused")
}

fn most_promising(attempts: [Attempt], take next: List<Branch>, rides_kept: Int) -> List<Attempt> {
  next.sort_by(branch => branch.trouble)
  var kept = List<Attempt>()
  for branch in next {
    if kept.size == rides_kept { break }

    // The same moves in another order often lead to the same place.
    from = attempts[branch.attempt]
    ride = played(from.ride, branch.move)
    if not kept.any(other => other.trouble == branch.trouble and other.ride == ride) {
      kept.push(Attempt { ride, moves: from.moves + [branch.move], trouble: branch.trouble })
    }
  }

  kept
}

// A guess at how badly a ride is going. Knowing a secret opens up moves, so it counts for a little.
fn trouble(ride: Ride) -> Int {
  learned = passengers.count(seat => ride.web.knows(you, seat))
  1000 * ride.web.accusations.size + 3 * tension(ride) - learned
}

// Anyone who will know a secret by the last leg may be a threat. The fear that whispers will cause
// is left for the search to find, since counting it here won no more rides.
fn tension(ride: Ride) -> Int {
  var total = 0
  for owner in everyone {
    if not passengers.any(speaker => has_a_motive(ride, speaker, owner)) { continue }
    will_know = circles(ride, owner)[last_leg]
    for speaker in passengers {
      if will_know[speaker] and has_a_motive(ride, speaker, owner) {
        total += threat(ride, speaker, owner)
      }
    }
  }

  total
}

// Most pairs have neither a grudge nor a smell between them, and needn't be weighed.
fn has_a_motive(ride: Ride, speaker: Seat, owner: Seat) -> Bool {
  speaker != owner and (owner == you or ride.web.tie(speaker, owner).grudge > 0)
}

// How far someone is from keeping quiet, both at this stop and at the last one.
fn threat(ride: Ride, speaker: Seat, owner: Seat) -> Int {
  last_smell = if owner == you { ride.smell_on(last_leg, speaker) } else { 0 }
  if ride.web.is_exposed(owner) and last_smell < telltale_smell { return 0 }

  scales = ride.web.scales(speaker, owner)
  grudge = ride.web.tie(speaker, owner).grudge
  last_grudge = if grudge > 0 { grudge + last_leg - ride.leg } else { 0 }
  at_the_end = last_grudge + last_smell - scales.loyalty - scales.fear
  is_telling = scales.excess() > 0 and ride.web.could_tell_on(speaker, owner)
  now = if is_telling { 3 + scales.excess() } else { 0 }
  now + (if at_the_end > 0 { 1 + at_the_end } else { 0 })
}
