// Who knows what, how they feel about each other, and who speaks up when the conductor comes.
// The brief's rules are all kept here. Other files can change a Web only through these methods.
import ./seats { Seat, everyone, seat_count, you }

part proofs/web

// How much more annoyed an exposed person is with their accuser, and with everyone else.
pub const outrage = 6
pub const bitterness = 2

pub type Points = Int where it >= 0

// How one person stands toward another. To back someone is to promise to hit back for them.
pub data Tie { knows: Bool = false, backs: Bool = false, grudge: Points = 0, loyalty: Points = 0 }

// What one person weighs up before telling on another.
pub data Scales { annoyance: Points, loyalty: Points, fear: Points }

// How far the annoyance outweighs the rest, which is 0 or less for someone who keeps quiet.
pub fn Scales.excess(self) -> Int { @annoyance - @loyalty - @fear }

// The speaker told the conductor the owner's secret, with the scales as they stood just before.
pub data Accusation { speaker: Seat, owner: Seat, scales: Scales }

pub type Web {
  shames: [Points; seat_count],
  smells: [Points; seat_count],
  ties: [[Tie; seat_count]; seat_count],
  pub readonly accusations: List<Accusation>,
}
  // Passengers reveal only secrets that they have learned.
  claim every said in @accusations { @ties[said.speaker][said.owner].knows }
  // They speak up only when their annoyance outweighs their loyalty and their fear together.
  claim every said in @accusations {
    said.scales.annoyance > said.scales.loyalty + said.scales.fear
  }
  // A secret is exposed once at most.
  claim every later in 0..@accusations.size {
    every earlier in 0..later { @accusations[earlier].owner != @accusations[later].owner }
  }
  // Nobody tells on themselves.
  claim every said in @accusations { said.speaker != said.owner }
  // What has been said is never taken back, so a secret can't be hidden again and told twice.
  claim every method { @accusations.starts_with(old @accusations) }
  // Only an inspection records an accusation, so no other method can make up its scales.
  claim every method except [inspect, expose] { @accusations == old @accusations }
  // A secret is always worth what it was at the start.
  claim every method { @shames == old @shames }

// A busload of strangers. A person's shame is how much they fear having their secret told.
pub fn Web.new(shames: [Points; seat_count]) -> Web {
  claim result.accusations.is_empty()
  claim every a: Seat {
    every b: Seat { result.knows(a, b) == (a == b) }
  }

  claim every a: Seat {
    result.shame(a) == shames[a]
      and result.smell(a) == 0
      and every b: Seat { result.tie(a, b) == Tie {} }
  }

  Web { shames, smells: [0; seat_count], ties: [[Tie {}; seat_count]; seat_count], accusations: [] }
}

pub fn Web.tie(self, who: Seat, other: Seat) -> Tie { @ties[who][other] }

pub fn Web.knows(self, who: Seat, owner: Seat) -> Bool { who == owner or @ties[who][owner].knows }

pub fn Web.shame(self, who: Seat) -> Points { @shames[who] }

pub fn Web.smell(self, who: Seat) -> Points { @smells[who] }

pub fn Web.is_exposed(self, owner: Seat) -> Bool { @accusations.any(said => said.owner == owner) }

// Whether the holder could answer for the owner, by exposing the speaker in return.
pub fn Web.could_hit_back(self, holder: Seat, speaker: Seat, owner: Seat) -> Bool {
  holder != speaker
    and (holder == owner or @ties[holder][owner].backs)
    and @knows(holder, speaker)
    and not @is_exposed(speaker)
}

pub fn Web.scales(self, speaker: Seat, owner: Seat) -> Scales {
  // The feelings are the speaker's own, toward this owner. The smell is held only against you.
  claim result.annoyance == @annoyance_in(speaker, owner)
  claim result.loyalty == @tie(speaker, owner).loyalty

  // An exposed secret protects nobody, and neither does one that nobody else has learned.
  claim every said in @accusations { said.owner != speaker or result.fear == 0 }
  claim if every other: Seat { other == speaker or not @knows(other, speaker) } { result.fear == 0 }

  // Until then, it protects whoever has learned it.
  claim if speaker != owner and @knows(owner, speaker) and not @is_exposed(speaker) {
    result.fear >= @shames[speaker]
  }

  // A bystander who knows the speaker's secret is no threat, unless they back the owner.
  claim if every other: Seat {
    other == speaker
      or not @knows(other, speaker)
      or (other != owner and not @tie(other, owner).backs)
  } {
    result.fear == 0
  }

  claim result.fear == @fear_in(speaker, owner)

  tie = @ties[speaker][owner]
  threats = everyone.count(holder => @could_hit_back(holder, speaker, owner))
  Scales {
    annoyance: tie.grudge + (if owner == you { @smells[speaker] } else { 0 }),
    loyalty: tie.loyalty,
    fear: @shames[speaker] * threats,
  }
}

// The speaker's shame counts once for the owner, and once for each backer, who has learned it.
pub spec fn Web.fear_in(self, speaker: Seat, owner: Seat) -> Int {
  holders = range_list(0, seat_count).count(
    other => other != speaker
      and @tie(other, speaker).knows
      and (other == owner or @tie(other, owner).backs)
  )

  if @is_exposed(speaker) { 0 } else { @shame(speaker) * holders }
}

pub spec fn Web.annoyance_in(self, speaker: Seat, owner: Seat) -> Int {
  @tie(speaker, owner).grudge + (if owner == you { @smell(speaker) } else { 0 })
}

// How far the annoyance outweighs the rest.
pub spec fn Web.urge_in(self, speaker: Seat, owner: Seat) -> Int {
  @annoyance_in(speaker, owner) - @tie(speaker, owner).loyalty - @fear_in(speaker, owner)
}

// The brief's rule for speaking up, in numbers that can't overflow.
pub spec fn Web.speaks(self, speaker: Seat, owner: Seat) -> Bool {
  speaker != owner
    and @tie(speaker, owner).knows
    and not @is_exposed(owner)
    and @urge_in(speaker, owner) > 0
}

// Whether the speaker has learned a secret of the owner's that would be news to the conductor.
pub fn Web.could_tell_on(self, speaker: Seat, owner: Seat) -> Bool {
  speaker != owner and @knows(speaker, owner) and not @is_exposed(owner)
}

pub fn Web.would_tell_on(self, speaker: Seat, owner: Seat) -> Bool {
  spec weights = @scales(speaker, owner)
  spec is_news = speaker != owner and every said in @accusations { said.owner != owner }
  claim result
    == (is_news
      and @ties[speaker][owner].knows
      and weights.annoyance > weights.loyalty + weights.fear)
  claim result == @speaks(speaker, owner)

  @could_tell_on(speaker, owner) and @scales(speaker, owner).excess() > 0
}

// Whether a passenger who's quiet now would tell on you after being exposed by somebody else.
// The claims of `inspect` hold this to what a chain really does.
pub fn Web.would_drag_you_down(self, seat: Seat) -> Bool {
  claim result == @earns_a_warning(seat)

  scales = @scales(seat, you)
  @could_tell_on(seat, you)
    and not @is_exposed(seat)
    and scales.excess() <= 0
    and scales.annoyance + bitterness > scales.loyalty
}

// The same, in numbers that can't overflow.
pub spec fn Web.earns_a_warning(self, seat: Seat) -> Bool {
  tie = @tie(seat, you)
  seat != you
    and tie.knows
    and not @is_exposed(you)
    and not @is_exposed(seat)
    and not @speaks(seat, you)
    and @annoyance_in(seat, you) + bitterness > tie.loyalty
}

// Someone finds a secret out with their own eyes or nose.
pub fn Web.notice(edit self, who: Seat, owner: Seat) { @ties[who][owner].knows = true }

// One person lets another in on a secret, where the conductor doesn't hear. That covers a
// confidence, gossip, a confession and a talker's whisper.
pub fn Web.share(edit self, teller: Seat, listener: Seat, owner: Seat) {
  proved require @knows(teller, owner)

  @ties[listener][owner].knows = true
}

pub fn Web.change_grudge(edit self, who: Seat, other: Seat, change: Int) {
  edit tie = @ties[who][other]
  tie.grudge = max(0, tie.grudge + change)
}

pub fn Web.change_loyalty(edit self, who: Seat, other: Seat, change: Int) {
  edit tie = @ties[who][other]
  tie.loyalty = max(0, tie.loyalty + change)
}

pub fn Web.back(edit self, who: Seat, other: Seat) { @ties[who][other].backs = true }

pub fn Web.set_smell(edit self, who: Seat, smell: Points) { @smells[who] = smell }

// The conductor walks through, and people speak one at a time until nobody else would. Returns what
// they said, in order.
pub fn Web.inspect(edit self) -> List<Accusation> {
  claim terminates
  claim @accusations == old @accusations + result
  claim @is_quiet()

  // Nobody learns anything from it, and all that changes besides is that grudges may grow.
  claim @has_only_soured(old self)

  // They grow by just what the accusations add, and each was weighed as things stood by then.
  claim @bears_the_grudges_of(old self, result)
  claim old @weighs_each_link(result)

  // A chain never starts by itself, and never fails to start.
  claim result.is_empty() == old @is_quiet()
  claim if result.is_empty() { identical(self, old self) }

  // You can rely on the cards' warnings, and on your own manners.
  claim if old @are_you_polite() {
    @bears_out_warnings(old self, result)
      and @has_minded_your_manners(result)
      and (@is_exposed(you) or @has_embittered_only_the_exposed(old self))
      and (@is_exposed(you) or @are_you_polite())
  }

  var chain = List<Accusation>()
  loop {
    decreases everyone.count(seat => not @is_exposed(seat))

    // proofs/web.stet shows that each link keeps this, and that the claims follow from it.
    invariant @is_midway(old self, chain)
    invariant if chain.is_empty() { identical(self, old self) } else { not old @is_quiet() }

    // The chain so far accounts for every grudge, which is what the next link is weighed by.
    invariant @bears_the_grudges_of(old self, chain) and old @weighs_each_link(chain)

    said = @next_accusation() else {
      proof at_the_end(old self, self, chain)
      return chain
    }

    spec before = self
    @expose(said)
    proof one_fewer_secret(before, self, said)
    proof one_more_link(old self, before, self, chain, said)
    proof one_more_grudge(old self, before, self, chain, said)
    proof one_more_weighing(old self, before, chain, said)
    chain.push(said)
  }
}

pub spec fn Web.is_quiet(self) -> Bool {
  every a in 0..seat_count {
    every b in 0..seat_count { not @speaks(a, b) }
  }
}

// Grudges may have grown, and every other tie and smell is as it was.
pub spec fn Web.has_only_soured(self, before: Web) -> Bool {
  every a: Seat {
    @smell(a) == before.smell(a) and every b: Seat {
      now = @tie(a, b)
      was = before.tie(a, b)
      now.knows == was.knows
        and now.backs == was.backs
        and now.loyalty == was.loyalty
        and now.grudge >= was.grudge
    }
  }
}

// What a's grudge against b comes to, once this much of a chain has been said.
spec fn Web.grudge_after(self, chain: [Accusation], a: Seat, b: Seat) -> Int {
  @tie(a, b).grudge + chain.sum(said => offense(self, said, a, b))
}

pub spec fn Web.bears_the_grudges_of(self, before: Web, chain: [Accusation]) -> Bool {
  every a: Seat {
    every b: Seat { @tie(a, b).grudge == before.grudge_after(chain, a, b) }
  }
}

// Each accusation's scales follow from how things stood before the inspection, and from what had
// been said in it so far.
pub spec fn Web.weighs_each_link(self, chain: [Accusation]) -> Bool {
  every at, said in chain { @weighs_after(chain[..at], said) }
}

spec fn Web.weighs_after(self, earlier: [Accusation], said: Accusation) -> Bool {
  smell = if said.owner == you { @smell(said.speaker) } else { 0 }
  is_out = any other in earlier { other.owner == said.speaker }
  said.scales.annoyance == @grudge_after(earlier, said.speaker, said.owner) + smell
    and said.scales.loyalty == @tie(said.speaker, said.owner).loyalty
    and said.scales.fear == (if is_out { 0 } else { @fear_in(said.speaker, said.owner) })
}

pub spec fn Web.bears_no_grudge(self, who: Seat) -> Bool {
  every other: Seat { @tie(who, other).grudge == 0 }
}

// You're unexposed, resent nobody, and have just enough loyalty to everyone to cancel bitterness.
pub spec fn Web.are_you_polite(self) -> Bool {
  not @is_exposed(you)
    and @bears_no_grudge(you)
    and every other: Seat { other == you or @tie(you, other).loyalty == bitterness }
}

// A warning is never a false alarm: if that passenger is exposed, so are you. Nor is one ever
// missing: whoever tells on you was about to already, or had a warning and has been exposed.
pub spec fn Web.bears_out_warnings(self, before: Web, chain: [Accusation]) -> Bool {
  (every seat: Seat {
    not before.earns_a_warning(seat) or not @is_exposed(seat) or @is_exposed(you)
  }) and every said in chain { said.owner != you or @was_foreseen(before, said.speaker) }
}

// All that anyone has gained against you is the bitterness of their own exposure.
pub spec fn Web.has_embittered_only_the_exposed(self, before: Web) -> Bool {
  every seat: Seat {
    is_newly_exposed = @is_exposed(seat) and not before.is_exposed(seat)
    @tie(seat, you).grudge
      == before.tie(seat, you).grudge + (if is_newly_exposed { bitterness } else { 0 })
  }
}

// You tell only on someone who has told on you, and if you know their secret, it does come out.
pub spec fn Web.has_minded_your_manners(self, chain: [Accusation]) -> Bool {
  (every at, said in chain {
    said.speaker != you or has_told(chain[..at], said.owner, you)
  })
    and every said in chain {
      said.owner != you or not @knows(you, said.speaker) or @is_exposed(said.speaker)
    }
}

spec fn has_told(chain: [Accusation], speaker: Seat, owner: Seat) -> Bool {
  any said in chain { said.speaker == speaker and said.owner == owner }
}

spec fn Web.was_foreseen(self, before: Web, accuser: Seat) -> Bool {
  before.speaks(accuser, you) or (before.earns_a_warning(accuser) and @is_exposed(accuser))
}

// Whoever is keenest speaks first, and a tie goes to the lower seat.
fn Web.next_accusation(self) -> Accusation? {
  claim (result is none) == @is_quiet()

  claim if result is some(said) {
    @speaks(said.speaker, said.owner) and @is_weighed_truly(said)
  }

  claim if result is some(said) {
    every a: Seat {
      every b: Seat { not @speaks(a, b) or @goes_before(said, a, b) }
    }
  }

  var keenest: Accusation? = none
  for speaker in 0..seat_count {
    invariant keenest is not none or every a in 0..speaker {
      every b: Seat { not @speaks(a, b) }
    }

    for owner in 0..seat_count {
      invariant keenest is not none or every b in 0..owner { not @speaks(speaker, b) }
      invariant if keenest is some(best) {
        best.speaker <= speaker and every a in 0..speaker {
          every b: Seat { not @speaks(a, b) or @goes_before(best, a, b) }
        }
      }

      invariant if keenest is some(best) {
        every b in 0..owner { not @speaks(speaker, b) or @goes_before(best, speaker, b) }
      }

      if not @would_tell_on(speaker, owner) { continue }
      scales = @scales(speaker, owner)
      if keenest is some(rival) and rival.scales.excess() >= scales.excess() { continue }
      keenest = Accusation { speaker, owner, scales }
    }
  }

  keenest
}

spec fn Web.is_weighed_truly(self, said: Accusation) -> Bool {
  said.scales.annoyance == @annoyance_in(said.speaker, said.owner)
    and said.scales.loyalty == @tie(said.speaker, said.owner).loyalty
    and said.scales.fear == @fear_in(said.speaker, said.owner)
}

// Whether an accusation is keener than a's of b would be, or as keen and from no higher a seat.
spec fn Web.goes_before(self, said: Accusation, a: Seat, b: Seat) -> Bool {
  lead = @urge_in(said.speaker, said.owner) - @urge_in(a, b)
  lead > 0 or (lead == 0 and said.speaker <= a)
}

// This is the only way for a secret to come out, so what's recorded is how things really stood.
fn Web.expose(edit self, said: Accusation) {
  proved require @speaks(said.speaker, said.owner)
  proved require @is_weighed_truly(said)
  proved require every a: Seat {
    every b: Seat { not @speaks(a, b) or @goes_before(said, a, b) }
  }

  claim @accusations == old @accusations + [said]
  claim @is_upset_by(old self, said)

  @accusations.push(said)
  for other in 0..seat_count {
    invariant every a: Seat {
      every b: Seat {
        is_done = if a == said.owner { b < other } else { a < other }
        is_raised(
          old @tie(a, b),
          @tie(a, b),
          if is_done { offense(old self, said, a, b) } else { 0 },
        )
      }
    }

    if other == said.owner { continue }
    @change_grudge(said.owner, other, if other == said.speaker { outrage } else { bitterness })

    // Onlookers take the owner's side, except for you, who keep your head down.
    if other != said.speaker and other != you {
      tie = @tie(other, said.owner)
      @change_grudge(other, said.speaker, if tie.backs { outrage } else { tie.loyalty })
    }
  }
}

spec fn Web.is_upset_by(self, before: Web, said: Accusation) -> Bool {
  every a: Seat {
    @is_exposed(a) == (before.is_exposed(a) or a == said.owner)
      and @smell(a) == before.smell(a)
      and every b: Seat {
        is_raised(before.tie(a, b), @tie(a, b), offense(before, said, a, b))
      }
  }
}

// What an accusation adds to a's grudge against b.
spec fn offense(before: Web, said: Accusation, a: Seat, b: Seat) -> Int {
  if a == b { return 0 }
  if a == said.owner {
    return if b == said.speaker { outrage } else { bitterness }
  }

  if a == you or b != said.speaker { return 0 }
  if before.tie(a, said.owner).backs { outrage } else { before.tie(a, said.owner).loyalty }
}

spec fn is_raised(was: Tie, now: Tie, amount: Int) -> Bool {
  now.grudge == was.grudge + amount and now == Tie { ..was, grudge: now.grudge }
}
