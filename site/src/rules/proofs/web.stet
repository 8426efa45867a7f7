// Why the claims of `Web.inspect` hold, one link of a chain at a time.
part of web

// What's true partway through an inspection, once this much of the chain has been said.
spec fn Web.is_midway(self, start: Web, chain: [Accusation]) -> Bool {
  @shames == start.shames
    and @has_only_soured(start)
    and (every seat: Seat { @is_exposed(seat) or not start.is_exposed(seat) })
    and (every seat: Seat {
      seat == you
        or not @is_newly_exposed(start, seat)
        or @gained_against_you(start, seat) >= bitterness
    })
    and (not start.bears_no_grudge(you) or @goes_as_foreseen(start, chain))
    and (not start.are_you_polite() or @shows_your_manners(chain))
}

// Once you're exposed, you're outraged at your accuser and only bitter toward the rest.
spec fn Web.shows_your_manners(self, chain: [Accusation]) -> Bool {
  (every at, said in chain {
    said.speaker != you or has_told(chain[..at], said.owner, you)
  })
    and (every said in chain {
      said.owner != you
        or (said.speaker != you and @is_exposed(you) and @tie(you, said.speaker).grudge == outrage)
    })
    and every other: Seat {
      @tie(you, other).grudge <= bitterness or has_told(chain, other, you)
    }
}

// Until you're exposed, all that anyone gains against you is the bitterness of their own exposure.
spec fn Web.goes_as_foreseen(self, start: Web, chain: [Accusation]) -> Bool {
  (every said in chain { said.owner != you or @was_foreseen(start, said.speaker) })
    and (@is_exposed(you)
      or (@bears_no_grudge(you) and every seat: Seat {
        @gained_against_you(start, seat)
          == (if @is_newly_exposed(start, seat) { bitterness } else { 0 })
      }))
}

spec fn Web.is_newly_exposed(self, start: Web, seat: Seat) -> Bool {
  @is_exposed(seat) and not start.is_exposed(seat)
}

spec fn Web.gained_against_you(self, start: Web, seat: Seat) -> Int {
  @tie(seat, you).grudge - start.tie(seat, you).grudge
}

proof fn one_more_link(start: Web, before: Web, now: Web, chain: [Accusation], said: Accusation) {
  require before.is_midway(start, chain) and before.speaks(said.speaker, said.owner)
  require now.is_upset_by(before, said) and now.shames == before.shames
  claim now.is_midway(start, chain + [said])

  fear_holds(start, before, said.speaker, you)
  prove now.has_only_soured(start)
  if start.bears_no_grudge(you) {
    prove before.is_exposed(you) or said.speaker != you
    prove now.goes_as_foreseen(start, chain + [said])
  }

  if start.are_you_polite() {
    prove said.speaker != you or has_told(chain, said.owner, you)
  }
}

proof fn one_more_grudge(start: Web, before: Web, now: Web, chain: [Accusation], said: Accusation) {
  require before.has_only_soured(start) and before.bears_the_grudges_of(start, chain)
  require now.is_upset_by(before, said)
  claim now.bears_the_grudges_of(start, chain + [said])
}

proof fn one_more_weighing(start: Web, now: Web, chain: [Accusation], said: Accusation) {
  require now.has_only_soured(start) and now.shames == start.shames
  require now.accusations == start.accusations + chain
  require now.bears_the_grudges_of(start, chain) and now.is_weighed_truly(said)
  require start.weighs_each_link(chain)
  claim start.weighs_each_link(chain + [said])
}

proof fn one_fewer_secret(before: Web, now: Web, said: Accusation) {
  require not before.is_exposed(said.owner)
  require every seat: Seat {
    now.is_exposed(seat) == (before.is_exposed(seat) or seat == said.owner)
  }

  claim everyone.count(seat => not now.is_exposed(seat))
    < everyone.count(seat => not before.is_exposed(seat))
}

proof fn at_the_end(start: Web, now: Web, chain: [Accusation]) {
  require now.is_midway(start, chain)
  require now.is_quiet()
  claim every seat: Seat {
    if start.earns_a_warning(seat) and now.is_exposed(seat) { now.is_exposed(you) }
  }

  claim if start.are_you_polite() {
    every said in chain {
      said.owner != you or not now.knows(you, said.speaker) or now.is_exposed(said.speaker)
    }
  }
}

// Within a chain, nothing lessens a person's fear but their own exposure.
proof fn fear_holds(start: Web, now: Web, speaker: Seat, owner: Seat) {
  require now.has_only_soured(start) and now.shames == start.shames
  claim if now.is_exposed(speaker) == start.is_exposed(speaker) {
    now.fear_in(speaker, owner) == start.fear_in(speaker, owner)
  }
}
