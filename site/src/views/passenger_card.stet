// Everything that you know about one passenger, and what you can say to them.
import ../art/figure { Portrait }
import ../art/props { PropIcon }
import ../landmarks
import ../rules/night { leg_count }
import ../rules/ride { Move, Ride, favor_costs }
import ../rules/seats { Seat, deck_of, row_of, you }
import ../rules/secret { secret_of }
import ../story/mood { mood_of }
import ../story/offers { Offer }
import ../story/stances { Stance, idle_grudges, stance, stances_to_others, talk_of }
import ../story/voices { secret_sentence, voice_of }
import ../story/warnings { warning_sentences, whispers_to_come }
import ./balance { Balance }
import ./whispers { TalkerIcon }

pub view PassengerCard(ride: Ride, seat: Seat, hinted: Move?, on.play: Move) {
  live person = ride.seating[seat]
  live gossip = offers.gossip(ride, seat)

  <header>
    <Portrait person={@person} mood={mood_of(ride, seat)}/>
    <div>
      <h2>{@person.called} <small>"{deck_of(seat).name}, row {row_of(seat)}"</small></h2>
      <p class="impression">{voice_of(@person).first_impression}</p>
    </div>
  </header>
  <Secret ride={ride} seat={seat}/>
  if talk_of(ride, seat) is some(words) {
    <div class="talker">
      <TalkerIcon is_hushed={ride.acquaintances[seat].is_hushed}/>
      <div>
        <p class="words">{words}</p>
        for whisper in whispers_to_come(ride, seat) { <p class="whisper">{whisper}</p> }
      </div>
    </div>
  }
  <Feelings ride={ride} seat={seat}/>
  if ride.moves_left == 0 {
    <p class="spent">"There's no more time to talk before this stop."</p>
  }
  <Offers
    id={landmarks.overtures}
    title="Win them over"
    offers={offers.overtures(ride, seat)}
    hinted={hinted}
    on.play={on.play(value)}
  />
  if not @gossip.is_empty() {
    <Offers title="Pass on a secret" offers={@gossip} hinted={hinted} on.play={on.play(value)}/>
  }
  <Offers
    title="Ask a favor, for {favor_costs} loyalty"
    offers={offers.favors(ride, seat)}
    hinted={hinted}
    on.play={on.play(value)}
  />
}

view Secret(ride: Ride, seat: Seat) {
  live person = ride.seating[seat]
  live secret = secret_of(ride, seat)

  <p class="secret" class.unknown={@secret is none}>
    if @secret is some(secret) {
      <PropIcon secret={secret}/>
      <span>
        <b>{secret_sentence(secret)}</b>
        if ride.web.is_exposed(seat) {
          " Everyone has heard, so there's nothing left to fear."
        } else {
          " Knowing it is worth {@person.shame} fear."
        }
      </span>
    } else {
      "Carrying something, and will tell you what at loyalty {@person.reserve}."
    }
  </p>
}

view Feelings(ride: Ride, seat: Seat) {
  <ul class="stances">
    <StanceRow stance={stance(ride, seat, you)}>
      <p class="smell">
        "Smell here, stop by stop:"
        for leg in ride.leg..leg_count {
          " " <b class.now={leg == ride.leg}>{ride.smell_on(leg, seat)}</b>
        }
      </p>
      if ride.web.tie(seat, you).backs { <p class="promise">"Has promised to back you up."</p> }
      // The class "warning" is taken by Stet's look.
      for warning in warning_sentences(ride, seat) { <p class="caution">{warning}</p> }
    </StanceRow>
    for other in stances_to_others(ride, seat) { <StanceRow stance={other}></StanceRow> }
    if idle_grudges(ride, seat) is some(grudges) {
      <li class="stance">
        <p class="words">{grudges.words}</p>
        <p class="grudges">
          "Growing grudges:"
          for at, figure in grudges.figures key at {
            if at == 0 { " " } else { ", " }
            <span>{figure}</span>
          }
        </p>
      </li>
    }
    if not ride.acquaintances[seat].has_met {
      <li class="unmet">"Talk to them to learn how they get on with the others."</li>
    }
  </ul>
}

view StanceRow(stance: Stance, children: view()) {
  live scales = stance.scales

  <li class="stance" class.alarming={stance.is_alarming}>
    <p class="words">{stance.words}</p>
    if stance.toward == you or stance.has_grudge {
      <div class="weighing">
        <Balance scales={@scales}/>
        <span class="figures">
          <span>
            "annoyance {@scales.annoyance}" if stance.has_grudge { ", a growing grudge" }
          </span>
          <span>"loyalty {@scales.loyalty} + fear {@scales.fear}"</span>
        </span>
      </div>
    }
    children()
  </li>
}

// A button that's refused keeps the focus, which it would lose if it were disabled outright.
view Offers(title: Str, offers: [Offer], hinted: Move?, on.play: Move, ...section) {
  <section class="offers" ...>
    <h3>{title}</h3>
    for offer in offers {
      <button
        class="plain offer"
        class.hinted={offer.move == hinted}
        aria-label={offer.label}
        aria-description={offer.detail}
        aria-disabled={not offer.is_allowed}
        on.click={on.play(offer.move)}
      >
        <b>{offer.label}</b>
        <small>{offer.detail}</small>
      </button>
    }
  </section>
}
