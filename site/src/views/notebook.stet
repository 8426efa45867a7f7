// The card for your own seat: the night, how to read the bus, and the secrets that you know of.
import ../art/props { PropIcon }
import ../rules/night { Night }
import ../rules/ride { Ride }
import ../rules/seats { passengers }
import ../rules/secret { durian, secret_of }
import ../rules/web { Scales }
import ../story/voices { secret_sentence }
import ./balance { Balance }
import ./whispers { TalkerIcon }

pub view Notebook(night: Night, ride: Ride) {
  // The heading counts exposed secrets too, though to the rules you haven't learned those.
  live revealed = passengers.filter(seat => secret_of(ride, seat) is not none)

  <header>
    <PropIcon secret={durian}/>
    <div><h2>{night.title}</h2><p class="premise">{night.premise}</p></div>
  </header>
  <p>
    "You have a durian under your seat, and it's forbidden on board. Get it to the terminus. "
    <b>"Everyone else is carrying something too,"</b>
    " so find out what, and give them all a reason to keep quiet."
  </p>
  <Key/>
  if not ride.talkers.is_empty() {
    <section>
      <h3>"Talkers"</h3>
      <div class="example">
        <TalkerIcon is_hushed={false}/>
        <p>
          "They whisper secrets to the next seats as the bus drives on. Pink arrows show who has just whispered to whom."
        </p>
      </div>
    </section>
  }
  <section>
    <h3>"Secrets learned: {@revealed.size} of {passengers.size}"</h3>
    if @revealed.is_empty() {
      <p class="premise">"None yet. Pick a passenger, and try a chat."</p>
    }
    <ul class="secrets">
      for seat in @revealed {
        secret = secret_of(ride, seat) else continue
        <li>
          <PropIcon secret={secret}/>
          if ride.web.is_exposed(seat) {
            <s>{secret_sentence(secret)}</s>
          } else {
            {secret_sentence(secret)}
          }
        </li>
      }
    </ul>
  </section>
}

view Key() {
  <section>
    <h3>"Who will speak up?"</h3>
    <div class="example">
      <Balance scales={Scales { annoyance: 6, loyalty: 2, fear: 3 }}/>
      <p>
        <b class="annoyance">"Annoyance"</b>
        <br/>
        <b class="loyalty">"Loyalty"</b>
        " + "
        <b class="fear">"fear"</b>
      </p>
    </div>
    <p>
      "Someone who knows a secret tells it when their top row is the longer. "
      "They're afraid of anyone who knows theirs."
    </p>
  </section>
  <section>
    <h3>"A thread means “I know your secret”"</h3>
    <ul class="threads">
      <li class="about_to_tell">"and I'll tell"</li>
      <li class="afraid">"but I daren't tell"</li>
      <li class="loyal">"but I like you"</li>
      <li class="unbothered">"but I don't care"</li>
    </ul>
  </section>
}
