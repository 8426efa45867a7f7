// The rules in full.
import widgets/dialog
import ../rules/night { leg_count }
import ../rules/ride { discreet_loyalty, moves_per_leg, telltale_smell }
import ../rules/web { bitterness, outrage }

pub view Help(on.close) {
  <dialog.Dialog aria-label="How to play" on.close={on.close()}>
    <h2 tabindex="-1" autofocus>"How to smuggle a durian"</h2>
    <p>
      "The conductor walks through before each of {leg_count} stops, and you have {moves_per_leg} moves before each walk. "
      "If anyone tells on you, the night ends in a picnic. The best ending is the one in which nobody tells on anybody."
    </p>
    <dl>
      <dt>"Knowing"</dt>
      <dd>
        "People can tell only the secrets that they've learned. They learn yours if you confide it, if a talker whispers it, or when the smell at their seat reaches {telltale_smell}. "
        "You learn theirs from gossip, or when they're loyal enough to confess."
      </dd>
      <dt>"Speaking up"</dt>
      <dd>
        "They tell when their annoyance is more than their loyalty and fear together. The keenest speaks first."
      </dd>
      <dt>"Annoyance"</dt>
      <dd>
        "It comes from the smell, which gets stronger, and from grudges, which grow by 1 at every stop."
      </dd>
      <dt>"Fear"</dt>
      <dd>
        "They fear anyone who knows their secret, or who has a backer who knows it. To protect a passenger, give them something on their accuser."
      </dd>
      <dt>"Chains"</dt>
      <dd>
        "A secret is exposed only once, and then its owner fears nobody. They gain a grudge of {outrage} against their accuser, and {bitterness} against everyone else. "
        "Their friends and backers turn on the accuser too. If it's you who's exposed, you'll blurt out whatever you know about your accuser."
      </dd>
      <dt>"Forecast"</dt>
      <dd>
        "Under the bus, it lists every accusation that facing the conductor now would bring, in order. A secret that you haven't learned is only “something”. "
        "Someone who'd be beaten to it isn't listed, though they keep their mark, and their card still says that they'll tell. "
        "It's red if the chain ends in your picnic, amber if the durian stays hidden, and blue if nobody will say a word."
      </dd>
      <dt>"Whispers"</dt>
      <dd>
        "On some nights, the passengers marked “psst” are talkers. As the bus drives on, each whispers to the passengers directly in front, behind, above and below, but never to you. "
        "They pass on every secret that they knew at the stop, the durian included. They keep back their own, any that's exposed, and any to whose owner they have a loyalty of {discreet_loyalty} or more. "
        "Whispers all happen at once, before the new leg's smell gives anything away. They change no loyalty or grudge, but the listener can use the secret like any other, and it causes the usual fear."
      </dd>
      <dt>"Talkers"</dt>
      <dd>
        "A talker's card says what they'll whisper after the coming stop, if you make no more moves and that secret isn't exposed there. The durian always shows, and other secrets once you've talked to them. "
        "Ask “Keep it to yourself” before the last leg, and they'll whisper nothing more that night. They still gossip in chats, and can still tell the conductor."
      </dd>
      <dt>"Warnings"</dt>
      <dd>
        "A card's warnings suppose that you make no more moves, and that nobody else ends the ride first. "
        "“As things stand, will tell on you at…” names the first later stop at which they would, if they aren't newly exposed. It counts the ripening smell, what that gives away, growing grudges, the whispers to come, and the fear that those will cause. "
        "“If exposed, will turn on you at…” names the stop if they're exposed at the coming one, where that's sooner. If they wouldn't even wait, it says “will take you down too”. "
        "None of these is shown for someone who will tell on you at the coming stop."
      </dd>
    </dl>
    <footer><button on.click={on.close()}>"Back to the bus"</button></footer>
  </dialog.Dialog>
}
