# Everyone Is Carrying Something

A puzzle game in a web page, drawn in HTML and SVG. You have a durian under your seat on a night
bus, where it's forbidden. The seven other passengers all have secrets too. Learn them, and give
everyone a reason to keep quiet until the terminus.

It's written in Stet, whose pages are experimental. It has been tried only in Chromium.

    stet run --watch    # serves it at http://127.0.0.1:8080, and needs Node 22.15 or later
    stet test           # some of the tests need Chromium
    stet prove
    stet release        # writes the site to site/dist

## How to play

Pick a passenger to see where they stand. You have three moves before each of four stops.

- **Chat** for a little loyalty, and perhaps some gossip.
- **Confide** the durian, or pass on someone else's secret, which gives the listener a hold over them.
- **Cover** for someone whose secret you know.
- **Ask a favor:** to open a window, to back you up, or to drop a grudge.

Then face the conductor, and read the comic of what happened. One accusation can set off a chain.
If it reaches you, everyone who has been exposed is put off for a roadside picnic. If it never does
you arrive, and the best arrival is a silent one, with nobody exposed.

There are four written nights, and a mystery bus that's dealt at random. The Rules button has the
details, Hint asks the durian for a move, and Undo takes one back. The ride is saved in the browser.

## The rules that it keeps

These are **proved**, for every state that the bus could be in. The claims are in
site/src/rules/web.stet, which is the only file that can record an accusation.

- Nobody tells the conductor a secret that they haven't learned, or passes one on in a whisper.
- Somebody speaks up only when their annoyance is more than their loyalty and fear added together,
  as those stand at that moment. An inspection always ends, and not while anyone would still speak.
- A secret is exposed once at most, and an accusation is never taken back within a ride.
- Once a secret is exposed, its owner fears nobody, so it protects nobody. Until then its owner's fear
  of anyone who has learned it is at least what the secret is worth, and is 0 if nobody has.

It's also proved that secrets are exposed only when you face the conductor, that a refused move
changes nothing, that a night ends in a picnic exactly when you're exposed, and that an arrival is
called silent only if nobody was.

These are **only tested**.

- That people learn secrets only from the night's setup, a whisper or the smell.
- How much annoyance, loyalty and fear each thing causes, and who speaks first. The chains of 300
  random rides are compared with a plain model, and with the forecast.
- That each written night can end in a silent arrival, and ends in a picnic if you do nothing. A
  mystery night is offered only after the planner has won it in silence.
- Everything that the page draws, says and saves.

The planner behind the hints sees secrets that you haven't learned. It doesn't try everything, so it
may say that it sees no way home when there is one.

## Where the brief was silent

- "Speaking up" means telling the conductor. Gossip needs only that the teller knows the secret, and
  isn't fond of its owner.
- A tie between annoyance and the rest is silence.
- An exposed passenger stays aboard, with nothing left to lose. So there's a third ending, the
  awkward arrival, in which the durian gets home at someone else's expense.
- You follow the same rule as everyone else. You never speak first, but if you're exposed you blurt
  out your accuser's secret, if you know it.
- Undo and "Try that stretch again" go back to an earlier point of the ride, before anything that
  was said since.

## The code

| In site/src | |
|-|-|
| rules/ | The web of secrets, the moves, the nights, the planner and what's saved. It has no vars or views |
| story/ | The words: each person's voice, and how a ride becomes dialogue, a comic and an epilogue |
| art/ | The SVG drawings |
| views/, app.stet | The page |
| game.stet | Its state |

Of Stet's own parts, it uses the look, the icons and the dialog. It leaves out extra/undo, since a
ride is saved as its list of moves and Undo just drops the last one, even after a reload. It leaves
out tooltips, since each move's effect is written on its button, where a phone shows it too.
