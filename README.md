# Everyone Is Carrying Something

A puzzle game in a web page, drawn in HTML and SVG. You have a durian under your seat on a night
bus, where it's forbidden. The seven other passengers all have secrets too. Learn them, and give
everyone a reason to keep quiet until the terminus.

It's written in Stet, whose pages are experimental. It has been tried only in Chromium.

    stet run --watch    # serves it at http://127.0.0.1:8080, and needs Node 22.15 or later
    stet test --scripts # some of the tests need Chromium, and the scripts need Python 3 too
    stet prove
    stet release        # writes the site to site/dist

## How to play

Pick a passenger to see where they stand. You have three moves before each of four stops.

- **Chat** for a little loyalty, and perhaps some gossip.
- **Confide** the durian, or pass on someone else's secret, which gives the listener a hold over them.
- **Cover** for someone whose secret you know.
- **Ask a favor:** to open a window, to back you up, to drop a grudge, or to stop whispering.

Then face the conductor, and read the comic of what happened. One accusation can set off a chain.
If it reaches you, everyone who has been exposed is put off for a roadside picnic. If it never does
you arrive, and the best arrival is a silent one, with nobody exposed.

A passenger's card also looks past the coming stop, unless they'll tell on you there. Both of these
lines suppose that you make no more moves, and ignore whether someone else would end the ride first.

- "As things stand, will tell on you at…" names the first later stop at which they would, if they
  aren't newly exposed. It counts the ripening smell, what that gives away, growing grudges, the
  whispers to come, and the fear that those will cause.
- "If exposed, will turn on you at…" names that stop if they're exposed at the coming one. It shows
  only where that's sooner, and never for someone who's already exposed or would take you down too.

There are five written nights, and two buses that are dealt at random: The Mystery Bus and The
Whispering Bus. "Take the next bus" goes through the written nights and on to The Whispering Bus,
and from a dealt bus to another of its kind. The Rules button has the details, Hint asks the durian
for a move, and Undo takes one back. The ride is saved in the browser. The comic's panels appear one
by one, and Tab shows them all at once, until you leave that comic. Picking a passenger scrolls their
Chat button into sight.

The hint sees secrets that you haven't learned, but it doesn't try everything. When it finds no way
home it admits that it may have missed one, and says how many times to press Undo. On random rides
without talkers, a search five times as wide won 10 of the 1,360 that it gave up on. It may miss a
silent arrival in the same way. It allows for whispers. Its slowest answer in trials took a second
and a half, and the page waits meanwhile.

### The forecast

Under the bus, the forecast lists every accusation that facing the conductor now would bring, in the
comic's order. Looking ahead changes nothing in the ride, and earns no honor.

- Each sentence says who tells on whom, and about what: "Otto will tell on Mina about the kitten."
  Later ones begin with "Then". Passengers whom you haven't talked to are listed too, and so are you,
  if you'd blurt out your accuser's secret.
- A secret is called what it's called on the "Mention" buttons, and yours is "the durian". One that
  you haven't learned is only "something", since no screen may name it before it's exposed.
- Someone who'd be beaten to it isn't listed. They keep their mark on the bus, and their card still
  says that they'll tell.
- If the chain reaches you, the forecast is red, and ends with "You'll be put off for a picnic."
  Otherwise it's amber, and ends with "The durian stays hidden."
- With no accusation it's blue, and reads "As things stand, nobody will say a word."
- A move on a card scrolls the whole forecast, its button and the whole dialogue into the window.
  Where they can't all fit, you get at least the forecast's last sentence and the dialogue's first line.

### Whispers

On Pass It On and The Whispering Bus, some passengers are talkers, marked on the bus and on their
cards.

- As the bus drives on, each talker whispers to the passengers directly in front, behind, above and
  below. Nobody whispers to you.
- They pass on every secret that they knew at the stop and the listener didn't, the durian included.
  They keep back their own, any that's exposed, and any to whose owner they have a loyalty of 2 or
  more. Their fear and their own exposure don't matter.
- Whispers all happen at once, before the new leg's smell gives anything away. They change no loyalty
  or grudge. The listener can use the secret like any other, and it causes the usual fear.
- **Keep it to yourself** is a favor that stops a talker's whispers for the rest of the night. They
  still gossip in chats, and can still tell the conductor. It can't be asked twice, or on the last leg.
- A talker's card says what they'll whisper after the coming stop, and to whom, if you make no more
  moves and that secret isn't exposed there. The durian always shows, and other secrets once you've
  talked to them.
- After driving on, the bus and the dialogue show who whispered to whom. A secret that you haven't
  learned is only "something". In the comic, a caption says who an accuser heard it from.
- The Whispering Bus has two or three talkers. A deal is offered only if it's as fair as a mystery
  night, and somebody would whisper after Gasworks with no moves made. Priya may be dealt as a talker,
  and a deal needn't make "Keep it to yourself" necessary.

### A damaged save

- Every honor that can be read is kept, each by itself, even past a slip that breaks the JSON.
- The ride resumes just before the first move that can't be read, or that the rules don't allow. If
  its night can't be read, The Last Bus Home starts.
- A save that's cut off, or wholly unreadable, starts afresh. So an honor in a cut-off save counts as
  one that can't be read, even if it comes before the cut.
- A notice says that some or all of the save couldn't be read. It stays in the window, even after a
  reload, until a move, Undo, a second try or another bus changes the ride.
- A field with an unknown name counts as damage. A missing field doesn't, and nor do honors under a
  title that the timetable doesn't have, which are kept but not shown.

### Known limits

- The forecast calls a secret that you haven't learned "something".
- The hint may miss a way home, and the page waits while it thinks.
- Boarding a bus can't be undone, so a dealt night that you leave is gone. The honors stay.
- The notebook lists exposed secrets too, and counts them in "Secrets learned".
- The page needs WebAssembly, and is blank without it.
- In high-contrast mode the key to the threads has no colors, and very large text can make a phone
  scroll sideways.

## The rules that it keeps

### Proved

These hold on any night and any leg. The files are in site/src/rules.

**Speaking up** (web.stet, the only file that can record an accusation)

- Nobody tells the conductor a secret that they haven't learned.
- Somebody speaks up only when their annoyance is more than their loyalty and fear added together,
  as those stand at that moment. The keenest speaks first. An inspection always ends, and not while
  anyone would still speak.
- The annoyance and loyalty are the speaker's own, toward the person they'd tell on. The smell counts
  only against you.
- The fear is what the speaker's own secret is worth. It counts once if the person they'd tell on has
  learned that secret, and once for each of that person's backers who has. A bystander causes none.
- A secret is exposed once at most, and only when you face the conductor. No later move hides it again.
- Once a secret is exposed, its owner fears nobody, so it protects nobody.
- You never speak first, and tell on nobody but your accuser. If you know their secret, it comes out.

**Learning** (night.stet and ride.stet). Hearing a secret exposed doesn't count as learning it, since
it can't be used after that.

- A night starts with people knowing just what its history says, and what they can smell.
- After that, a passenger learns a secret only when you pass on one that you know, when a talker
  whispers it, or when the smell at their seat gives the durian away.
- You learn one only from its owner, once they're loyal enough, or in a chat with someone who knows it
  and isn't fond of the owner.
- Nobody forgets a secret.
- A whisper carries only a secret that the talker knew at the stop, only to the next seat, and never
  to you. Every such secret is whispered to each neighbor who didn't know it, unless it's one that
  the talker keeps back, or they've promised to stop. That promise lasts the night.

**Moves** (ride.stet, with each move's conditions and effects in promises.stet)

- A move is allowed exactly when its conditions are met, and a refused one changes nothing.
- The reason for a refusal is true. You're never told to wait on the last leg, or to learn a secret
  that's already out.
- Talking and driving on change grudges, loyalties, promises and the smell by just that move's
  effects, and leave the rest alone. For example, covering for someone eases every grudge at them.
- An inspection changes no feeling except to raise grudges, by exactly what its accusations add.
- A night ends in a picnic exactly when you're exposed, and an arrival is silent exactly when nobody
  was.
- No move, Undo, second try or change of bus loses an honor (progress.stet). Earning one is only
  tested.
- The honors that were found in a damaged save are all kept. Finding them is only tested.

**The forecast** (../story/forecast.stet)

- It has the same people telling on the same people as the comic then does, in the same order. That
  the comic names the right secret each time is only tested.
- It's for a picnic exactly when facing the conductor ends in one, and for silence exactly when nobody
  would speak.
- It can name just the secrets that you already know.
- Looking ahead can't change the ride, since the forecast only reads it.

**A card's warnings** (web.stet and foresight.stet). Each supposes that you make no more moves.

- "If exposed, will take you down too." is never a false alarm: if that passenger is exposed at the
  coming stop, so are you. Nor is it missing: whoever tells on you there was about to already, or had
  that warning and was exposed in the same inspection.
- "As things stand, will tell on you at…" names just the stop at which they'll be ready to tell, even
  with talkers aboard. If they're exposed at the coming stop and have an "If exposed, will turn on you
  at…" line, it's that line's stop instead. Neither line is ever missing. This is proved for as long as
  the ride goes on. Where someone else would end it first, it's only tested.
- If the ride goes on, a talker whispers just what their card lists, less any secret that was exposed
  at the stop. Until you've talked to them, the card lists only whispers about the durian.

**The hint and the story**

- The hint's number of Undos is the fewest that reach a point where its search finds a way home
  (lookout.stet). That it finds one at all, and that the page then keeps to it, is only tested.
- A grumble is about the passenger who's resented most, or the lower seat in a tie
  (../story/dialogue.stet).
- The page can look up a secret's picture and its lines only once you've learned it or heard it
  exposed (secret.stet).

### Where the proofs stop

- They cover what the game works out, and not how the page shows it. That the right warning, forecast
  or effect reaches the screen, in the right words and colors, is only tested. So is that no other
  line or picture gives a secret away.
- They follow a ride forward. Undo and a second try go back to an earlier point, where less has been
  learned and exposed. That those and a reload bring back the right ride is only tested.
- Honors are kept only while the browser keeps the save.
- The claims take their amounts from the game's own constants, and share its count of the steps
  between two seats. Those numbers are only tested.
- They say nothing of a number too large for 64 bits.

### Checked at run time

Making a night panics unless you sit in your own seat, nobody has two seats, and its history gives you
no grudge or friendship. The proofs about you and about the start of a night rely on that.

Each way that the hint offers is first played through, and checked to end in the arrival that it
promises.

### Only tested

- The amounts, and the feelings that a night starts with. A plain model with its own numbers follows
  every move of some 350 rides, on the written nights and on both dealt buses, and the chains of 300
  more. The threads, the reasons, warnings and whispers on the cards, the forecast's sentences, and
  who tells on whom in the comic and who they heard it from, are compared with it too.
- That no screen names or draws a secret that you haven't learned and nobody has exposed. Every card,
  hint, comic and ending of 14 whole rides is searched for each secret's picture and its telltale
  words, and so are the rules and the timetable. So is every remark, and the answer to every move
  that could be made on 160 more rides, half of them with talkers.
- That small talk follows what you know, that no remark or grumble repeats, and that Anjali knows her
  own sister.
- That undoing as often as the hint says, and then following it, gets the durian home. That the hint
  seldom gives up wrongly, and answers within three seconds.
- That a button can't be pressed before it can be seen, that it keeps the focus while it stays on the
  page, unless it opens a dialog, and that none hands the focus to another that would change the ride.
- That no key or click hides a comic's panel once it has shown.
- That the page fits a window 320 pixels wide, that picking a passenger shows their Chat button, and
  that no sentence treats "You" as a name.
- That the forecast's three colors differ, and that a chain of all eight leaves "Face the conductor" in
  sight from the top of the page on a phone, and the dialogue in sight on a laptop.
- That a move on a card shows its forecast and its dialogue, at every move of two rides in each of
  nine windows. That a double tap or click makes one move, even if "Face the conductor" comes under it.
- That each written night can end in a silent arrival, and ends in a picnic if you do nothing. A
  dealt night is offered only after the planner has won it in silence, and a whispering one only if
  it opens with a whisper. The mystery bus deals the nights that it always did.
- What's read from a damaged save, and the notice. Each part of one save is replaced by 14 kinds of
  nonsense. Another is cut off at each byte, and has each byte changed, dropped or added to.
- Which honor an ending earns, and everything else that the page draws, says and saves.

## Where the brief was silent

- "Speaking up" means telling the conductor. Gossip needs only that the teller knows the secret, and
  isn't fond of its owner.
- A tie between annoyance and the rest is silence.
- Only a secret's owner and their backers cause fear. A mere friend causes none.
- An exposed passenger stays aboard, with nothing left to lose. So there's a third ending, the
  awkward arrival, in which the durian gets home at someone else's expense.
- You follow the same rule as everyone else. You never speak first, but if you're exposed you blurt
  out your accuser's secret, if you know it.
- A secret that you never learn stays hidden, even at the terminus. Small talk, first impressions and
  the last words about each passenger may hint at one, but don't name it.
- Small talk keeps up a pretense while you don't know the speaker's secret, as things stood before
  the chat. After that it's frank, or rueful once they're exposed. No remark or grumble is repeated
  within a ride, though the short answers to a secret or a favor may be. A grumble's words go by
  which of the night's twelve moves it comes at.
- Anjali speaks of Priya as her own sister when she's told about her, gossips about her or accuses
  her. Once she knows, or Priya is exposed, she stops believing in Portugal. Until then she calls her
  "that woman in the sunglasses". Cards, buttons and captions aren't her words, and still say Priya.
- The "lower seat" in a tie goes by number: upstairs from the front, and then downstairs. So if two
  talkers whisper a secret to someone at once, the comic names the one who comes first in that order.
- The arrows for a leg's whispers stay on the bus until the next stop. Several secrets that you
  haven't learned are one "something", or "something else" beside one that you have.
- A talker's card lists no whispers on the last leg, since the bus doesn't drive on.
- On a card, two or more grudges with nothing to tell share one row, which gives any loyalty and fear.
- Undo and "Try that stretch again" go back to an earlier point of the ride, before anything that
  was said since. They cost no honors, whatever you heard in between.

## The code

| In site/src | |
|-|-|
| rules/ | The web of secrets, the moves, the whispers, the nights, the planner, what's saved and how it's read, and their proofs. It has no vars or views. The hint's search, lookout.stet, runs as Wasm |
| story/ | The words: each person's voice, and how a ride becomes dialogue, a comic and an epilogue |
| art/ | The SVG drawings |
| views/, app.stet | The page |
| game.stet | Its state |
| ../test/ | Scripts that drive Chromium in real time, which a page test can't, for the animations, double taps, the forecast's colors and the hint's speed |

Of Stet's own parts, it uses the look, the icons and the dialog. It leaves out extra/undo, since a
ride is saved as its list of moves and Undo just drops the last one, even after a reload. It leaves
out tooltips, since each move's effect is written on its button, where a phone shows it too. It
leaves out toasts, since the notice of a damaged save has to go at the next move, in every tab.
