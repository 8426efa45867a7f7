# Everyone Is Carrying Something

This is a puzzle game in a web page, drawn in HTML and SVG. You have a durian under your seat on a
night bus, where it's forbidden. The seven other passengers all have secrets too. Learn them, and
give everyone a reason to keep quiet until the terminus.

## Starting it

The game is written in Stet, whose pages are experimental, and has been tried only in Chromium. It
needs WebAssembly, and is blank without it.

    stet run --watch    # serves it at http://127.0.0.1:8080, and needs Node 22.15 or later
    stet test --scripts # some of the tests need Chromium, and the scripts need Python 3 too
    stet prove          # proves the claims
    stet release        # writes the site to site/dist

## How to play

You have three moves before each of four stops. Pick a passenger to open their card, which shows
where they stand and offers these moves.

- **Chat** for a little loyalty, and perhaps some gossip.
- **Confide** the durian, or mention someone else's secret, which gives the listener a hold over them.
- **Cover** for someone whose secret you know.
- **Ask a favor.** They can open a window, back you up, drop a grudge or stop whispering.

Then face the conductor, and read the comic of what happened. One accusation can set off a chain. If
it reaches you, everyone who has been exposed is put off for a roadside picnic. Until then the exposed
stay aboard, and if you get home at their expense, that's an awkward arrival. The best ending is a
silent arrival, with nobody exposed. The Rules button has the details.

### A first ride

A first visit starts on The Last Bus Home. Press these buttons in order.

1. Press **Otto**, and then **Confide the durian**. He confesses to a ferry ticket in return. His
   card shows that he knows Mina's secret, and has a growing grudge against her.
2. Press **Mina**, and then **Mention the ferry ticket**. Now Otto has reason to fear her.
3. Press **Otto**, and then **Open your window**, which thins the smell downstairs.
4. Press **Face the conductor**. Nobody says a word at Gasworks, so press **Drive on**.
5. Press **Yusuf**, and then **Chat**. He lets slip that Anjali has the family teapot.
6. Press **Anjali**, and then **Cover for them**. She won't forget that.
7. Press **Lena**, and then **Confide the durian**. She confesses to running off with a cake.
8. Press **Face the conductor** and **Drive on** at Owl Bridge, and again at Nether Wallop.
9. Press **Face the conductor** once more. The night ends in "A silent arrival".

## The rules, and how sure they are

A rule that's **proved** holds on any night and any leg. One that's **only tested** has held in the
cases that were tried. The proofs have these limits.

- They cover what the game works out. That it reaches the screen in the right words, pictures and
  colors is only tested.
- They follow a ride forward, and not back through an Undo, a second try or a reload.
- They take their amounts from the game's own constants, and share its count of the steps between
  seats. Those numbers, and the feelings that a night starts with, are only tested, against a plain
  model that follows whole rides.
- They say nothing of a number too large for 64 bits.

Where a tie goes to the lower seat, seats are counted upstairs from the front, and then downstairs.

### Speaking up

To speak up is to tell the conductor. These rules are **proved**.

- Nobody tells a secret that they haven't learned.
- Somebody speaks up only when their annoyance is more than their loyalty and fear added together, as
  those stand at that moment, so a tie is silence. The keenest speaks first. An inspection always
  ends, and not while anyone would still speak.
- The annoyance and loyalty are the speaker's own, toward the person they'd tell on. The smell counts
  only against you.
- The fear is what the speaker's own secret is worth. It counts once if the person they'd tell on has
  learned that secret, and once for each of that person's backers who has. A bystander or a mere
  friend causes none.
- A secret is exposed once at most, and only when you face the conductor. No later move hides it
  again. Its owner then fears nobody, so it protects nobody.
- You follow the same rule, but you never speak first, and tell on nobody but your accuser. If you
  know their secret, it comes out.
- An inspection changes no feeling except to raise grudges, by exactly what its accusations add.
- A night ends in a picnic exactly when you're exposed, and an arrival is silent exactly when nobody
  was.

### Moves

These rules are **proved**.

- A move is allowed exactly when its conditions are met, and a refused one changes nothing.
- The reason for a refusal is true. You're never told to wait on the last leg, or to learn a secret
  that's already out.
- Talking and driving on change grudges, loyalties, promises and the smell by just that move's
  effects. For example, covering for someone eases every grudge at them.

### Learning a secret

Hearing a secret exposed doesn't count as learning it, since it can't be used after that. The
notebook still lists it, and counts it in "Secrets learned". These rules are **proved**.

- A night starts with people knowing just what its history says, and what they can smell.
- After that, a passenger learns a secret only when you pass on one that you know, when a talker
  whispers it, or when the smell at their seat gives the durian away.
- You learn one only from its owner, once they're loyal enough, or as gossip in a chat. Gossip needs
  only that the teller knows the secret, and isn't fond of its owner.
- Nobody forgets a secret.
- The page can look up a secret's picture and its lines only once you've learned it or heard it
  exposed.

It's **only tested** that no other line or picture gives a secret away, even at the terminus. Small
talk, first impressions and the last words about each passenger may hint at one, but don't name it.

### Whispers

On Pass It On and The Whispering Bus, some passengers are talkers, and are marked on the bus and on
their cards. These rules are **proved**.

- As the bus drives on, each talker whispers to the passengers directly in front, behind, above and
  below, and never to you.
- They pass on every secret that they knew at the stop and the listener didn't, the durian included.
  They keep back their own, any that's exposed, and any to whose owner they have a loyalty of 2 or
  more. Their fear and their own exposure don't matter.
- Whispers all happen at once, before the new leg's smell gives anything away. They change no loyalty
  or grudge. The listener can use the secret like any other, and it causes the usual fear.
- The favor "Keep it to yourself" stops a talker's whispers for the rest of the night. It can't be
  asked twice, or on the last leg. They still gossip in chats, and can still tell the conductor.
- A talker's card lists just what they'll whisper after the coming stop, and to whom, if you make no
  more moves, the ride goes on and that secret isn't exposed there. The durian always shows, and other
  secrets once you've talked to them. On the last leg it lists nothing.

These are **only tested**.

- After driving on, the dialogue says who whispered to whom, and arrows show it until the next stop.
  The secrets that you haven't learned are one "something", or "something else" beside one that you
  have.
- In the comic, a caption says who an accuser heard it from. If two talkers whispered it at once, it
  names the one in the lower seat.

### The forecast

Under the bus, the forecast lists every accusation that facing the conductor now would bring. These
rules are **proved**.

- It has the same people telling on the same people as the comic then does, in the same order. So it
  includes passengers whom you haven't talked to, and you, and leaves out anyone who'd be beaten to it.
- It's for a picnic exactly when facing the conductor ends in one, and for silence exactly when nobody
  would speak.
- It can name just the secrets that you already know.
- It only reads the ride, so looking ahead changes nothing and earns no honor.

These are **only tested**.

- Each sentence reads like "Otto will tell on Mina about the kitten", and later ones begin with "Then".
  A secret is called what it's called on the "Mention" buttons, and yours is "the durian". One that you
  haven't learned is only "something". The comic then names the right secret each time.
- Someone who'd be beaten to it keeps their mark on the bus, and their card still says that they'll
  tell.
- If the chain reaches you, the forecast is red, and ends with "You'll be put off for a picnic."
  Otherwise it's amber, and ends with "The durian stays hidden." With no accusation it's blue, and
  reads "As things stand, nobody will say a word."
- A move on a card scrolls the whole forecast, its button and the whole dialogue into the window. Where
  they can't all fit, you get at least the forecast's last sentence and the dialogue's first line.
- A chain of all eight leaves "Face the conductor" in sight from the top of the page on a phone, and
  the dialogue in sight on a laptop.

### A card's warnings

A passenger's card warns of what might yet make them tell on you, unless they'll do so at the coming
stop. Each warning supposes that you make no more moves. These rules are **proved**.

- "If exposed, will take you down too" is never a false alarm: if that passenger is exposed at the
  coming stop, so are you. Nor is it missing: whoever tells on you there was about to already, or had
  that warning and was exposed in the same inspection.
- "As things stand, will tell on you at…" names the first later stop at which they'll be ready to, if
  they aren't newly exposed. It counts the ripening smell, what that gives away, growing grudges, the
  whispers to come, and the fear that those will cause.
- "If exposed, will turn on you at…" names that stop if they're exposed at the coming one. It shows
  only where that's sooner, and never for someone who's already exposed or would take you down too.
- Neither of those two lines is missing for as long as the ride goes on.

Both lines ignore whether someone else would end the ride first. Where someone would, they're **only
tested**.

### What people say

It's **proved** that a grumble is about the passenger who's resented most, or the lower seat in a
tie. The rest is **only tested**.

- Small talk keeps up a pretense while you don't know the speaker's secret, as things stood before the
  chat. After that it's frank, or rueful once they're exposed.
- No remark or grumble is repeated within a ride, though the short answers to a secret or a favor may
  be. A grumble's words go by which of the night's twelve moves it comes at.
- Anjali speaks of Priya as her own sister when she's told about her, gossips about her or accuses
  her. Once she knows, or Priya is exposed, she stops believing in Portugal. Until then she calls her
  "that woman in the sunglasses". Cards, buttons and captions aren't her words, and still say Priya.
- No sentence treats "You" as a name.

### The hint

Hint asks the durian for a move. It sees secrets that you haven't learned, and allows for whispers,
but it doesn't try everything, so it may miss a way home or a silent arrival. When it finds no way, it
admits that it may have missed one, and says how many times to press Undo. The page waits while it
thinks.

It's **proved** that the number of Undos is the fewest that reach a point where its search finds a
way. Each way that it offers is **checked on every call**, by playing it through to the arrival that
it promises. It's **only tested** that it finds a way at all, seldom gives up wrongly and answers
within three seconds, and that undoing as it says and then following it gets the durian home.

### The nights

The timetable has five written nights, and two buses that are dealt at random. These rules are **only
tested**.

- Each written night can end in a silent arrival, and ends in a picnic if you do nothing.
- A dealt night is offered only after the game's planner has won it in silence. The Mystery Bus deals
  the same nights as it always has.
- The Whispering Bus also has two or three talkers, and somebody would whisper after Gasworks with no
  moves made. Priya may be a talker, and a deal needn't make "Keep it to yourself" necessary.
- "Take the next bus" goes through the written nights and on to The Whispering Bus, and from a dealt
  bus to another of its kind.
- Boarding a bus can't be undone, so a dealt night that you leave is gone.

Every night is **checked as it's made**, and the game panics unless you sit in your own seat, nobody
has two seats, and its history gives you no grudge or friendship. The proofs about you and about the
start of a night rely on that.

### Undo, honors and the save

Undo takes back a move, and "Try that stretch again" goes back to the start of the leg. Both return
to a point where less had been learned and exposed. The timetable shows the honors that each night's
endings have earned. The ride and the honors are saved in the browser, and last only while it keeps
the save.

It's **proved** that no move, Undo, second try or change of bus loses an honor. It's **only tested**
that an ending earns the right honor, and that Undo, a second try and a reload bring back the right
ride.

### A damaged save

It's **proved** that the honors found in a damaged save are all kept. Finding them is **only tested**,
as are these rules.

- Every honor that can be read is kept, each by itself, even past a slip that breaks the JSON.
- The ride resumes just before the first move that can't be read, or that the rules don't allow. If
  its night can't be read, The Last Bus Home starts.
- A save that's cut off, or wholly unreadable, starts afresh, even with an honor before the cut.
- A notice says that some or all of the save couldn't be read. It stays in the window, even after a
  reload, until a move, Undo, a second try or another bus changes the ride.
- A field with an unknown name counts as damage, and a missing one doesn't. Honors under a title that
  the timetable doesn't have are kept unseen, with no notice.

### The page

These rules are **only tested**.

- Picking a passenger scrolls their Chat button into sight. On their card, two or more grudges with
  nothing to tell share one row, which gives any loyalty and fear.
- A comic's panels appear one by one, and Tab shows them all at once, until you leave that comic. No
  key or click hides a panel that has shown.
- A button can't be pressed before it can be seen. It keeps the focus while it stays on the page,
  unless it opens a dialog, and never hands the focus to one that would change the ride.
- A double tap or click makes one move, even if "Face the conductor" comes under it.
- The page fits a window 320 pixels wide.

Very large text can still make a phone scroll sideways, and in high-contrast mode the key to the
threads has no colors.

## The code

| In site/src | What's there |
|-|-|
| rules/ | The game, with no vars or views. web.stet alone can record an accusation. ride.stet makes the moves, and whispers.stet is its part about the talkers. warnings.stet looks past the coming stop. progress.stet is what's saved, and save.stet reads it. The hint's search, lookout.stet, runs as Wasm. |
| rules/promises.stet, rules/proofs/ | What each move promises, and the steps that the proofs need. |
| story/ | The words. voices.stet has each person's lines, and phrases.stet the names that any sentence may use. The rest turn a ride into dialogue, cards, a forecast, a comic and an epilogue. |
| art/ | The SVG drawings. |
| views/, app.stet | The page. |
| game.stet, landmarks.stet | The page's state, and the ids that it scrolls to. |
| *.tests | The page's tests, with a file for each subject. whole_rides.tests has the plain model. The tests of rules/ and story/ are in those folders. |
| helpers/ | What the tests share. |
| ../test/ | Scripts that drive Chromium in real time, for the animations, double taps, the forecast's colors and the hint's speed. |

The spec functions, `Honors.includes` and the plain model are written apart from the code that they
check, so that one slip can't change both. Don't merge them with it, however alike they look.

Of Stet's own parts, the page uses the look, the icons and the dialog. It leaves out extra/undo, since
a ride is saved as its list of moves and Undo just drops the last one, even after a reload. It leaves
out tooltips, since each move's effect is written on its button, where a phone shows it too. It leaves
out toasts, since the notice of a damaged save has to go at the next move, in every tab.
