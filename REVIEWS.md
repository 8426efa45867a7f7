# Reviews

## 2027-01-09, at 28eeb53

One small bug, in the small talk. None in the rules, the forecast, the warnings or the saves.

### Bug: two passengers make the same grumble, word for word

- **Input.** On The Last Bus Home, pass two stops with no moves. Chat with Mina, and then with Lena.
- **Right answer.** Two different grumbles. README.md says "No remark or grumble is repeated within
  a ride".
- **What it did.** Both end with "And if Otto doesn't stop rustling that ticket in the next five
  minutes…". A grumble was repeated in 9 of 586 random rides too. It changes nobody's feelings.

### For the owner to decide

README.md or its author already owns up to these. Each was tried, and could bother a player.

- **A damaged save loses every honor, without a word.** With honors saved and one move changed to
  `{"chat":9}`, the page starts afresh and shows no notice. The next move overwrites the save. No way
  was found to get such a save by playing.
- **On a small phone, a move scrolls its own forecast out of sight.** At 320 by 568, after the last
  move of the ticket's case 1, the red forecast is wholly above the window. So is "Face the
  conductor" after the move that makes a chain of eight, there and on phones held sideways. It's a
  short scroll back. The tests of that button look from the top of the page.
- **The forecast says "about something" for a secret that you haven't learned,** though the ticket
  asks for its name. On Pass It On, pass two stops: "Mr. Tall will tell on Edith about something."
  That keeps the older rule that no screen names such a secret.
- **The hint can give up on a ride that can be won.** On the mystery bus of seed 181, chat with Lena,
  and mention the teapot to Priya. It says to press Undo, though chatting with Priya leads to an
  awkward arrival. A search six times as wide won 4 of 2,034 give-ups, none on a written night.
- **The page freezes while the hint thinks.** The two slowest known hints took 1.1 seconds, and 3.5
  and 4.5 with the processor slowed four times, to stand in for a phone.
- **Boarding a bus can't be undone.** The timetable warns that it leaves your ride, but a dealt night
  is then gone for good. The honors stay.

### What was tried

- 586 random rides through the built page in Chromium, on written and dealt nights, with hints and
  Undo mixed in. At all 1,328 stops the forecast matched the comic and the ending, and the cards'
  warnings and whispers about the durian came true. No secret came out twice, and nobody who was
  exposed felt fear.
- The hint at some 30,000 points of random rides. It never gave up where making no more moves gets
  home, nor on a last leg that trying every move could win.
- Double clicks on seats, moves and the buttons between scenes, with and without reduced motion. None
  made a second move.
- Two tabs, Undo past the start, storage that's full or cleared, and 50 deals, none over 0.2 seconds.
- A chain of eight in 11 sizes of window from 320 pixels wide, and dark mode.
- Making a `Secret`, or reading its words, from another file. The compiler refuses both.

## 2027-01-09, at 3c6406d

A second look at the same code, where the first didn't go: the keyboard, touch, browser settings and
the hint's other answers. Two small bugs, both to do with the focus. Neither loses anything or changes
a ride. None in the rules, the forecast or the saves.

### Bug: from the keyboard, Undo stops answering at each stop

- **Input.** On The Last Bus Home, pass two stops with no moves, and press Hint. It says "Press Undo 2
  times". Tab to Undo, and press Enter twice, or Space twice.
- **Right answer.** Two steps are taken back, as they are with two clicks or two taps.
- **What it did.** One step is taken back. The focus then leaves Undo for the comic's heading, with no
  ring to show it, and further presses do nothing. It takes four of Shift+Tab to get back to Undo, at
  every stop that you undo through.

### Bug: a comic that Tab has shown vanishes again

- **Input.** On The Last Bus Home, pass a stop and face the conductor. Press Tab at once, which shows
  the whole comic. Then press Shift+Tab, or click on the comic's heading.
- **Right answer.** The panels stay. README.md says that "Tab shows them all at once", and you're
  reading them.
- **What it did.** The panels whose turn hadn't yet come disappear, along with "Drive on", and come
  back one by one. That ends 2.4 seconds after the comic began, or 5.7 with a chain of eight.

### For the owner to decide

- **Without WebAssembly, the whole page is blank.** In Chromium with `--js-flags=--jitless`, which
  stands in for a browser's strictest security setting, nothing is drawn and nothing says why.
  README.md names Wasm only for the hint's search.
- **The notebook counts an exposed secret as learned.** On The Last Bus Home, pass two stops and talk
  to nobody. It says "Secrets learned: 1 of 7", with the kitten struck out, though README.md says that
  hearing a secret exposed doesn't count as learning it.
- **In high-contrast mode, the key to the threads has no colors.** Its four samples look the same,
  while the threads on the bus keep theirs. The forecast loses its color too, but its words still tell.
- **With very large text, a phone scrolls sideways.** With Anjali's card open on a long chain, that's
  by 39 pixels at 320 wide with the browser's font at 24, and by 88 at 390 wide with it at 32. At 20
  it fits.

### What was tried

All but the hint's searches ran on the released site, in Chromium.

- 17,000 random steps, with hints, Undo, second tries and changes of bus. At 1,263 points the page was
  the same, element for element, as after a reload. There was no error, and undoing as often as the
  hint said always led to a way home. The sentences that were made from names and numbers read rightly.
- "I can get us home, but not in silence", on 156 rides where nobody was exposed yet. A search eight
  times as wide found no silent arrival.
- Asking afresh at each step of some 1,500 of the hint's ways, as after a reload. It never gave up or
  lost the silence.
- A touch screen, whose buttons are larger than in the tests, in 12 sizes. Nothing scrolled sideways,
  and the hint came into sight. So it did in 7 sizes of laptop window.
- 833 double taps and double clicks on seats and moves, and some on "Forgive", which makes way for the
  next button. None made a second move. Eight quick presses of Undo took back eight steps. In 234
  sizes of window, no Board button opens under the Timetable button.
- Storage that's blocked, where the game goes on and says that it can't save. The Back button, after
  the ride had changed on a later page. Hint and Undo while a bus is being dealt.
