# Reviews

## 2027-01-09, at 28eeb53

One small bug, in the small talk. None in the rules, the forecast, the warnings or the saves.

### Bug: two passengers make the same grumble, word for word

- **Input.** On The Last Bus Home, pass two stops with no moves. Chat with Mina, and then with Lena.
- **Right answer.** Two different grumbles. README.md says "No remark or grumble is repeated within
  a ride".
- **What it did.** Both end with "And if Otto doesn't stop rustling that ticket in the next five
  minutes…". A grumble was repeated in 9 of 586 random rides too. It changes nobody's feelings.

### For the owner to decide

README.md or its author already owns up to these. Each was tried, and could bother a player.

- **A damaged save loses every honor, without a word.** With honors saved and one move changed to
  `{"chat":9}`, the page starts afresh and shows no notice. The next move overwrites the save. No way
  was found to get such a save by playing.
- **On a small phone, a move scrolls its own forecast out of sight.** At 320 by 568, after the last
  move of the ticket's case 1, the red forecast is wholly above the window. So is "Face the
  conductor" after the move that makes a chain of eight, there and on phones held sideways. It's a
  short scroll back. The tests of that button look from the top of the page.
- **The forecast says "about something" for a secret that you haven't learned,** though the ticket
  asks for its name. On Pass It On, pass two stops: "Mr. Tall will tell on Edith about something."
  That keeps the older rule that no screen names such a secret.
- **The hint can give up on a ride that can be won.** On the mystery bus of seed 181, chat with Lena,
  and mention the teapot to Priya. It says to press Undo, though chatting with Priya leads to an
  awkward arrival. A search six times as wide won 4 of 2,034 give-ups, none on a written night.
- **The page freezes while the hint thinks.** The two slowest known hints took 1.1 seconds, and 3.5
  and 4.5 with the processor slowed four times, to stand in for a phone.
- **Boarding a bus can't be undone.** The timetable warns that it leaves your ride, but a dealt night
  is then gone for good. The honors stay.

### What was tried

- 586 random rides through the built page in Chromium, on written and dealt nights, with hints and
  Undo mixed in. At all 1,328 stops the forecast matched the comic and the ending, and the cards'
  warnings and whispers about the durian came true. No secret came out twice, and nobody who was
  exposed felt fear.
- The hint at some 30,000 points of random rides. It never gave up where making no more moves gets
  home, nor on a last leg that trying every move could win.
- Double clicks on seats, moves and the buttons between scenes, with and without reduced motion. None
  made a second move.
- Two tabs, Undo past the start, storage that's full or cleared, and 50 deals, none over 0.2 seconds.
- A chain of eight in 11 sizes of window from 320 pixels wide, and dark mode.
- Making a `Secret`, or reading its words, from another file. The compiler refuses both.
