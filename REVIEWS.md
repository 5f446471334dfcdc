# Reviews

## 2027-01-09, of commit 6473ef3

I drove the built page in Chromium, by mouse, keys and touch, from 320 to 1280 pixels wide. That took
in game W's chart and stories, a game against the Captain on each ferry, double presses, keys under a
dialog, two tabs, coming Back to a stale tab, full storage and broken saves. About 12,000 random steps
over two tabs gave no panic, and each wait that they showed had its blockers on the route of the deck
shown. I also checked each round of each wait in 3,000 generated games against the route that's drawn.

### Bugs, worst first

**1. A wait says that a blocker "stayed in the way" when it had left the route that's shown.**

- *Input.* On the Puffin, between friends: R3 H1–H3, B4 G5–H5, R4 B2–B3, B5 E4–F4, R2 B4–B6, B2 A3–A5,
  R5 E1–F1; R3 F3–H3, B5 C4–C5, R5 ashore, B5 E2–F2, R2 E4–G4, B4 D2–D3, R4 C1–D1, B5 F1–F2, R4 D1–E1,
  B4 D3–E3, R2 B2–B4, B5 ashore, R2 B2–D2, B4 E2–E3, R3 ashore, B2 B5–D5, R4 F1–G1, B2 C5–E5,
  R4 ashore, B2 ashore, B4 E1–E2, B4 E1–F1, R2 C2–E2, B4 ashore, R2 ashore. It ends "Blue wins, 219 to
  200". Pick B2's bar for rounds 2–4.
- *What it did.* It draws B2's route along row 2, over A2–F2, B3, E1 and F1. The story is "In rounds
  2–4, Blue van 2 was held up by" R4 alone, and "R4 then moved, but stayed in the way." But in round 4,
  after 14 moves, R4 is at C1–D1, on no square of that route. B4 and B5 are on it, and aren't named.
  R4 blocks another route by then, along row 1, which the wait neither draws nor mentions.
- *The right answer.* The story mustn't blame R4 for round 4 over a route that it had left. SPEC.md
  says that "Blockers named in the review must actually have occupied the route being shown", and
  README.md that "Only those on the way that's shown are blamed". Here that holds for rounds 2 and 3
  only. The counts and the scores aren't affected.
- A blocker left the drawn route in 22 of the 3,000 games, on all three ferries.

**2. On a narrow phone, the Parkings table shows no parking's place.**

- *Input.* Finish the ticket's game W at 320 by 640 pixels, and open Parkings.
- *What it did.* All seven places read "…", as in "R5 …", and the table scrolls sideways. The link to
  each story can't be seen. A tap on the start of the dots does nothing, though one further right
  opens it. The places are cut at 344 pixels too, and at 360 in a window with a scroll bar.
- *The right answer.* "R5 F2–G2", as a link that can be seen, as on a phone 360 pixels wide. The owner's
  cases use 320 by 640, and for a parking that blocked nobody this is the only link to its story, and
  so to "Try another place".

**3. Undo doesn't call off "Play it out" in a new try.** This is small, since it was over in 0.3 seconds.

- *Input.* In a finished game, step to move 0, and press "Play from here", "Play it out" and at once U.
- *What it did.* Undo is disabled under "Playing it out…", and the try is finished and saved.
- *The right answer.* The try is left as it was. README.md says that Undo "meanwhile calls it off, and
  none of its moves are kept". It does once the person has made a move in the try, but then it takes
  that move back too.

### For the owner to decide

- **Two taps on "Back to the real game" can still lose everything.** Play again appears under the
  finger. At 320 by 640, a second tap after 0.35 seconds was ignored, but one after 0.45 discarded the
  real game and its tries, with no question and no Undo. The ticket asked for the button to go there,
  but it did so to prevent this loss.
- **On a phone, a long race's chart loses its vehicles' names.** At 320 pixels about 19 rounds fit.
  Scrolling to the later ones takes the names out of sight, so the rows can't be told apart.
- **At 320 pixels, the review's slider is 30 pixels wide** on a touch screen, for game W's 39 moves.

Two gaps that README.md names did no harm. Undo won all 51 races against another tab's computer, which
I timed 2 ms apart around its move. In 14 forced shut-outs from random loadings, the player who set it
up won by 5 at most, given the rival's best parking and the Bosun's play from there.

## 2027-01-09, a second review, of commit 6d2e441

The code is as it was for the review above, so its bugs stand. I looked elsewhere.

I wrote a separate model of the rules, and compared the released page with it in Chromium, over 416
random games on the three ferries. They agreed on every result and chart of delays, and at about
17,000 positions on the number of rings and dots and on "Who blocks whom". 3,600 results that were
"Searched to the end" matched a full solve. So did the old parkings and comparisons of 150 tries that
were played out. None of 2,289 loading hints left a vehicle unpaid.

I also tried 25 window sizes, forced colors, blocked storage, a frozen tab, sorting both tables,
double clicks on the dialogs' buttons, a game with one vehicle aboard and one of 72 moves. On a
processor slowed four times, the long game opened with five tries in under a second. I found no panic.

### Bug

**The deck all but vanishes in a narrow window that's wider than it's tall.**

- *Input.* Open the page at 360 by 340 pixels, as on a phone with a split screen.
- *What it did.* The panel takes 336 pixels, and the whole ferry gets the other 24. A square is under
  2 pixels wide, so none can be read or tapped, and nothing scrolls to a larger deck. A square is 6
  pixels at 412 by 380. At 320 by 256, which is a window of 1280 by 1024 zoomed to 400%, no deck is
  drawn at all, and the page scrolls sideways.
- *The right answer.* A deck that can be seen and played on, since the owner asks for the page to fit
  320 pixels. At 360 by 361, barely taller, the deck is above the panel and its squares are 18 pixels.

### For the owner to decide

Both follow rules that the owner has set, but each can mislead a player.

- **In a try, the computer can throw away its own fares, and the comparison credits the new parking.**
  As Red against the Captain on the Puffin, park R4 A5–A6 and R1 B1–B4. The Captain answers B1 G1–G4
  and B4 A1–A2. That's a forced shut-out of all four vans, which pays each side 120, and my game ended
  "Blue wins, 254 to 232". Now try R1 one square along, at B2–B5. The Captain could shut out nothing,
  but it parks B4 A1–A2 as before, so its vans earn 0 and Red's still earn 120. After Play it out,
  "Red does 126 better than in the real game", and 120 of that is the Captain's gift. An old parking
  lost a fare that it had been paid in 1 of the 150 tries.
- **"It would block nobody" is said of a parking that closes a vehicle's only clear way.** On the
  Puffin, park R5 E1–F1 and B3 C4–E4, and point R1 at G1–G4. The advice ends "It would block nobody",
  while B3's row turns from "clear in 1 move" to "behind R5". B3 could have left by lane G, where R1
  would stand. A clear vehicle became blocked in 28 of the 1,180 times that I saw this advice. The
  owner had "It never held anyone up" reworded for the same reason, but has since said that the
  loading advice stays.
