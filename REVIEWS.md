# Reviews

## 2027-01-09, of commit 6473ef3

I drove the built page in Chromium, by mouse, keys and touch, from 320 to 1280 pixels wide. That took
in game W's chart and stories, a game against the Captain on each ferry, double presses, keys under a
dialog, two tabs, coming Back to a stale tab, full storage and broken saves. About 12,000 random steps
over two tabs gave no panic, and each wait that they showed had its blockers on the route of the deck
shown. I also checked each round of each wait in 3,000 generated games against the route that's drawn.

### Bugs, worst first

**1. A wait says that a blocker "stayed in the way" when it had left the route that's shown.**

- *Input.* On the Puffin, between friends: R3 H1–H3, B4 G5–H5, R4 B2–B3, B5 E4–F4, R2 B4–B6, B2 A3–A5,
  R5 E1–F1; R3 F3–H3, B5 C4–C5, R5 ashore, B5 E2–F2, R2 E4–G4, B4 D2–D3, R4 C1–D1, B5 F1–F2, R4 D1–E1,
  B4 D3–E3, R2 B2–B4, B5 ashore, R2 B2–D2, B4 E2–E3, R3 ashore, B2 B5–D5, R4 F1–G1, B2 C5–E5,
  R4 ashore, B2 ashore, B4 E1–E2, B4 E1–F1, R2 C2–E2, B4 ashore, R2 ashore. It ends "Blue wins, 219 to
  200". Pick B2's bar for rounds 2–4.
- *What it did.* It draws B2's route along row 2, over A2–F2, B3, E1 and F1. The story is "In rounds
  2–4, Blue van 2 was held up by" R4 alone, and "R4 then moved, but stayed in the way." But in round 4,
  after 14 moves, R4 is at C1–D1, on no square of that route. B4 and B5 are on it, and aren't named.
  R4 blocks another route by then, along row 1, which the wait neither draws nor mentions.
- *The right answer.* The story mustn't blame R4 for round 4 over a route that it had left. SPEC.md
  says that "Blockers named in the review must actually have occupied the route being shown", and
  README.md that "Only those on the way that's shown are blamed". Here that holds for rounds 2 and 3
  only. The counts and the scores aren't affected.
- A blocker left the drawn route in 22 of the 3,000 games, on all three ferries.

**2. On a narrow phone, the Parkings table shows no parking's place.**

- *Input.* Finish the ticket's game W at 320 by 640 pixels, and open Parkings.
- *What it did.* All seven places read "…", as in "R5 …", and the table scrolls sideways. The link to
  each story can't be seen. A tap on the start of the dots does nothing, though one further right
  opens it. The places are cut at 344 pixels too, and at 360 in a window with a scroll bar.
- *The right answer.* "R5 F2–G2", as a link that can be seen, as on a phone 360 pixels wide. The owner's
  cases use 320 by 640, and for a parking that blocked nobody this is the only link to its story, and
  so to "Try another place".

**3. Undo doesn't call off "Play it out" in a new try.** This is small, since it was over in 0.3 seconds.

- *Input.* In a finished game, step to move 0, and press "Play from here", "Play it out" and at once U.
- *What it did.* Undo is disabled under "Playing it out…", and the try is finished and saved.
- *The right answer.* The try is left as it was. README.md says that Undo "meanwhile calls it off, and
  none of its moves are kept". It does once the person has made a move in the try, but then it takes
  that move back too.

### For the owner to decide

- **Two taps on "Back to the real game" can still lose everything.** Play again appears under the
  finger. At 320 by 640, a second tap after 0.35 seconds was ignored, but one after 0.45 discarded the
  real game and its tries, with no question and no Undo. The ticket asked for the button to go there,
  but it did so to prevent this loss.
- **On a phone, a long race's chart loses its vehicles' names.** At 320 pixels about 19 rounds fit.
  Scrolling to the later ones takes the names out of sight, so the rows can't be told apart.
- **At 320 pixels, the review's slider is 30 pixels wide** on a touch screen, for game W's 39 moves.

Two gaps that README.md names did no harm. Undo won all 51 races against another tab's computer, which
I timed 2 ms apart around its move. In 14 forced shut-outs from random loadings, the player who set it
up won by 5 at most, given the rival's best parking and the Bosun's play from there.
