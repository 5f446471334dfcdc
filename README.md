# Last On, First Off

This is a game for two dispatchers, Red and Blue, who share one ferry. First they take turns to park
their cars, vans and trailers on its deck. Then a ramp opens on another side, and they race to drive
ashore through the jam that they built together. The sooner a vehicle is off, the more it earns.
Afterward, a review traces each delay to a parking, and lets you try another one.

You can play a friend or one of three computer rivals, on one of three ferries. The game is a page of
HTML and SVG, written in Stet. Stet's pages are experimental, and this one has only been tried in
Chromium.

## Start the page

You need Stet, and Node 22.15 or later. Run this, and open http://127.0.0.1:8080.

    stet run --watch

## Play a first game

In this short game you play both sides. The deck's columns are A to H, and its rows are 1 to 6. Each
vehicle has its number on its roof, and you pick one by clicking its picture in the panel. Let each
vehicle stop before you go on.

1. Click **New game**, **Puffin**, **A friend** and **Start loading**.
2. Click **Lengthwise**. It changes to **Crosswise**, so vehicles will park across the ship.
3. Pick Red's car 4, and click the square F4. It parks at F4–F5.
4. Pick Blue's car 4, and click F1. It parks at F1–F2, between Red's car and the exit.
5. Pick Red's trailer 1, and click A3. It parks at A2–A5, across the way in, and the page says "Red
   shut out 7 vehicles, which pays Blue 240." The yellow ramp opens, and Red moves first.
6. Pick Red's trailer, and click the ring on E2. It reverses to B2–E2.
7. Pick Blue's car, and click the ramp just above F1. It goes ashore for 40.
8. Pick Red's trailer, and click the ramp in the same place. It goes ashore for 76.
9. Pick Red's car, and click there once more. It goes ashore for 36, and the game ends "Blue wins,
   280 to 112".
10. The review's chart has one yellow bar, in R4's row. Click it. The deck shows the route that Red's
    car needed, and the story reads "In round 1, Red car 4 was held up by" and "B4 was still there from
    its parking on move 2".

You can also rotate a vehicle by pressing R, or with a right-click. On a touch screen, one tap shows a
parking place and a second takes it. While you load, the page estimates who will block whom. In the
race it searches ahead, and says so when it has seen to the end. Hint and Undo work in both halves.
The keyboard works there, in the review and in tries, and its keys are listed under **Rules**.

## The rules

SPEC.md leaves the details open, so these rules are the page's own.

### Loading

- Each player has a trailer, two vans and two cars, which are 4, 3 and 2 squares long.
- The players take turns to drive one vehicle in over the stern, nose first, and park it anywhere that
  it can reach. They can't choose which way it ends up facing, which makes no difference to the race.
- A vehicle comes out of a turn straight, with its back where its front was. A van or a trailer also
  needs the square inside the bend.
- A vehicle with nowhere left to park is *shut out*. If the player who did that had a parking that
  would have shut out nothing, their own vehicles that are shut out earn nothing, and the rival's earn
  the top fare.
- A shut-out is *forced* when every parking open to the player, of every vehicle that they have
  waiting, would shut out a vehicle of either side. Then each vehicle that's shut out earns its top
  fare, whoever owns it, and whichever parking they take. A top fare is more than most vehicles earn in
  the race, so a forced shut-out can still suit one side better.

### The race

- Whoever was last on moves first, and the players take turns. You must move if you can, and you miss
  a turn if you can't.
- A move is one *maneuver*, forward or in reverse, over any distance, with at most one turn.
- A maneuver has to leave the vehicle with fewer squares to drive, as measured on an empty deck. Each
  player has two *detours* that needn't. Without this limit, whoever led could plug the ramp for ever.
- Going ashore pays the fare for each square of the vehicle's length. The fare starts at its top of
  20, and falls by 1 a round until it's 1.
- The game ends when nobody can move, and whoever has earned more wins. If vehicles are still aboard,
  that's a *gridlock*, and they earn nothing.

### Delays and waits

- A *delay* is a turn on which a vehicle stayed put while each of its quickest ways ashore had someone
  in it. It doesn't say that the vehicle would otherwise have moved. A gridlock ends with one more turn
  for each player, whose delays count too.
- The quickest ways take the fewest maneuvers without a detour. A delay's *route* is the one with the
  fewest blockers, and then the fewest squares. Only the vehicles on that route are blamed, even if
  another way is equally blocked, so a parking with no delay against it may still have been in
  someone's way.
- A *wait* is a run of one vehicle's delays, in consecutive rounds, behind the same vehicles and on
  the same route, square for square. So a new route starts a new wait, but a blocker that moves doesn't
  end one if the route and the blockers stay the same. A lone delay is a wait of one round.
- The chart draws a wait as one bar across its rounds, with the number of blockers written once. The
  bar is one thing to click, and one stop for the arrow keys.
- Picking a wait shows its route over the deck of its first round, and tells its story once. The story
  names that round's blockers, with the parking that each came from, and then says which of them moved
  later in the wait.

### Blame for a parking

- A delay counts against a blocker's parking only if that blocker had made no maneuver yet. Once it
  has moved, even back to the same squares, its later delays count against no parking.
- In the Parkings table, "Held rival" and "Held own" add up the delays that count against a parking,
  so they count rounds and not waits.
- A parking's story lists the waits behind its vehicle in order, each as a link, as in "R4 waited for
  it in rounds 4, 6–8". The rounds that don't count are listed apart, under "After it moved". If the
  vehicle first moved during a wait, that wait is listed in two parts. Each part's link shows just its
  own rounds, from the first of them, and marks the whole bar.
- The *most awkward parking* has the highest "Held rival", and is the earliest in a tie. If all are 0,
  none is named. After a gridlock it's named under the result, and not across the deck, where it would
  cover the stuck vehicles.

### Tries

A *try* is a side game that branches from a finished game, the *real game*, which stays as it was. It
has the same ferry, players and rules, and its shut-outs are paid by its own deck.

**You start a try from a review,** either the real game's or a finished try's, and each one is
separate. "Play from here" starts it at the moment shown. "Try another place", in a parking's story,
starts it just before that parking, with its vehicle picked. You make that one move, even if it's the
computer's turn, and you may pick another vehicle for it.

**Each side can park as it did before.** One of the real game's parkings is *open* if its vehicle is
still waiting and can reach the same squares, facing either way, and if each vehicle that it would shut
out now passes two tests. This parking shut that vehicle out then too, and if it paid the vehicle then,
it would pay it now. The second can fail when a shut-out is no longer forced. A player's *old parking*
is the earliest of theirs that's open. A person gets a button for it, or is told that they have none,
and may park anywhere by hand. The computer makes its old parking, and chooses as usual if it has none.

**"Play it out" plays both sides to the end,** and goes straight to the result. Each side makes its old
parking when it has one, and otherwise moves as the Bosun would. A reload or going to another game
meanwhile calls it off, and none of its moves are kept. So does Undo, if the try has a move of yours to
take back.

**A finished try is compared with the real game,** even if it came from another try, and has a review
of its own. The comparison gives both results, who gained, and the first move that differs in its
vehicle or in where that stops. The gain is the change in the lead, and Earnings lists what each
vehicle earned. Which way a vehicle faces, and which lane it goes ashore by, make no difference. The
race differs too, so one try doesn't prove a parking better.

**Six tries are kept at most,** and a seventh is refused. A try keeps its number, and a new one takes
the lowest that's free. "All games" leads to the list at the foot of the panel, where you can go to any
game at any time, or delete a try. An unfinished try resumes where it was left, and deleting the one
that's shown returns to the real game. A finished try also has "Back to the real game" beside its
result, which keeps every try, and doesn't scroll the panel.

### Undo, new games and saving

- Undo takes back a person's latest move, and any that the computer has made since. In a try, it stops
  at the try's start. In the real game, it's off while there are tries.
- New game and Play again both discard the real game and its tries. Only the real game has Play again,
  which keeps the ferry, the rival and your side.
- New game doesn't ask first. While there are tries, Play again does, and says how many would go. Only
  Discard goes ahead, and Cancel or Escape keeps everything. Cancel has the focus, and Discard is never
  where Play again was, so pressing again loses nothing. The question goes if another tab changes the
  games in any way.
- The game and its tries are saved in the browser, and every tab shows the same one.
- A saved game or try keeps its moves, and is scored by these rules whenever it was played. It's
  replayed up to the first move that they refuse. If the real game doesn't replay to its end, it opens
  without its tries.

### Window sizes

In any window of at least 320 by 256 pixels, every square is at least 16 pixels wide, each row of the
Parkings table is whole, and the page never scrolls sideways. The deck goes above the panel in a narrow
upright window, and in any that's under 539 pixels wide. If such a window is wider than it's tall, and
under 400 pixels tall, the whole page scrolls down.

## Limits

- Delete removes a try at once, with no question and no Undo.
- The banner at the end of a game may be clipped in the smallest windows.
- If two tabs save within a few milliseconds of each other, one's change can be lost.
- The estimate is a rough guess, and so is a search that hasn't reached the end.

## What's proved

`stet prove` shows the following for every call that returns. None of it says that a call can't panic,
or covers what the page draws. The proofs take three things as given: how a vehicle steps and turns,
the distances that decide which maneuvers are detours, and which route is chosen for a vehicle in the
review.

**The game,** in site/src/rules:

- No square is shared, nothing is parked on a funnel, on a ramp or over the side, and no vehicle
  changes length.
- Every vehicle reaches its place by a legal path, which starts at the stern or where the vehicle
  stood, and touches no other vehicle, no funnel and no water. No other vehicle on the deck moves
  meanwhile. Any place that has such a path from the stern is accepted for parking, and a maneuver
  turns at most once.
- A player who has a legal maneuver must make one. No move passes, the turn never skips such a player,
  and the game doesn't end while there is one. Whoever has the turn can move, in both halves.
- A vehicle is shut out exactly when it has nowhere left to park. That pays the top fare if the rival
  did it or it was forced, and nothing otherwise. A parking changes no other earnings, and lowers no
  score.
- Whatever the rival has done, the player to load has a parking that leaves none of their own vehicles
  unpaid on the quay. One that they chose to shut out earlier stays unpaid.
- A parking never pays whoever makes it, if they could have parked without shutting anything out. This
  is about the one move, which can still set up a forced shut-out that suits them.
- Whoever parks last is due to start the race. Each turn is counted, even one that's missed.
- An exit earns that round's fare for each square, and an earlier round pays more until the fare is 1.
  Whatever is still aboard has earned nothing.
- Each player starts with two detours, spends one on each detour and on nothing else, and can't take
  a third.
- Every game ends, in fewer than 15,000 moves. Real ones are far shorter.
- Each deck in a game's history is the one that the moves so far led to, from an empty ferry. Saved
  moves are replayed up to the first that the rules refuse.

**The moves on offer,** in site/src/play/choices.stet:

- The vehicles that can be picked are just those of the player's that have a legal move.
- A vehicle's choices are all of its legal moves, and no others. Each maneuver has a square of its
  own, on the deck or at the ramp's foot, with no vehicle on it.

**The review,** in site/src/review:

- Each blocker in a delay stood on that delay's route, at that moment of the game. Every other vehicle
  that stood on it is named too, and each has a parking to link to.
- The route leads from the vehicle's place to the shore, by maneuvers that it could drive on an empty
  deck. So do the forecast's routes.
- A vehicle has exactly one delay for each of its owner's turns on which it stayed put with someone on
  its route, and has no others. A delay's deck is the one after the moves of all earlier turns, and
  before the rest.
- Every delay is in exactly one wait, and no wait covers a round in which its vehicle wasn't held up. A
  wait's delays are one vehicle's, in consecutive rounds, behind the same vehicles and on the same
  route.
- In every round of a wait, the vehicles that it names are exactly the others on the route that it
  shows.
- A parking is blamed for a delay exactly when its vehicle, still unmoved, stood on the delay's route.
  So the route crossed a square that it parked on. "Held rival" and "Held own" count those delays, and
  no others.
- Each delay behind a vehicle either counts against its parking or belongs under "After it moved", and
  never both.
- A blocker that's said to have driven there in some round did, and hadn't moved again before the
  delay.
- The most awkward parking has the highest "Held rival", and is the earliest in a tie. There's none
  exactly when all are 0.

**Tries,** in site/src/tries:

- Starting a try, playing in it, undoing or deleting it changes neither the real game nor another try.
  While it has tries, the real game is finished, and no move or Undo changes it.
- Every try is a legal game on the real game's ferry, whoever made its moves and whether or not they
  were saved, so all that's proved of a game holds for it.
- A new try has the shown game's moves up to its start, and is refused exactly when there are six.
- A player's old parking is the earliest of theirs that's open, and there's none only if none is open.
- An old parking never shuts out, unpaid, a vehicle that was paid in the real game.
- The comparison's figures are the two games' earnings, vehicle by vehicle, and the gain is the change
  in the lead. The first different move is the first that differs in its vehicle or in the squares
  where that stops.

**Play again,** in site/src/app.stet, starts a new game only if it has counted no tries, or its
question was answered with Discard. Nothing else but New game calls the code that starts one.

**The search,** in site/src/engine, has found best play whenever it says that it has seen to the end.
Each player can force at least that result whatever the other does, and the suggested move keeps it.
This goes by the search's own copy of the race's rules.

## What's checked as the page runs

- A forecast or a review panics if its chart is of another ferry, or has no way out for a vehicle.
- The computer's moves and saved moves go through the same rules as yours.
- An Undo past a try's start, or in a real game that has tries, would panic. The page offers neither.

## What's only tested

- **What the proofs take as given.** Steps and turns are tested by examples. The distances from the
  ramp, the maneuvers from each place and the quickest ways ashore are compared with the rules from
  every place on all three ferries. Picking the way with the fewest blockers is compared with a plain
  search in random games.
- **That the search's copy of the rules is right.** It's in race_model.stet and chart.stet. Every move
  is compared throughout 60 or so random games, and exact results are compared with trying every line
  of 15 games' endings.
- **In play,** tests alone check that each parking place can be pointed at, that a click makes the
  right move, and that a parking pays what the page says it will. So they do for adding up the scores,
  who wins, the estimate and the computer's play.
- **In the review,** they check that each wait is as long as it can be, that the waits are in order,
  who is said to have moved during one, and that the game under review is the one that's shown.
- **In tries,** they check who makes each move, that the computer parks as before, Play it out, and
  that the page compares the right two games.
- **For Play again,** they check what its question says, where the buttons are, and that another tab's
  change takes it away.
- **Window sizes** are measured at some 50 sizes.
- **Everything else** that the page draws and says is only tested too, as are its controls, following
  other tabs, and saving the games and reading them back.

## Working on the code

    stet test       # runs the tests, some of which need Chromium
    stet prove      # proves the claims
    stet release    # writes the site to site/dist

| In site/src | What it has |
|-|-|
| app.stet, app.css | They frame the page, and app.css names its four layouts. |
| session.stet | It holds the games that are on the page, and saves each change. |
| session/ | Each file has one of the jobs that change those games, or what's shown of them. Start with playback.stet, whose `Activity` says what the page is doing. |
| rules/ | This is the game, with its claims. It has no vars or views. |
| engine/ | This has the search, the estimate and the computer's dispatchers. |
| scene/ | This draws the ferry, the vehicles and the marks on the deck, in SVG. |
| play/, advice/, review/ | These are for choosing a move, the forecast, and the review. |
| tries/ | This has the real game with its tries, old parkings, the comparison, and their views. |
| A folder's proofs/ | It has the lemmas for the file of the same name. |

A module's own tests lie beside it, and the games that tests share are in rules/samples.tests. The
tests that open the page are in site/src/tests, in files that are named for the behavior they check.

| In site/src/tests | What it checks |
|-|-|
| game/ | It follows a game from New game to Play again, with the forecast, the computer and Undo. |
| review/ | It covers stepping through a game, its waits, and the blame for its parkings. |
| tries/ | It covers starting, playing, comparing, keeping and leaving tries. |
| page/ | It covers saving, other tabs, keys, repeated presses, random use and the Rules dialog. |
| windows/ | It has every test that something fits a window. |
| helpers/ | It has no tests, but the ways to open, drive and read the page that the others share. |

The page uses Stet's look, icons, dialogs, tabs, toasts, tooltips, shortcuts and data table. It leaves
out extra/undo, since the review needs every moment of the game anyway, and Undo just cuts that list
short. The chart of delays isn't a data table, since it has a column for each round and nothing to
sort. Nor is the list of games, whose rows are buttons in a fixed order.
