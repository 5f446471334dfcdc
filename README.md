# Last On, First Off

Two dispatchers pack one ferry deck, and then race to drive their vehicles off through the jam that
they built together. Play a friend or one of three computer rivals, on one of three ferries.

    stet run --watch    # serves it at http://127.0.0.1:8080
    stet test           # needs Node 22.15 or later, and Chromium for a few tests
    stet release        # writes the site to site/dist

It's a page of HTML and SVG, written in Stet. Stet's pages are experimental, and this one has only
been tried in Chromium.

## How to play

**Load.** Take turns to pick a vehicle and click a square. It drives in over the stern, nose first,
and can park wherever it can reach. Press R or right-click to rotate it. On a touch screen, one tap
shows the place and a second takes it. As you point, the page estimates who will block whom.

**Race.** The yellow ramp opens, and whoever was last on moves first. Click a vehicle, and then a
ring. The page searches the race as you go, and says so when it has seen to the end.

**Review.** A chart shows each turn on which a vehicle was held up. Pick one to see the deck as it
was, the route, who stood in it, and the parking that each of them came from. You can play on from
any moment.

Hint and Undo work in both halves, and so does the keyboard, whose keys are under Rules. The game is
saved in the browser.

## The rules

The brief leaves the details open, so these are the page's own.

- Each player has a trailer, two vans and two cars, which are 4, 3 and 2 squares long.
- A vehicle comes out of a turn straight, with its back where its front was. A van or a trailer also
  needs the square inside the bend.
- A maneuver is forward or in reverse, over any distance, with at most one turn.
- Going ashore pays the fare for each square of length. It starts at 20, and falls by 1 a round to 1.
- You must move if you can, and you miss a turn if you can't.
- A maneuver has to leave the vehicle with fewer squares to drive, as measured on an empty deck. Each
  player has two detours that needn't. Without this, whoever led could plug the ramp for ever.
- A vehicle with nowhere left to park is shut out. It earns nothing if its owner did that, and the
  top fare if the rival did. Without this, walling off the stern would pay.
- The game ends when nobody can move. Anything that's still aboard earns nothing.
- A *delay* is a turn on which a vehicle stayed put while each of its quickest ways ashore had
  someone in it. The quickest take the fewest maneuvers without a detour, and the page shows the one
  with the fewest blockers. A delay doesn't say that the vehicle would otherwise have moved.
- A delay counts against a blocker's parking only if that blocker had made no maneuver yet. Once it
  has moved, even back to the same squares, its later delays count against no parking. "Held rival"
  and "Held own" leave those out, and the parking's story lists them apart, under "After it moved".
- The most awkward parking is the one with the highest "Held rival", and the earliest of them in a
  tie. If all are 0, none is named. Nor is one after a gridlock, when the deck has no banner.

## What's proved

`stet prove` shows these of the code in site/src/rules, and in delays.stet and tally.stet in
site/src/review, for every call that returns.

- **No square is shared,** and nothing is parked on a funnel, on a ramp or over the side.
- **Every vehicle reaches its place by a legal path,** which starts at the stern or where the vehicle
  stood, and touches no other vehicle, no funnel and no water. No other vehicle on the deck moves
  meanwhile. Any place that has such a path from the stern is accepted for parking.
- **A player who has a legal maneuver must make one.** No move passes, the turn never skips such a
  player, and the game doesn't end while there is one. Whoever has the turn in the race can move.
- **Each blocker in a delay stood on that delay's route,** at that moment of the game. Every other
  vehicle that stood on it is named too.
- **A parking is blamed for a delay exactly when its vehicle, still unmoved, stood on that route.**
  So the route crossed a square that it parked on. "Held rival" and "Held own" count those delays,
  and no others.
- **Every delay that names a vehicle is in just one of the two lists** that its parking's story is
  drawn from. Drawing them is only tested.
- An exit earns that round's fare for each square, and an earlier round pays more until the fare is 1.

## What's only tested

- How a vehicle steps and turns, which the proofs take as the meaning of a legal path. Which
  maneuvers count as detours, and counting them. That a game ends.
- Who is shut out and what they're paid, who starts the race, and counting the rounds.
- That a delay's route is a quickest way from the vehicle to the shore, that no delay is left out,
  and the round and the moment of the game that each one is given. Picking the most awkward parking.
- The estimate, the search and the computer's play. The search's moves are compared with the rules',
  and its exact results with trying every line of some endgames. The estimate is a rough guess, and so
  is a search that hasn't reached the end. The computer's moves go through the same rules as yours.
- All that the page draws and says, its controls, and saving.

## The code

| In site/src | What it has |
|-|-|
| rules/ | The game, with its claims. It has no vars or views |
| engine/ | The search, the estimate and the computer's dispatchers |
| scene/ | The ferry, the vehicles and the marks on the deck, in SVG |
| play/, advice/, review/ | Choosing a move, the forecast, and the review |
| session.stet, app.stet | The game that's on the page, and the page's frame |

The page uses Stet's look, icons, dialogs, tabs, toasts, tooltips, shortcuts and data table. It leaves
out extra/undo, since the review needs every moment of the game anyway, and Undo just cuts that list
short. The chart of delays isn't a data table, since it has a column for each round and nothing to
sort.
