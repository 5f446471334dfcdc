# Last On, First Off

Two dispatchers pack one ferry deck, and then race to drive their vehicles off through the jam that
they built together. Play a friend or one of three computer rivals, on one of three ferries.

    stet run --watch    # serves it at http://127.0.0.1:8080
    stet test           # needs Node 22.15 or later, and Chromium for a few tests
    stet release        # writes the site to site/dist

It's a page of HTML and SVG, written in Stet. Stet's pages are experimental, and this one has only
been tried in Chromium.

## How to play

**Load.** Take turns to pick a vehicle and click a square. It drives in over the stern, nose first,
and can park wherever it can reach. Press R or right-click to rotate it. On a touch screen, one tap
shows the place and a second takes it. As you point, the page estimates who will block whom.

**Race.** The yellow ramp opens, and whoever was last on moves first. Click a vehicle, and then a
ring. The page searches the race as you go, and says so when it has seen to the end.

**Review.** A chart shows when each vehicle was held up, with one bar for each wait. Pick one to see
the deck as it was, the route, who stood in it, and the parking that each of them came from.

**Try.** "Play from here" starts a side game at any moment of the review, and "Try another place"
starts one just before a parking. Finish it by hand or with "Play it out", and it's compared with
the real game, which stays as it was.

Hint and Undo work in both halves. The keyboard works there, in the review and in tries, and its keys
are under Rules. The game is saved in the browser, and every tab shows the same one.

In any window of at least 320 by 256 pixels, every square is at least 16 pixels wide, and the page
never scrolls sideways. The deck goes above the panel in a narrow upright window, and in any that's
under 539 pixels wide. If such a window is wider than it's tall, and under 400 pixels tall, the whole
page scrolls down. Each row of the Parkings table is whole at any of these sizes.

## The rules

The brief leaves the details open, so these are the page's own.

- Each player has a trailer, two vans and two cars, which are 4, 3 and 2 squares long.
- A vehicle comes out of a turn straight, with its back where its front was. A van or a trailer also
  needs the square inside the bend.
- A maneuver is forward or in reverse, over any distance, with at most one turn.
- Going ashore pays the fare for each square of length. It starts at 20, and falls by 1 a round to 1.
- You must move if you can, and you miss a turn if you can't.
- A maneuver has to leave the vehicle with fewer squares to drive, as measured on an empty deck. Each
  player has two detours that needn't. Without this, whoever led could plug the ramp for ever.
- A vehicle with nowhere left to park is shut out. If the player who did that had a parking that would
  have shut out nothing, their own vehicles earn nothing, and the rival's earn the top fare.
- A shut-out is *forced* when every parking open to the player, of every vehicle that they have
  waiting, would shut out a vehicle of either side. Then each vehicle that's shut out earns its top
  fare, whoever owns it, and whichever parking they take. A top fare is more than most vehicles earn in
  the race, so a shut-out can still suit one side better.
- A saved game keeps its moves, and is scored by these rules whenever it was played.
- The game ends when nobody can move. Anything that's still aboard earns nothing.
- A *delay* is a turn on which a vehicle stayed put while each of its quickest ways ashore had
  someone in it. The quickest take the fewest maneuvers without a detour, and the page shows the one
  with the fewest blockers, and then the fewest squares. A delay doesn't say that the vehicle would
  otherwise have moved. A gridlock ends with one more turn for each player, whose delays count too.
- Only those on the way that's shown are blamed, even if another way is equally blocked. So a parking
  that no delay counts against may still have been in someone's way.
- A delay counts against a blocker's parking only if that blocker had made no maneuver yet. Once it
  has moved, even back to the same squares, its later delays count against no parking. "Held rival"
  and "Held own" leave those out, and the parking's story lists them apart, under "After it moved".
- The most awkward parking is the one with the highest "Held rival", and the earliest of them in a
  tie. If all are 0, none is named. After a gridlock it's named under the result, and not across the
  deck, where it would cover the stuck vehicles.

## Waits

A *wait* is a run of one vehicle's delays, in consecutive rounds, behind the same vehicles and on
the same route, square for square. A new route starts a new wait, and a lone delay is a wait of one
round.

- The chart draws a wait as one bar across its rounds, with the number of blockers written once. It's
  one thing to click, and one stop for the arrow keys.
- Picking a wait shows its route over the deck of its first round, and tells its story once.
- A parking's story lists waits in order, each as a link, as in "R4 waited for it in rounds 4, 6–8".
- "Held rival", "Held own" and the most awkward parking count rounds, not waits.
- **A blocker that moves doesn't end a wait, if the route and the blockers stay the same.** The lines
  about the blockers are those of the first round, so the story goes on to say who moved after that.
- A parking still answers only for the rounds before its vehicle moved. If that first move came during
  a wait, the parking's story lists the wait in two parts, with the second under "After it moved". Each
  part's link shows just its own rounds, from the first of them, and marks the whole bar.

## Tries

A *try* is a side game that branches from a finished game, the *real game*. It has the same ferry,
players and rules. **The race differs too, so one try doesn't prove a parking better.**

- "Play from here" starts a try at the moment shown. "Try another place", in a parking's story, starts
  one just before that parking, with its vehicle picked. The person makes that one move, even if it's
  the computer's turn, and may pick another vehicle for it. Both also work in a finished try's review,
  and start a separate try.
- One of the real game's parkings is *open* in a try if its vehicle is still waiting, can reach the
  same squares, facing either way, and would shut out no vehicle that this parking didn't shut out
  then. It isn't open if it would leave unpaid a vehicle that it shut out and paid then, as when a
  shut-out is no longer forced. Only the vehicles that it would shut out now count for that. A player's
  *old parking* is the earliest of theirs that's open.
- A person gets a button for their old parking, or is told that they have none, and may park
  anywhere by hand. The computer makes its old parking, and chooses as usual if it has none. Shut-outs
  are paid by the try's own deck.
- "Play it out" plays both sides to the end, and goes straight to the result. Each side makes its old
  parking when it has one, and otherwise moves as the Bosun would. A reload or going to another game
  meanwhile calls it off, and none of its moves are kept. So does Undo, if the try has a move of yours
  to take back.
- A finished try has its own review, and is compared with the real game, even if it came from another
  try. That gives both results, the first move that differs in its vehicle or where that stops, who
  gained, and under Earnings what each vehicle earned. The gain is the change in the lead. Which way a
  vehicle faces, and which lane it goes ashore by, make no difference.
- The page lists the real game and its tries at the foot of the panel, where "All games" leads. You can
  go to any of them at any time, and an unfinished try resumes where it was left. Deleting the try
  that's shown returns to the real game.
- Six tries are kept at most, and a seventh is refused. A try keeps its number, and a new one takes the
  lowest that's free.
- Undo in a try stops at its start. In the real game, it's off while there are tries.
- A finished try has "Back to the real game" beside its result, which keeps every try, and doesn't
  scroll the panel. Only the real game has Play again. That and New game discard the real game and its
  tries.
- **While there are tries, Play again asks first,** and says how many would go. Only Discard does so,
  and Cancel or Escape keeps everything. Cancel has the focus, and Discard is never where Play again
  was, so pressing again loses nothing. The question goes if another tab starts a new game, or changes
  the games in any other way. New game doesn't ask.
- Tries are saved with the game, and every tab shows the same one. A saved try is replayed up to the
  first move that the rules refuse. If the saved real game doesn't replay to its end, it opens without
  its tries.

## Limits

- Delete removes a try at once, with no question and no Undo.
- The banner at the end of a game may be clipped in the smallest windows.

## What's proved

`stet prove` shows these for every call that returns. None of it says that a call can't panic, or
covers what the page draws.

**The game,** in site/src/rules. The proofs take two things as given, and both are only tested: how a
vehicle steps and turns, and the distances that decide which maneuvers are detours.

- **No square is shared,** nothing is parked on a funnel, on a ramp or over the side, and no vehicle
  changes length.
- **Every vehicle reaches its place by a legal path,** which starts at the stern or where the vehicle
  stood, and touches no other vehicle, no funnel and no water. No other vehicle on the deck moves
  meanwhile. Any place that has such a path from the stern is accepted for parking, and a maneuver
  turns at most once.
- **A player who has a legal maneuver must make one.** No move passes, the turn never skips such a
  player, and the game doesn't end while there is one. Whoever has the turn can move, in both halves.
- A vehicle is shut out exactly when it has nowhere left to park. That pays the top fare if the rival
  did it or it was forced, and nothing otherwise. A parking changes no other earnings, and lowers no
  score.
- **Whatever the rival has done, the player to load has a parking that leaves none of their own
  vehicles unpaid on the quay.** One that they chose to shut out earlier stays unpaid.
- **A parking never pays whoever makes it, if they could have parked without shutting anything out.**
  This is about the one move. It can still set up a forced shut-out that suits them.
- Whoever parks last is due to start the race. Each turn is counted, even one that's missed.
- An exit earns that round's fare for each square, and an earlier round pays more until the fare is 1.
  Whatever is still aboard has earned nothing.
- Each player starts with two detours, spends one on each detour and on nothing else, and can't take
  a third.
- **Every game ends,** in fewer than 15,000 moves. Real ones are far shorter.
- Each deck that you can step back to is the one that the moves so far led to, from an empty ferry.
  Saved moves are replayed up to the first that the rules refuse.

**The moves on offer,** in play/choices.stet:

- The vehicles that can be picked are just those of the player's that have a legal move.
- A vehicle's choices are all of its legal moves, and no others. Each maneuver has a square of its
  own, on the deck or at the ramp's foot, with no vehicle on it. That each place can be pointed at is
  only tested, and so is turning a click into a move. A player can't choose which way a parked vehicle
  faces, which makes no difference to the race.

**The review,** in delays.stet, waits.stet, turns.stet and tally.stet in site/src/review. Whether a
vehicle was held up, and by whom, depends on the route that's chosen for it on that turn. That this is
a quickest way, and the one with the fewest blockers, is only tested.

- **Each blocker in a delay stood on that delay's route,** at that moment of the game. Every other
  vehicle that stood on it is named too, and each has a parking to link to.
- **The route leads from the vehicle's place to the shore,** by maneuvers that it could drive on an
  empty deck. So do the forecast's routes.
- A delay's deck is the one for its turn: after the moves of all earlier turns, and before the rest.
  It was its owner's turn, and the vehicle didn't move.
- A vehicle has exactly one delay for each of its owner's turns on which it stayed put with someone on
  its route.
- **Every delay is in exactly one wait, and no wait covers a round in which its vehicle wasn't held
  up.** A wait's delays are one vehicle's, in consecutive rounds, behind the same vehicles and on the
  same route. That each wait is as long as it can be, that they're in order, and who is said to have
  moved during one, are only tested.
- **In every round of a wait, the vehicles that it names are exactly the others on the route that it
  shows.**
- **A parking is blamed for a delay exactly when its vehicle, still unmoved, stood on the delay's route.**
  So the route crossed a square that it parked on. "Held rival" and "Held own" count those delays,
  and no others.
- Each delay behind a vehicle either counts against its parking or belongs under "After it moved", and
  never both.
- A blocker that's said to have driven there in some round did, and hadn't moved again before the deck
  that's shown.
- The most awkward parking has the highest "Held rival", and is the earliest in a tie. There's none
  exactly when all are 0.

**Tries,** in games.stet, old_parking.stet and comparison.stet in site/src/tries:

- **Starting a try, playing in it, undoing or deleting it changes neither the real game nor another
  try.** While it has tries, the real game is finished, and no move or Undo changes it. Saving them
  and reading them back is only tested.
- **Every try is a legal game** on the real game's ferry, whoever or whatever made its moves, so all
  that's proved of a game above holds for it. A saved try is replayed up to the first move that the
  rules refuse.
- A new try has the shown game's moves up to its start, and is refused exactly when there are six.
- A player's old parking is the earliest of theirs that's open, and there's none only if none is open.
- **An old parking never shuts out, unpaid, a vehicle that was paid in the real game.**
- **The comparison's figures are the two games' earnings,** vehicle by vehicle, and the gain is the
  change in the lead. The first different move is the first that differs in its vehicle or in the
  squares where that stops. That the page compares the right two games, and reviews the one that's
  shown, is only tested.

**Play again,** in app.stet:

- **It starts a new game only if it has counted no tries, or its question was answered with Discard.**
  Nothing else but New game calls the code that starts one. What the question says, where its buttons
  are, and that another tab's change takes it away, are only tested.

**The search,** in site/src/engine:

- **When it says that it has seen to the end, its result is best play, by its own copy of the race's
  rules.** Each player can force at least that result whatever the other does, and the suggested move
  keeps it. That the copy, in race_model.stet and chart.stet, agrees with the game's rules is only
  tested.

## What's checked as it runs

- A forecast or a review panics if its chart is of another ferry, or has no way out for a vehicle.
- The computer's moves and saved moves go through the same rules as yours.
- An Undo past a try's start, or in a real game that has tries, would panic. The page offers neither.

## What's only tested

- How a vehicle steps and turns, which the proofs take as the meaning of a legal path.
- The distances from the ramp, the chart's maneuvers and the quickest ways ashore. Each is compared
  with the rules from every place on all three ferries. Picking the way with the fewest blockers is
  compared with a plain search in random games.
- That the search's race is the rules' race. Every move is compared throughout 60 or so random games,
  and exact results are compared with trying every line of 15 games' endings.
- Adding up the scores, and who wins.
- The estimate and the computer's play. The estimate is a rough guess, and so is a search that hasn't
  reached the end.
- That a parking pays each side what the page says it will.
- Who makes each move in a try, that the computer parks as before, and Play it out.
- That the page fits small windows, which is measured at some 50 sizes.
- All else that the page draws and says, its controls, and saving. If two tabs save within a few
  milliseconds of each other, one's change can be lost.

## The code

| In site/src | What it has |
|-|-|
| rules/ | The game, with its claims. It has no vars or views |
| engine/ | The search, the estimate and the computer's dispatchers |
| scene/ | The ferry, the vehicles and the marks on the deck, in SVG |
| play/, advice/, review/ | Choosing a move, the forecast, and the review |
| tries/ | The real game with its tries, old parkings, the comparison, and their views |
| A folder's proofs/ | Lemmas for the file of the same name |
| session.stet, app.stet | The games that are on the page, and the page's frame |

The page uses Stet's look, icons, dialogs, tabs, toasts, tooltips, shortcuts and data table. It leaves
out extra/undo, since the review needs every moment of the game anyway, and Undo just cuts that list
short. The chart of delays isn't a data table, since it has a column for each round and nothing to
sort. Nor is the list of games, whose rows are buttons in a fixed order.
