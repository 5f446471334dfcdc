// The real game and its tries, the one that's on the page, and the move that's being played out.
import json { Json }
import storage
import widgets/dialog
import widgets/toasts
import ./engine/chart { Chart }
import ./engine/opponent { Skill, choose_move }
import ./rules/fleet { Vehicle }
import ./rules/game { Move }
import ./rules/history { History }
import ./session/playback
import ./setup { Setup }
import ./tries/games { Games, SavedTry, Slot, max_tries }
import ./tries/old_parking { old_parking }

// The computer waits this long before a move, and longer while the ferry crosses.
const thinking_time = 300ms
const crossing_time = 1700ms

// It waits this long again once it has chosen.
const listening_time = 100ms

data Saved is Json {
  setup: Setup,
  moves: List<Move> = [],
  tries: List<SavedTry> = [],
  shown: Int? = none,
}

live saved =
  storage.slot("game", Saved { setup: Setup { skill: :deckhand } }, on.outside_change: restore())

pub var setup = @saved.found?.setup else Setup { ..@saved.value.setup, seed: new_seed() }
pub var games = games_in(@saved.value)
pub live history: History = @games.history()

live ferry = @setup.deck
pub live chart = Frozen.of(Chart(@ferry))

pub live computer = if playback.awaits_move { computer_after(playback.moment) } else { none }
pub live takes_moves = playback.awaits_move and @computer is none

live latest_own_move: Size? = find_latest_own_move()
pub live can_undo = @latest_own_move is not none

// Who makes the next move after this many, unless it's a person.
fn computer_after(count: Size) -> Skill? {
  if @games.vehicle_to_try(count) is not none { return none }
  @setup.computer_for(@history.moments[count].turn)
}

fn find_latest_own_move() -> Size? {
  for count in reverse @games.fixed_moves()..@history.moves.size {
    if computer_after(count) is none { return count }
  }

  none
}

fn new_seed() -> u16 { u16(Random.below(65_536)) }

pub fn start(chosen: Setup) {
  playback.settle()
  @setup = Setup { ..chosen, seed: new_seed() }
  @games = Games(History(chosen.deck))
  save()
}

pub action play_again() {
  skip if running

  tries = @games.try_count()
  if tries == 0 or await agrees_to_discard(tries) { start_over() }
}

fn agrees_to_discard(tries: Size) -> Bool {
  await dialog.confirm(
    "Discard {tries.with_noun("try", "tries")} and play again?",
    detail: "The real game would go too, and there's no Undo.",
    accept: "Discard",
    is_destructive: true,
  )
}

fn start_over() { start(@setup) }

fn games_in(kept: Saved) -> Games {
  Games.restored(History.replayed(kept.setup.deck, kept.moves), kept.tries, kept.shown)
}

fn as_saved() -> Saved {
  Saved {
    setup: @setup,
    moves: @games.real.moves,
    tries: @games.saved_tries(),
    shown: @games.shown,
  }
}

fn save() { @saved.set(as_saved()) }

// Follows the game if another tab plays it. A new move is driven here too, so that this tab's
// computer doesn't answer it early, and its notices are seen whichever tab made it.
fn restore() {
  if @saved.value == as_saved() { return }

  // If Play again is asking, that's about the games as they were.
  play_again.stop()

  (known_game, known_moves) = (@games.shown, copy @history.moves)
  was_playing_out = playback.activity is :playing_out
  playback.settle()
  @setup = @saved.value.setup
  @games = games_in(@saved.value)
  if @games.shown != known_game { return }

  added = @history.moves.strip_prefix(known_moves) else return

  // A try that has been played out goes straight to its result in this tab too.
  if @games.shown is not none and not @can_play_out and added.size > 1 { return }

  // The other tab's computer doesn't know that this one is playing the try out, and may move.
  if was_playing_out and @can_play_out { return playback.begin_playing_out() }
  if not added.is_empty() { playback.show_drive() }
}

// Takes back a person's latest move, and any that the computer has made since.
pub fn undo() {
  count = @latest_own_move else return
  playback.settle()
  @games.rewind(count)
  save()
}

// Makes a person's move.
pub fn play(move: Move) {
  if @takes_moves { make(move) }
}

fn make(move: Move) {
  if not @games.play(move) { return }
  save()
  playback.show_drive()
}

task play_for_computer {
  run while @computer is not none
  restart on @setup, @games.shown, @history.moves

  is_race_start = playback.game.phase == :racing and @history.moves.last() is some(:park(_, _))
  await sleep(if is_race_start { crossing_time } else { thinking_time })
  move = computer_move(@history, @computer else return) else return

  // The page hears nothing while it chooses. An Undo or a new game in another tab has to get
  // through and restart this task, or the move would be saved over it.
  await sleep(listening_time)
  make(move)
}

pub live can_play_out = @games.shown is not none and @history.latest().phase != :over

pub fn play_it_out() {
  if @can_play_out { playback.begin_playing_out() }
}

task play_both_sides {
  run while playback.activity is :playing_out
  restart on @history.moves

  var line = copy @history
  while line.latest().phase != :over {
    // The page draws and hears its events between moves.
    await sleep(1ms)
    move = computer_move(line, :bosun) else panic("an unfinished game has no move")
    if not line.play(move) { panic("the computer chose an illegal move") }
  }

  await sleep(listening_time)
  for move in line.moves[@history.moves.size..] {
    if not @games.play(move) { panic("a try changed while it was played out") }
  }

  playback.settle()
  save()
}

// The next move in a line of play of the game that's shown. It's none once that's over.
fn computer_move(line: History, skill: Skill) -> Move? {
  if @games.shown is not none and old_parking(@games.real, line.latest()) is some(move) {
    return move
  }

  choose_move(@chart.value, line.latest(), skill, Size(@setup.seed) + line.moves.size)
}

// Starts a try from the moment that's being viewed.
pub fn play_on() { start_try(playback.destination, none) }

// Starts a try just before the parking that's at this position in the history.
pub fn try_another_place(index: Size) { start_try(index, @history.moves[index].vehicle()) }

fn start_try(count: Size, vehicle: Vehicle?) {
  if not playback.is_reviewing { return }
  if not @games.start_try(count, vehicle) {
    return toasts.show(
      "At most {max_tries} tries are kept. Delete one to start another.",
      kind: :warning,
    )
  }

  turn_to_shown()
}

// Shows the try in this slot, or the real game if there's none.
pub fn go_to(slot: Slot?) {
  @games.go_to(slot)
  turn_to_shown()
}

// The focus stays on the result, since a scroll would bring other buttons under the finger.
pub fn leave_try() {
  @games.go_to(none)
  turn_to_shown(focus: "result")
}

pub fn delete_try(slot: Slot) {
  if @games.shown == slot { playback.settle() }
  @games.delete(slot)
  save()
}

// The control that was pressed may be far down the panel, or gone.
fn turn_to_shown(focus: Str = "try-bar") {
  playback.settle()
  save()
  Window.focus(focus)
}
