// The setup, the real game and its tries. Each change to them is made here, and saved at once. The
// files in session/ decide when to make one, and what the page shows meanwhile.
import json { Json }
import storage
import ./engine/chart { Chart }
import ./rules/fleet { Vehicle }
import ./rules/game { Move }
import ./rules/history { History }
import ./session/other_tabs
import ./setup { Setup }
import ./tries/games { Games, SavedTry, Slot }

data Saved is Json {
  setup: Setup,
  moves: List<Move> = [],
  tries: List<SavedTry> = [],
  shown: Int? = none,
}

live saved = storage.slot(
  "game",
  Saved { setup: Setup { skill: :deckhand } },
  on.outside_change: other_tabs.follow(),
)

pub var setup = @saved.found?.setup else Setup { ..@saved.value.setup, seed: new_seed() }
pub var games = games_in(@saved.value)

// The game that's shown.
pub live history: History = @games.history()
pub live is_try_shown = @games.shown is not none
pub live is_unfinished_try = @is_try_shown and @history.latest().phase != :over

live ferry = @setup.deck
pub live chart = Frozen.of(Chart(@ferry))

// Discards the real game and its tries. The claims in app.stet say who may call this.
pub fn start(chosen: Setup) {
  @setup = Setup { ..chosen, seed: new_seed() }
  @games = Games(History(chosen.deck))
  save()
}

fn new_seed() -> u16 { u16(Random.below(65_536)) }

// Returns false if the move isn't legal.
pub fn play(move: Move) -> Bool {
  if not @games.play(move) { return false }
  save()
  true
}

// Makes moves that are known to be legal. Other tabs hear of them all at once.
pub fn play_all(moves: [Move]) {
  for move in moves {
    if not @games.play(move) { panic("a game changed while its moves were being chosen") }
  }

  save()
}

pub fn rewind(count: Size) {
  @games.rewind(count)
  save()
}

// Returns false if there's no room for another.
pub fn start_try(count: Size, vehicle: Vehicle?) -> Bool {
  if not @games.start_try(count, vehicle) { return false }
  save()
  true
}

pub fn go_to(slot: Slot?) {
  @games.go_to(slot)
  save()
}

pub fn delete_try(slot: Slot) {
  @games.delete(slot)
  save()
}

// Whether the browser has other games than these, as it does once another tab has saved.
pub fn is_stale() -> Bool { @saved.value != as_saved() }

pub fn load() {
  @setup = @saved.value.setup
  @games = games_in(@saved.value)
}

fn save() { @saved.set(as_saved()) }

fn as_saved() -> Saved {
  Saved {
    setup: @setup,
    moves: @games.real.moves,
    tries: @games.saved_tries(),
    shown: @games.shown,
  }
}

fn games_in(kept: Saved) -> Games {
  Games.restored(History.replayed(kept.setup.deck, kept.moves), kept.tries, kept.shown)
}
