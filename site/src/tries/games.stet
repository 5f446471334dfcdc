// The real game, and the tries that branch from it. Nothing outside this file can change one.
import json { Json }
import ../rules/deck { Deck }
import ../rules/fleet { Vehicle }
import ../rules/game { Move }
import ../rules/history { History }

pub const max_tries = 6

// A try keeps its slot until it's deleted.
pub type Slot = Int where 0 <= it < max_tries

// The first `start` moves came from another game. With a `vehicle`, the try is of another place for
// it, and the next move is a person's whoever's turn it is.
pub data Try { history: History, start: Size, vehicle: Vehicle? }

// Its numbers can be anything, so that a bad one doesn't make the real game unreadable too.
pub data SavedTry is Json { slot: Int, start: Int, vehicle: Int?, moves: List<Move> }

// `shown` is none while the real game is.
pub type Games {
  pub readonly real: History,
  pub readonly tries: [Try?; max_tries] = [none; max_tries],
  pub readonly shown: Slot? = none,
}
  claim if @shown is some(slot) { @tries[slot] is not none }
  // There are only tries of a finished game, on its own ferry.
  claim every slot: Slot {
    if @tries[slot] is some(trial) {
      @real.latest().phase == :over
        and ferry_of(trial.history) == ferry_of(@real)
        and trial.start <= trial.history.moves.size
    }
  }

fn ferry_of(history: History) -> Deck { history.moments[0].position.layout.deck }

// The real game is as it was, and so is each try but the one in this slot.
spec fn differ_only_in(before: Games, after: Games, changed: Slot?) -> Bool {
  identical(after.real, before.real) and every slot: Slot {
    changed == slot or identical(after.tries[slot], before.tries[slot])
  }
}

pub fn Games.new(take real: History) -> Games {
  claim identical(result.real, real) and not result.has_tries()

  Games { real }
}

pub fn Games.saved_tries(self) -> List<SavedTry> {
  var saved = List<SavedTry>()
  for slot, kept in @tries {
    trial = kept else continue
    saved.push(SavedTry {
      slot,
      start: trial.start,
      vehicle: trial.vehicle,
      moves: trial.history.moves,
    })
  }

  saved
}

// A try's moves go through the rules again, as the real game's have.
pub fn Games.restored(take real: History, saved: [SavedTry], shown: Int?) -> Games {
  claim identical(result.real, real)

  var games = Games { real }
  if games.real.latest().phase != :over { return games }
  for kept in saved {
    slot = Slot.of(kept.slot) else continue
    games.tries[slot] = replayed(ferry_of(games.real), kept)
  }

  if shown is some(slot) { games.go_to(Slot.of(slot)) }
  games
}

// A try that the rules cut short of its start begins where they stopped it.
fn replayed(ferry: Deck, saved: SavedTry) -> Try {
  claim result.history.moves.is_prefix_of(saved.moves)
  claim if saved.moves.get(result.history.moves.size) is some(refused) {
    result.history.latest().after(refused) is none
  }

  history = History.replayed(ferry, saved.moves)
  if not (0 <= saved.start <= history.moves.size) {
    return Try { start: history.moves.size, history, vehicle: none }
  }

  vehicle = if saved.vehicle is some(number) { Vehicle.of(number) } else { none }
  Try { history, start: saved.start, vehicle }
}

pub fn Games.has_tries(self) -> Bool {
  claim result == any slot: Slot { @tries[slot] is not none }

  @tries.any(trial => trial is not none)
}

pub fn Games.try_count(self) -> Size {
  claim (result > 0) == @has_tries()

  @tries.count(trial => trial is not none)
}

pub fn Games.shown_try(self) -> read Try? {
  if @tries[try @shown] is some(trial) { trial } else { none }
}

// The game that's shown.
pub fn Games.history(self) -> read History {
  if @shown_try() is some(trial) { trial.history } else { @real }
}

// How many of the shown game's moves can't be taken back.
pub fn Games.fixed_moves(self) -> Size {
  @shown_try()?.start else if @has_tries() { @real.moves.size } else { 0 }
}

// The vehicle that a person is to find another place for, after `count` moves of the shown game.
pub fn Games.vehicle_to_try(self, count: Size) -> Vehicle? {
  trial = try @shown_try()
  if count == trial.start { trial.vehicle } else { none }
}

// Makes a move in the game that's shown. Returns false if it isn't legal.
pub fn Games.play(edit self, move: Move) -> Bool {
  claim result == (old @history().latest().after(move) is not none)
  claim @history().moves == old @history().moves + if result { [move] } else { [] }
  claim @shown == old @shown and @has_tries() == old @has_tries()
  claim if @has_tries() { differ_only_in(old self, self, @shown) }
  claim @fixed_moves() == old @fixed_moves()

  if @shown is some(slot) and edit @tries[slot] is some(trial) { return trial.history.play(move) }
  @real.play(move)
}

// Takes back every move of the shown game after the first `count`.
pub fn Games.rewind(edit self, count: Size) {
  require @fixed_moves() <= count < @history().moves.size
  claim @history().moves == old @history().moves[..count]
  claim @shown == old @shown and @has_tries() == old @has_tries()
  claim if @has_tries() { differ_only_in(old self, self, @shown) }
  claim @fixed_moves() == old @fixed_moves()

  if @shown is some(slot) and edit @tries[slot] is some(trial) {
    return trial.history.rewind(count)
  }

  @real.rewind(count)
}

// Starts a try after `count` moves of the shown game, and shows it. Returns false, and changes
// nothing, if there's no room for one.
pub fn Games.start_try(edit self, count: Size, vehicle: Vehicle?) -> Bool {
  require @history().latest().phase == :over and count <= @history().moves.size
  claim result == any slot: Slot { old @tries[slot] is none }
  claim if not result { identical(self, old self) }
  claim if result {
    @shown is some(slot)
      and old @tries[slot] is none
      and differ_only_in(old self, self, slot)
      and @history().moves == old @history().moves[..count]
      and @fixed_moves() == count
  }

  slot: Slot = @tries.find_where(trial => trial is none) else return false
  var history = copy @history()
  history.rewind(count)
  @tries[slot] = Try { history, start: count, vehicle }
  @shown = slot
  true
}

// Shows the try in this slot, or the real game if there's none.
pub fn Games.go_to(edit self, wanted: Slot?) {
  claim differ_only_in(old self, self, none)
  claim @shown == if wanted is some(slot) and @tries[slot] is not none { wanted } else { none }

  @shown = if wanted is some(slot) and @tries[slot] is not none { wanted } else { none }
}

pub fn Games.delete(edit self, slot: Slot) {
  claim @tries[slot] is none and differ_only_in(old self, self, slot)
  claim @shown == if old @shown == slot { none } else { old @shown }

  if @shown == slot { @shown = none }
  @tries[slot] = none
}
