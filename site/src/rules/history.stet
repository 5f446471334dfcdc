// A game from its start: each move, and how things stood before and after it.
import ./deck { Deck }
import ./ending { work_left }
import ./fleet { Vehicle }
import ./game { Game, Move }

// `moments[i]` is the game after `i` moves.
pub type History { pub readonly moves: List<Move>, pub readonly moments: List<Game> }
  claim @moments.size == @moves.size + 1
  // It starts with a new game, and each moment is what the rules make of the one before.
  claim @moments[0].is_new()
  claim every i, move in @moves { leads_to(@moments[i], move, @moments[i + 1]) }
  // A vehicle on the deck is where it was parked, unless it has been driven since.
  claim every count, game in @moments {
    every vehicle: Vehicle {
      if game.position.layout.places[vehicle] is :parked(pose) {
        any i in 0..count { @moves[i].could_bring(vehicle, pose) }
      }
    }
  }

pub spec fn leads_to(before: Game, move: Move, after: Game) -> Bool {
  before.after(move) is some(next) and identical(next, after)
}

pub fn History.new(ferry: Deck) -> History {
  claim result.moves.is_empty() and result.moments[0].position.layout.deck == ferry

  History { moves: [], moments: [Game(ferry)] }
}

// Saved moves go through the rules again, and the game stops short of any that they refuse.
pub fn History.replayed(ferry: Deck, moves: [Move]) -> History {
  claim result.moments[0].position.layout.deck == ferry and result.moves.is_prefix_of(moves)
  claim if moves.get(result.moves.size) is some(refused) { result.latest().after(refused) is none }

  var history = History(ferry)
  for move in moves {
    if not history.play(move) { break }
  }

  history
}

pub fn History.latest(self) -> read Game { @moments[@moves.size] }

// Returns false, and changes nothing, if the move isn't legal.
pub fn History.play(edit self, move: Move) -> Bool {
  claim result == (old @latest().after(move) is not none)
  claim if result { @moves == old @moves + [move] } else { identical(self, old self) }
  claim identical(@moments[..old @moments.size], old @moments)

  next = @latest().after(move) else return false
  @moves.push(move)
  @moments.push(next)
  true
}

// Takes back every move after the first `count`.
pub fn History.rewind(edit self, count: Size) {
  require count <= @moves.size
  claim @moves == old @moves[..count] and identical(@moments, old @moments[..count + 1])

  @moves.truncate(count)
  @moments.truncate(count + 1)
}

// No game goes on for ever. The limit is far beyond any real game's length.
pub proof fn every_game_ends(history: History) {
  claim history.moves.size < 15_000

  prove every i in 0..history.moments.size {
    0 <= work_left(history.moments[i].position) < 15_000 - i
  }
}

// A vehicle only gets onto the deck by being parked.
pub proof fn was_parked(history: History, vehicle: Vehicle) {
  claim every game in history.moments {
    if game.position.layout.places[vehicle] is :parked(_) {
      any move in history.moves { move is :park(parked, _) and parked == vehicle }
    }
  }

  prove every i in 0..history.moments.size {
    if history.moments[i].position.layout.places[vehicle] is :parked(_) {
      any move in history.moves { move is :park(parked, _) and parked == vehicle }
    }
  }
}

// Nothing is parked once the race has started.
pub proof fn parkings_come_first(history: History) {
  claim every later in 0..history.moves.size {
    every earlier in 0..later {
      history.moves[earlier] is :park(_, _) or history.moves[later] is :drive(_, _)
    }
  }

  prove every i, move in history.moves {
    (move is :park(_, _)) == (history.moments[i].phase == :loading)
      and (move is :park(_, _) or history.moments[i + 1].phase != :loading)
  }
}

// A vehicle that's shut out stays so, and its earnings never change again.
pub proof fn shut_out_is_final(history: History, count: Size) {
  require count <= history.moves.size
  claim every earlier in 0..=count {
    (before, after) = (history.moments[earlier], history.moments[count])
    every vehicle: Vehicle {
      if before.position.layout.places[vehicle] == :shut_out {
        after.position.layout.places[vehicle] == :shut_out
          and after.earnings[vehicle] == before.earnings[vehicle]
      }
    }
  }

  if count > 0 { shut_out_is_final(history, count - 1) }
}
