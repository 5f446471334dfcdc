// A game from its start: each move, and how things stood before and after it.
import ./deck { Deck }
import ./fleet { Vehicle }
import ./game { Game, Move }

// `moments[i]` is the game after `i` moves.
pub type History { pub readonly moves: List<Move>, pub readonly moments: List<Game> }
  claim @moments.size == @moves.size + 1
  // A vehicle on the deck is where it was parked, unless it has been driven since.
  claim every count, game in @moments {
    every vehicle: Vehicle {
      if game.position.layout.places[vehicle] is :parked(pose) {
        any i in 0..count { @moves[i].could_bring(vehicle, pose) }
      }
    }
  }

pub fn History.new(ferry: Deck) -> History { History { moves: [], moments: [Game(ferry)] } }

// Saved moves go through the rules again, and the game stops short of any that they refuse.
pub fn History.replayed(ferry: Deck, moves: [Move]) -> History {
  var history = History(ferry)
  for move in moves {
    if not history.play(move) { break }
  }

  history
}

pub fn History.latest(self) -> read Game { @moments[@moves.size] }

// Returns false, and changes nothing, if the move isn't legal.
pub fn History.play(edit self, move: Move) -> Bool {
  claim result == (old @latest().after(move) is not none)
  claim if result { @moves == old @moves + [move] } else { identical(self, old self) }

  next = @latest().after(move) else return false
  @moves.push(move)
  @moments.push(next)
  true
}

// Takes back every move after the first `count`.
pub fn History.rewind(edit self, count: Size) {
  require count <= @moves.size
  claim @moves == old @moves[..count]

  @moves.truncate(count)
  @moments.truncate(count + 1)
}
