// The game that's on the page.
import ./rules/game { Game, Move }
import ./rules/history { History }

pub var history = History(:puffin)

pub live game: Game = @history.latest()

pub fn play(move: Move) { _ = @history.play(move) }
