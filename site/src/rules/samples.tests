// Games that several files' tests share.
import random
import ./deck { Deck }
import ./game { Game, Move }
import ./poses { pose }
import ./road { end_of }

// The Puffin's ramp is above columns F and G. This loads her as follows.
//
//        A  B  C  D  E  F  G  H
//     1  .  .  .  .  .  B4 R4 .
//     2  .  .  .  .  .  B4 R4 .
//     3  .  .  R1 R1 R1 R1 B5 B5
//     4  .  .  B1 B1 B1 B1 R5 R5
//     5  .  .  B3 B3 B3 R2 R2 R2
//     6  .  .  R3 R3 R3 B2 B2 B2
pub fn full_load() -> List<Move> {
  [
    :park(3, pose(6, 0, :north, 2)),
    :park(8, pose(5, 0, :north, 2)),
    :park(4, pose(7, 3, :east, 2)),
    :park(9, pose(7, 2, :east, 2)),
    :park(1, pose(7, 4, :east, 3)),
    :park(6, pose(7, 5, :east, 3)),
    :park(2, pose(4, 5, :east, 3)),
    :park(7, pose(4, 4, :east, 3)),
    :park(0, pose(5, 2, :east, 4)),
    :park(5, pose(5, 3, :east, 4)),
  ]
}

pub fn played(moves: [Move], ferry: Deck = :puffin) -> Game {
  var game = Game(ferry)
  for move in moves { game = game.after(move) else panic("an illegal move") }
  game
}

pub fn legal_moves(game: Game) -> List<Move> {
  game.turn.fleet().flat_map(vehicle => match game.phase {
    :loading if game.position.is_waiting(vehicle) =>
      game.position.ways_to_park(vehicle).map(route => Move.park(vehicle, end_of(route)))
    :racing => game.position.maneuvers_of(vehicle).map(maneuver => Move.drive(vehicle, maneuver))
    else => []
  })
}

// Every moment of a game in which both players move at random. They mostly park toward the bow, so
// that the deck fills up.
pub fn random_game(ferry: Deck, seed: Int) -> List<Game> {
  var rng = random.new(seed), game = Game(ferry)
  var moments: List<Game> = [game]
  while game.phase != :over {
    move = rng.sample(legal_moves(game), 6).max_by(move => match move {
      :park(_, place) => min(place.front.x, place.back().x)
      :drive(_, _) => 0
    }) else panic("there's no legal move")

    game = game.after(move) else panic("a listed move was refused")
    moments.push(game)
  }

  moments
}
