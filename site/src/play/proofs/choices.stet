// Why each maneuver has a square of its own.
part of choices

spec fn are_one_maneuver(a: Choice, b: Choice) -> Bool {
  a.move is :drive(_, first) and b.move is :drive(_, second) and first.is_same_as(second)
}

proof fn square_is_clear(game: Game, vehicle: Vehicle, choice: Choice) {
  require game.phase == :racing and is_true_to_its_maneuver(game, vehicle, choice)
  claim is_clear(game, choice.square)
}

spec fn is_clear(game: Game, square: Square) -> Bool {
  (is_aboard(square) or game.position.layout.deck.exit_ramp().is_foot(square))
    and every other: Vehicle { not game.position.layout.places[other].covers(square) }
}

proof fn square_is_not_shared(game: Game, vehicle: Vehicle, a: Choice, b: Choice) {
  require is_true_to_its_maneuver(game, vehicle, a) and is_true_to_its_maneuver(game, vehicle, b)
  require a.square == b.square
  claim are_one_maneuver(a, b)
}
