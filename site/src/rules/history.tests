import ./samples { full_load }

test "a history keeps each legal move, and refuses the rest" {
  var history = History(:puffin)
  moves = full_load()
  expect history.play(moves[0]) and not history.play(moves[0]) and history.play(moves[1])
  expect history.moves == moves[..2]
  expect history.moments.map(game => game.turn.title) == ["Red", "Blue", "Red"]
}
