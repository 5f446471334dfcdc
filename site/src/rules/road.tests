import ./poses { pose }

fn road_with(others: List<Pose>, deck: Deck = :puffin) -> Road {
  Road { deck, ramp: deck.exit_ramp(), others }
}

test "a vehicle comes out of a turn with its back where its front was" {
  route = steered_route(pose(3, 4, :east, 3), [:straight, :left])
  expect route == [pose(3, 4, :east, 3), pose(4, 4, :east, 3), pose(4, 2, :north, 3)]
  expect road_with([]).allows(route)
}

test "a van needs the square inside the bend, and a car doesn't" {
  road = road_with([pose(3, 3, :east, 2)])
  expect not road.allows(steered_route(pose(4, 4, :east, 3), [:left]))
  expect road.allows(steered_route(pose(4, 4, :east, 2), [:left]))
  expect squares_of(steered_route(pose(4, 4, :east, 3), [:left])).has(Square { x: 3, y: 3 })
  expect not squares_of(steered_route(pose(4, 4, :east, 2), [:left])).has(Square { x: 3, y: 3 })
}

test "nothing drives through a vehicle or a funnel" {
  route = steered_route(pose(1, 3, :east, 2), [:straight, :straight])
  expect road_with([]).allows(route)
  expect not road_with([pose(3, 2, :north, 2)]).allows(route)
  expect not road_with([], deck: :fulmar).allows(route)
}

test "the ramp is the only way over the side" {
  x = each(0..8)
  route = steered_route(pose(x, 0, :north, 2), [:straight])
  expect road_with([]).allows(route) == (x == 5 or x == 6)
}

test "a vehicle can't jump or slide sideways" {
  expect not road_with([]).allows([pose(1, 1, :east, 2), pose(3, 1, :east, 2)])
  expect not road_with([]).allows([pose(1, 1, :east, 2), pose(1, 2, :east, 2)])
}
