import ./poses { pose }

fn places(others: List<Pose>, length: Length) -> List<Pose> {
  ways_to_park(Road { deck: :puffin, ramp: stern_ramp, others }, length).map(end_of)
}

test "a car can park anywhere on an empty deck" {
  reached = places([], 2)
  spots =
    reached.filter(place => place.heading is :east | :south or not reached.has(place.flipped()))

  // There are 7 places in each of 6 rows, and 5 in each of 8 columns.
  expect spots.size == 7 * 6 + 5 * 8
}

test "nothing parks beyond a wall of vehicles" {
  reached = places([pose(3, 3, :south, 4), pose(3, 5, :south, 2)], each(2, 3))
  expect not reached.is_empty()
  expect reached.all(place => place.squares().all(square => 0 <= square.x < 3))
}

test "a trailer doesn't fit where a van just does" {
  wall = [pose(3, 2, :south, 3), pose(3, 5, :south, 3), pose(2, 0, :east, 3), pose(2, 5, :east, 3)]
  expect places(wall + [pose(2, 4, :east, 3)], 4).is_empty()
  expect places(wall, 3).has(pose(2, 1, :east, 3))
}

test "a car winds through a gap that a van can't" {
  others = [pose(0, 4, :south, 3), pose(2, 2, :south, 3), pose(3, 4, :east, 3)]
  expect places(others, 2).has(pose(7, 3, :east, 2))
  expect not places(others, 3).any(place => place.front.x > 2)
}

test "a route has no needless turns" {
  routes = ways_to_park(Road { deck: :puffin, ramp: stern_ramp }, 3)
  route = routes.first_where(route => end_of(route) == pose(7, 2, :east, 3)) else panic("no route")
  expect route.map(step => step.front) == List.filled_by(9, i => Square { x: i - 1, y: 2 })
}
