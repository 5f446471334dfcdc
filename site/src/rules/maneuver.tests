import ./geometry { Square }
import ./poses { pose }

fn puffin(others: List<Pose>) -> Road {
  Road { deck: :puffin, ramp: deck.Deck.puffin.exit_ramp(), others }
}

fn stops(others: List<Pose>, parked: Pose) -> List<(Int, Int)> {
  fronts = maneuvers_on(puffin(others), parked).map(it => end_of(it.route(parked)).front)
  fronts.map(square => (square.x, square.y)).sorted()
}

test "a van in a corner runs along the side, or turns off it at either end" {
  others = [pose(4, 5, :south, 4), pose(3, 1, :east, 2), pose(0, 2, :west, 2)]
  expect stops(others, pose(2, 5, :east, 3)) == [(0, 3), (2, 2), (2, 3), (3, 2), (3, 3), (3, 5)]
}

test "a vehicle that's boxed in has no maneuver" {
  expect stops([pose(2, 5, :south, 2), pose(1, 4, :east, 2)], pose(1, 5, :east, 2)) == []
}

test "a vehicle can reverse ashore, and the maneuver ends on the ramp" {
  parked = pose(5, 2, :south, 2)
  route = Maneuver { in_reverse: true, before: 1, steer: :straight }.route(parked)
  expect is_legal_maneuver(puffin([]), route) and goes_ashore(route)
  expect end_of(route).front == Square { x: 5, y: -1 }

  too_far = Maneuver { in_reverse: true, before: 2, steer: :straight }.route(parked)
  expect not is_legal_maneuver(puffin([]), too_far)
}

test "no two maneuvers of a vehicle stop on the same square" {
  fronts = stops([], pose(each(3..8), each(0..6), :east, each(2, 3, 4)))
  expect Set.of(fronts).size == fronts.size
}
