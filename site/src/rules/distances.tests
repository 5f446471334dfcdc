import ./maneuver { Maneuver, maneuvers_on }
import ./poses { pose }

test "distances are counted from whichever end is nearer" {
  distances = Distances(:puffin)
  expect distances.from(pose(5, 0, :north, 2)) == 1
  expect distances.from(pose(5, 5, :south, 3)) == 4
  expect distances.from(pose(1, 5, :east, 2)) == 4 + 6
  expect distances.from(pose(5, 1, :east, 3)) == 2
}

test "driving past the ramp or away from it is a detour" {
  distances = Distances(:puffin)
  parked = pose(4, 3, :east, 2)
  expect not distances.is_detour(Maneuver { steer: :straight }.route(parked))
  expect not distances.is_detour(Maneuver { steer: :left }.route(parked))
  expect distances.is_detour(Maneuver { steer: :right }.route(parked))
  expect distances.is_detour(Maneuver { in_reverse: true, steer: :straight }.route(parked))
  expect distances.is_detour(Maneuver { before: 3, steer: :right }.route(parked))
}

test "a vehicle that has the deck to itself never needs a detour" {
  ferry = each(Deck.puffin, Deck.selkie, Deck.fulmar)
  distances = Distances(ferry)
  road = Road { deck: ferry, ramp: ferry.exit_ramp() }
  for place in all_places(ferry) {
    expect maneuvers_on(road, place).any(maneuver => not distances.is_detour(maneuver.route(place)))
  }
}

// Follows the front a square at a time, until the step is over or the front has left the deck.
fn squares_walked(from: Pose, to: Pose) -> Int {
  var front = from.front, count = 0
  while front != to.front and is_aboard(front) {
    front = front.moved(to.heading, 1)
    count += 1
  }

  count
}

// Each step costs at least a square, so only the true distances can pass this everywhere.
test "every place is as far from the ramp as its best first step makes it" {
  ferry = each(Deck.puffin, Deck.selkie, Deck.fulmar)
  distances = Distances(ferry)
  road = Road { deck: ferry, ramp: ferry.exit_ramp() }
  for place in all_places(ferry) {
    totals = [place, place.flipped()].flat_map(from => Steer.all.filter_map(steer => {
      to = from.stepped(steer)
      if road.allows_step(from, to) { squares_walked(from, to) + distances.from(to) } else { none }
    }))

    expect totals.min() == distances.from(place)
  }
}

test "a maneuver that ends just as far from the ramp is a detour" {
  distances = Distances(:puffin)
  route = Maneuver { steer: :straight }.route(pose(5, 3, :east, 2))
  expect distances.from(route[0]) == 4 and distances.from(end_of(route)) == 4
  expect distances.is_detour(route)
}
